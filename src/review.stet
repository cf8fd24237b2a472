// Keeps the open requests in step with the queue. It runs at the end of every change, so no
// mutation can forget it, and again each midnight, since dates also move as days pass. It saves
// what decisions.stet decides, and request_mail.stet words its mail.
import server/jobs
import server/saved_state { Tx }
import ./basis { basis_of }
import ./decisions { is_ready, move_for }
import ./history_claims { is_recorded }
import ./moves { Move }
import ./outlook { Outlook }
import ./put_back
import ./queue_claims { has_sound_queue, is_granted, moves_fairly }
import ./records { Remark, RemarkKind, Request, Status, owners_of }
import ./request_claims { are_followed_up, are_up_to_date, holds_no_more }
import ./request_mail
import ./review_proof { has_only_granted, has_refreshed, none_is_ready, only_reviews, started_lead }
import ./shop_time
import ./state { State, database }

// Goes on until the server stops. A midnight that it was down for is made up when it starts.
pub fn each_midnight() {
  // A change that does nothing is enough, since every change ends with a review.
  jobs.when_due(database, db => db.requests.times(it => it.review), (edit _db, edit _tx, _) => {})
}

// New figures may be a slip, so a change that has them grants nothing.
pub fn settle(edit db: State, edit tx: Tx, has_new_figures: Bool) {
  claim only_reviews(old db, db)
  claim if has_sound_queue(old db) { has_sound_queue(db) }
  claim moves_fairly(old db, db, tx.now)
  claim are_followed_up(old db, db)
  claim are_up_to_date(old db, db, tx.now)
  claim if has_new_figures { identical(db.queue, old db.queue) }
  claim if has_sound_queue(old db) and not has_new_figures { holds_no_more(old db, db) }

  proof review_proof.begins(db, tx.now)

  // One move can change what the next would cost, so each gets a fresh outlook.
  loop {
    invariant tx.now == old tx.now and has_only_granted(old db, db, tx.now)
    invariant if has_new_figures { identical(db.queue, old db.queue) }

    open_ids = db.open_requests()
    if open_ids.is_empty() { return }
    outlook = Outlook(db, tx.now)
    spec was = db
    if not has_new_figures
        and open_ids.first_where(id => is_ready(db.request(id), outlook)) is some(id) {
      move = grant(edit db, edit tx, id, outlook)
      proof review_proof.grants_one_more(old db, was, db, id, move, outlook, tx.now)
    } else {
      refresh_all(edit db, edit tx, open_ids, outlook)
      proof review_proof.ends(old db, was, db, open_ids, outlook, tx.now)
      return
    }
  }
}

fn open_request(db: State, id: Str) -> Request {
  request = db.request(id)
  if not request.is_open() { panic("only open requests are reviewed") }
  request
}

// Makes a ready request's move, and records it.
fn grant(edit db: State, edit tx: Tx, id: Str, outlook: Outlook) -> Move {
  proved require basis_of(db, tx.now).gives(db.queue, outlook)
  proved require db.requests.row(id) is some(saved) and is_ready(saved, outlook)
  claim only_reviews(old db, db)
  claim if has_sound_queue(old db) { has_sound_queue(db) }
  claim tx.now == old tx.now and db.requests.differs_only_at(old db.requests, id)
  claim is_granted(db, id) and not is_granted(old db, id)
  claim review_proof.is_just_granted(old db, db, id) and holds_no_more(old db, db)
  claim review_proof.grant_between(old db, db, id, result, outlook).is_fair(basis_of(db, tx.now))
  claim if has_sound_queue(old db) {
    is_recorded(review_proof.grant_between(old db, db, id, result, outlook))
  }

  request = open_request(db, id)
  move = move_for(request, outlook) else panic("a request that's ready has a move")
  proof review_proof.slots_are_distinct(db, outlook, tx.now)
  moved = decisions.as_moved(request, move, outlook)
  put_back.record_move(edit db, tx, id, moved, move, outlook)
  prove basis_of(db, tx.now).gives(db.queue, outlook)
  db.queue = move.apply(db.queue)
  db.requests.put(id, moved)
  db.add_remark(id, Remark { at: tx.now, person_id: request.asker_id, kind: :moved })
  request_mail.tell_outcome(db, edit tx, id, moved)
  move
}

fn refresh_all(edit db: State, edit tx: Tx, ids: [Text], outlook: Outlook) {
  proved require every later in 0..ids.size {
    every earlier in 0..later { ids[earlier] != ids[later] }
  }

  claim has_refreshed(old db, db, ids, outlook) and tx.now == old tx.now
  claim if started_lead(outlook.slots) and none_is_ready(old db, ids, outlook) {
    holds_no_more(old db, db)
  }

  for done, id in ids {
    invariant has_refreshed(old db, db, ids[..done], outlook) and tx.now == old tx.now
    invariant if started_lead(outlook.slots) and none_is_ready(old db, ids, outlook) {
      holds_no_more(old db, db)
    }

    refresh(edit db, edit tx, id, outlook)
  }
}

// Brings a request that isn't being granted up to date, or ends it if its job can't move.
fn refresh(edit db: State, edit tx: Tx, id: Str, outlook: Outlook) {
  claim review_proof.is_refreshed(old db, db, id, outlook)
  claim only_reviews(old db, db) and identical(db.queue, old db.queue) and tx.now == old tx.now
  claim identical(db.history, old db.history)
  claim db.requests.differs_only_at(old db.requests, id)
    and not is_granted(db, id)
    and not is_granted(old db, id)
  claim if started_lead(outlook.slots) and (old db).requests.row(id) is some(was) {
    is_ready(was, outlook) or holds_no_more(old db, db)
  }

  saved = open_request(db, id)
  move = move_for(saved, outlook) else return end(edit db, edit tx, id, saved, :overtaken)
  if outlook.slots[move.from].blocked_until is not none {
    return end(edit db, edit tx, id, saved, :blocked)
  }

  request =
    decisions.as_still_open(saved, move, outlook, shop_time.next_midnight(db.calendar, tx.now))
  for person_id in owners_of(saved.consents.filter(consent => not request.consents.has(consent))) {
    db.add_remark(id, Remark { at: tx.now, person_id, kind: :lapsed })
  }

  // A hold that begins or ends is a new question, even for an asker who was awaited already.
  were_awaited = if request.is_held == saved.is_held { saved.awaited() } else { [] }
  for person_id in request.awaited().filter(it => not were_awaited.has(it)) {
    request_mail.ask_for_answer(db, edit tx, id, request, person_id)
  }

  if request != saved { db.requests.put(id, request) }
}

// Why a request can end by itself without being granted.
table Obstacle | status: Status | remark: RemarkKind {
  overtaken    | :overtaken     | :overtaken
  blocked      | :blocked       | :blocked
}

fn end(edit db: State, edit tx: Tx, id: Str, saved: Request, obstacle: Obstacle) {
  ended = Request { ..saved, status: obstacle.status }
  db.requests.put(id, ended)
  db.add_remark(id, Remark { at: tx.now, person_id: saved.asker_id, kind: obstacle.remark })
  request_mail.tell_outcome(db, edit tx, id, ended)
}
