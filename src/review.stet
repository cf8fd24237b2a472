// Keeps the open requests in step with the queue. It runs at the end of every change, so no
// mutation can forget it, and again each midnight, since dates also move as days pass.
import server/jobs
import server/saved_state { Tx }
import ./account
import ./moves { Move }
import ./notices
import ./outlook { Outlook }
import ./records { Remark, Request, owners_of }
import ./shop_time
import ./state { State, database }

// Goes on until the server stops. A midnight that it was down for is made up when it starts.
pub fn each_midnight() {
  jobs.when_due(
    database,
    db => db.requests.times(it => it.review),
    (edit db, edit tx, _) => settle(edit db, edit tx),
  )
}

pub fn settle(edit db: State, edit tx: Tx) {
  // One move can change what the next would cost, so each gets a fresh outlook.
  loop {
    open_ids = db.open_requests()
    if open_ids.is_empty() { return }
    outlook = Outlook(db, tx.now)
    if open_ids.first_where(id => is_ready(db.request(id), outlook)) is some(id) {
      grant(edit db, edit tx, id, outlook)
    } else {
      for id in open_ids { refresh(edit db, edit tx, id, outlook) }
      return
    }
  }
}

// The move that a request asks for as the queue stands, if there's still one to make.
fn move_for(request: Request, outlook: Outlook) -> Move? {
  from = try outlook.place_of(request.job)
  to = try outlook.slots.find_where(slot => not slot.is_started and request.passing.has(slot.job))
  if to < from { Move { from, to } } else { none }
}

fn is_ready(request: Request, outlook: Outlook) -> Bool {
  move = move_for(request, outlook) else return false
  move.is_allowed(outlook.slots, outlook.runway, request.consents)
}

fn with_dates(request: Request, move: Move, outlook: Outlook) -> Request {
  Request {
    ..request,
    gain: move.effect(outlook.slots, outlook.runway, move.from),
    setbacks: move.setbacks(outlook.slots, outlook.runway),
  }
}

fn grant(edit db: State, edit tx: Tx, id: Str, outlook: Outlook) {
  request = db.request(id)
  move = move_for(request, outlook) else panic("a request that's ready has a move")
  db.queue = move.apply(db.queue)
  db.requests.put(id, Request { ..with_dates(request, move, outlook), status: :moved })
  db.add_remark(id, Remark { at: tx.now, person_id: request.asker_id, kind: :moved })
  db.record(
    tx,
    request.job,
    :moved_up(from: move.from + 1, to: move.to + 1),
    by_id: request.asker_id,
  )

  news = "Your {db.title_of(request.job)} has moved up the queue"
  notices.tell(edit tx, request.asker_id, news, :request(id))
}

fn refresh(edit db: State, edit tx: Tx, id: Str, outlook: Outlook) {
  saved = db.request(id)
  move = move_for(saved, outlook) else {
    db.requests.put(id, Request { ..saved, status: :overtaken })
    db.add_remark(id, Remark { at: tx.now, person_id: saved.asker_id, kind: :overtaken })
    return
  }

  var request = with_dates(saved, move, outlook)
  for person_id in drop_outgrown_consents(edit request) {
    db.add_remark(id, Remark { at: tx.now, person_id, kind: :lapsed })
  }

  for person_id in request.awaited() {
    if not request.shown_to.has(person_id) { request.shown_to.push(person_id) }
    if not saved.awaited().has(person_id) {
      notices.tell(edit tx, person_id, question(db, request, person_id), :request(id))
    }
  }

  request.review_at = shop_time.next_midnight(db.calendar, tx.now)
  if request != saved { db.requests.put(id, request) }
}

// Returns the ids of the people who have to be asked again. What's dropped is gone for good, even
// if the delay shrinks back.
fn drop_outgrown_consents(edit request: Request) -> List<Text> {
  standing = moves.standing_consents(request.consents, request.setbacks)
  outgrown = request.consents.filter(consent => not standing.has(consent))
  people = owners_of(outgrown)
  request.consents = standing
  request.lapsed = request.lapsed.filter(earlier => not people.has(earlier.owner_id)) + outgrown
  people
}

fn question(db: State, request: Request, person_id: Str) -> Text {
  (asker, title) = (account.name_of(db, request.asker_id), db.title_of(request.job))
  if request.lapsed.any(earlier => earlier.owner_id == person_id) {
    "Your delay has grown, so {asker} asks again to go ahead with {title}"
  } else {
    "{asker} asks to go ahead of you with {title}"
  }
}
