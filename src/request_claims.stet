// What's proved of the requests that a review finds, and leaves behind. None of this runs.
import server/private_rows { Private }
import server/saved_state { Tx }
import ./basis { Basis, basis_of }
import ./moves { Move }
import ./outlook { Outlook }
import ./queue_claims { has_dates, is_asked_for }
import ./records { Remark, Request }
import ./request_rules { waits_just_for_consent }
import ./state { State }

// What a mutation has to leave as it is, in a request. A new one begins open.
pub spec fn is_left_to_review(before: State, after: State, id: Str) -> Bool {
  now = after.requests.row(id) else return true
  was = before.requests.row(id) else return now.status is :open
  (now.asker_id, now.job, now.passing) == (was.asker_id, was.job, was.passing)
    and (now.status is :overtaken) == (was.status is :overtaken)
    and (now.status is :blocked) == (was.status is :blocked)
}

// Every request that was open has been looked at, against the queue as it's saved.
pub spec fn are_up_to_date(before: State, after: State, now: Moment) -> Bool {
  opaque
  every id: Text {
    if before.requests.row(id) is some(was) and was.is_open() {
      after.requests.row(id) is some(request)
        and is_up_to_date(request, after.queue, basis_of(after, now))
    }
  }
}

pub spec fn is_up_to_date(request: Request, queue: [Int], basis: Basis) -> Bool {
  opaque
  request.status is :moved or any outlook: Outlook {
    basis.gives(queue, outlook) and matches_outlook(request, outlook)
  }
}

// An open request shows what its move would do now, and its job isn't blocked. One only ends if it
// has no move left, or its job is.
pub spec fn matches_outlook(request: Request, outlook: Outlook) -> Bool {
  opaque
  match request.status {
    :open => any move: Move {
      is_asked_for(move, request, outlook.slots)
        and has_dates(request, move, outlook)
        and outlook.slots[move.from].blocked_until is none
    }
    :blocked => any slot in outlook.slots {
      slot.job == request.job and slot.blocked_until is not none
    }
    :overtaken => every move: Move { not is_asked_for(move, request, outlook.slots) }
    else => false
  }
}

// ## Who is asked, and whose consent stands

// Every request that was open passes the rules in request_rules.stet, whether or not it changed.
pub spec fn are_followed_up(before: State, after: State) -> Bool {
  every id: Text {
    if before.requests.row(id) is some(was) and was.is_open() {
      after.requests.row(id) is some(now)
        and is_followed_up(was, now)
        and waits_just_for_consent(now)
    }
  }
}

pub spec fn is_followed_up(was: Request, now: Request) -> Bool {
  request_rules.has_no_outgrown_consent(now)
    and request_rules.keeps_standing_consents(now, was.consents)
    and request_rules.is_put_to_just_the_hurt(now, was.shown_to)
    and not (was.is_held and now.status is :moved)
}

// A mutation changes a request's consents only by an answer that it saves in the conversation, and
// then only the caller's. A yes adds some, and taking it back leaves none.
pub spec fn consents_follow_answers(before: State, after: State, tx: Tx, id: Str) -> Bool {
  was = before.requests.row(id) else return true
  now = after.requests.row(id) else return true
  if now.consents == was.consents { return true }
  said = after.remarks.row((id, before.remarks.count_under(id))) else return false
  any answer: Remark {
    identical(said, Private(id, answer)) and answer.person_id == tx.user_id and match answer.kind {
      :agreed => now.consents == was.consents + was.setbacks.filter(it => it.owner_id == tx.user_id)
      :took_back => now.consents == was.consents.filter(it => it.owner_id != tx.user_id)
      else => false
    }
  }
}

// ## Requests that wait for their asker alone

pub spec fn is_held(db: State, id: Str) -> Bool { db.requests.row(id)?.is_held == true }

pub spec fn holds_no_more(before: State, after: State) -> Bool {
  every id: Text { is_held(before, id) or not is_held(after, id) }
}

// A mutation ends a hold only if the asker called it, and it saves their yes in the conversation.
pub spec fn stays_held_until_yes(before: State, after: State, tx: Tx, id: Str) -> Bool {
  was = before.requests.row(id) else return true
  if not was.is_held or is_held(after, id) { return true }
  said = after.remarks.row((id, before.remarks.count_under(id))) else return false
  tx.user_id == was.asker_id and any yes: Remark {
    yes.kind is :agreed and yes.person_id == was.asker_id and identical(said, Private(id, yes))
  }
}
