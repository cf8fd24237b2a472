// What's proved of the requests that a review leaves behind. None of this runs.
import ./basis { Basis, basis_of }
import ./forecast { Slot }
import ./moves { Move }
import ./outlook { Outlook }
import ./queue_claims { has_dates, has_sound_queue, is_asked_for }
import ./records { Request }
import ./request_rules { waits_just_for_consent }
import ./state { State }

// Every request that was open has been looked at, against the queue as it's saved.
pub spec fn are_up_to_date(before: State, after: State, now: Moment) -> Bool {
  opaque
  every id: Text {
    if before.requests.row(id) is some(was) and was.is_open() {
      after.requests.row(id) is some(request)
        and is_up_to_date(request, after.queue, basis_of(after, now))
    }
  }
}

pub spec fn is_up_to_date(request: Request, queue: [Int], basis: Basis) -> Bool {
  opaque
  request.status is :moved
    or any outlook: Outlook { basis.gives(queue, outlook) and fits(request, outlook) }
}

// An open request shows what its move would do now, and one only ends if it has no move left.
pub spec fn fits(request: Request, outlook: Outlook) -> Bool {
  opaque
  match request.status {
    :open => any move: Move {
      is_asked_for(move, request, outlook.slots) and has_dates(request, move, outlook)
    }
    :overtaken => every move: Move { not is_asked_for(move, request, outlook.slots) }
    else => false
  }
}

// ## Who is asked, and whose consent stands

pub spec fn are_followed_up(before: State, after: State) -> Bool {
  every id: Text {
    if before.requests.row(id) is some(was) and was.is_open() {
      after.requests.row(id) is some(now)
        and is_followed_up(was, now)
        and (if has_sound_queue(before) { waits_just_for_consent(now) })
    }
  }
}

pub spec fn is_followed_up(was: Request, now: Request) -> Bool {
  request_rules.has_no_outgrown_consent(now)
    and request_rules.keeps_standing_consents(now, was.consents)
    and request_rules.is_put_to_just_the_hurt(now, was.shown_to)
}

// ## Steps of the proof

pub spec fn started_lead(slots: [Slot]) -> Bool {
  every later in 0..slots.size {
    every earlier in 0..later { slots[earlier].is_started or not slots[later].is_started }
  }
}

pub spec fn is_just_granted(before: State, after: State, id: Str) -> Bool {
  was = before.requests.row(id) else return false
  now = after.requests.row(id) else return false
  was.is_open()
    and now.status is :moved
    and is_followed_up(was, now)
    and waits_just_for_consent(now)
}

pub spec fn only_grants(before: State, after: State) -> Bool {
  every id: Text {
    identical(after.requests.row(id), before.requests.row(id)) or is_just_granted(before, after, id)
  }
}

pub spec fn is_refreshed(before: State, after: State, id: Str, outlook: Outlook) -> Bool {
  was = before.requests.row(id) else return false
  now = after.requests.row(id) else return false
  now.status is not :moved
    and is_followed_up(was, now)
    and fits(now, outlook)
    and (if started_lead(outlook.slots) { waits_just_for_consent(now) })
}

pub proof fn grants_one_more(first: State, was: State, now: State, id: Str) {
  require only_grants(first, was) and is_just_granted(was, now, id)
  require now.requests.differs_only_at(was.requests, id)
  claim only_grants(first, now)
}

pub proof fn none_is_left(before: State, after: State, now: Moment) {
  require only_grants(before, after)
  require every id: Text { after.requests.row(id)?.status != :open }
  claim are_followed_up(before, after)
  claim are_up_to_date(before, after, now)
}

pub proof fn all_are_refreshed(
  first: State,
  was: State,
  after: State,
  outlook: Outlook,
  now: Moment,
) {
  require only_grants(first, was) and basis_of(after, now).gives(after.queue, outlook)
  require if has_sound_queue(first) { has_sound_queue(after) }
  require every id: Text {
    if was.requests.row(id)?.status == :open {
      is_refreshed(was, after, id, outlook)
    } else {
      identical(after.requests.row(id), was.requests.row(id))
    }
  }

  claim are_followed_up(first, after)
  claim are_up_to_date(first, after, now)

  prove if has_sound_queue(after) { started_lead(outlook.slots) }
}
