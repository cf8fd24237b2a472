// The steps by which review.stet and decisions.stet prove what queue_claims.stet and
// request_claims.stet say. None of this runs.
import ./basis { Basis, basis_of }
import ./decisions { is_ready }
import ./forecast { Slot }
import ./history_claims { History, are_recorded, is_recorded }
import ./moves { Move }
import ./outlook { Outlook }
import ./put_back { has_each_job_once }
import ./queue_claims { Grant, Trail, has_sound_queue, is_asked_for, is_granted, moves_fairly }
import ./records { Request }
import ./request_claims {
  are_followed_up, are_up_to_date, holds_no_more, is_followed_up, matches_outlook,
}
import ./request_rules { waits_just_for_consent }
import ./state { State }

// ## What the proofs of the store's rules need to know about a review

// A review adds no consent, leaves what was asked for as it is, and rewrites nothing that's over.
pub spec fn only_reviews(before: State, after: State) -> Bool {
  keeps_history = every key: (Int, Int) {
    if before.history.row(key) is some(event) { identical(after.history.row(key), some(event)) }
  }

  keeps_remarks = every key: (Text, Int) {
    if before.remarks.row(key) is some(remark) { identical(after.remarks.row(key), some(remark)) }
  }

  keeps_requests = every id: Text {
    match (before.requests.row(id), after.requests.row(id)) {
      (some(was), some(now)) => identical(was, now) or is_reviewed(was, now)
      (was, now) => was is none and now is none
    }
  }

  keeps_history and keeps_remarks and keeps_requests and identical(after, State {
    ..before,
    queue: after.queue,
    history: after.history,
    requests: after.requests,
    remarks: after.remarks,
  })
}

pub spec fn is_reviewed(was: Request, now: Request) -> Bool {
  was.is_open()
    and now.status is :open | :moved | :overtaken | :blocked
    and (now.job, now.asker_id, now.passing) == (was.job, was.asker_id, was.passing)
    and now.consents.size <= was.consents.size
    and every consent in now.consents { was.consents.has(consent) }
}

// ## A review grants requests one at a time, and then refreshes the rest

// What holds between one grant and the next.
pub spec fn has_only_granted(first: State, db: State, now: Moment) -> Bool {
  only_reviews(first, db)
    and only_grants(first, db)
    and moves_fairly(first, db, now)
    and holds_no_more(first, db)
    and if has_sound_queue(first) { has_sound_queue(db) }
}

pub proof fn begins(db: State, now: Moment) {
  claim has_only_granted(db, db, now)

  explains(Trail { start: db.queue, grants: [] }, basis_of(db, now), db, db, now)
}

pub proof fn grants_one_more(
  first: State,
  was: State,
  db: State,
  id: Str,
  move: Move,
  outlook: Outlook,
  now: Moment,
) {
  require has_only_granted(first, was, now) and only_reviews(was, db) and holds_no_more(was, db)
  require db.requests.differs_only_at(was.requests, id) and is_just_granted(was, db, id)
  require grant_between(was, db, id, move, outlook).is_fair(basis_of(db, now))
  require if has_sound_queue(was) {
    has_sound_queue(db) and is_recorded(grant_between(was, db, id, move, outlook))
  }

  claim has_only_granted(first, db, now)

  made = grant_between(was, db, id, move, outlook)
  basis = basis_of(was, now)
  prove identical(basis_of(db, now), basis) and made.is_fair(basis)
  prove every trail: Trail {
    if is_trail_of(trail, first, was, now) { moves_fairly(first, db, now) }
  } by {
    counts_a_grant(trail, made, first, was, db)
    stays_fair(trail, made, basis)
    stays_recorded(trail, made, first.history)
    explains(extended(trail, made), basis, first, db, now)
  }
}

pub proof fn ends(
  first: State,
  was: State,
  db: State,
  open_ids: [Text],
  outlook: Outlook,
  now: Moment,
) {
  require has_only_granted(first, was, now) and basis_of(was, now).gives(was.queue, outlook)
  require every id: Text { open_ids.has(id) == (was.requests.row(id)?.status == :open) }
  require has_refreshed(was, db, open_ids, outlook)
  claim moves_fairly(first, db, now)
  claim are_followed_up(first, db) and are_up_to_date(first, db, now)
  claim if has_sound_queue(first) { started_lead(outlook.slots) }

  prove identical(basis_of(db, now), basis_of(was, now))

  started_slots_lead(was, outlook, now)
  all_are_refreshed(first, was, db, outlook, now)
  prove every trail: Trail {
    if is_trail_of(trail, first, was, now) { moves_fairly(first, db, now) }
  } by {
    keeps_its_grants(trail, first, was, db)
    explains(trail, basis_of(was, now), first, db, now)
  }
}

// ## The trail grows by one grant at a time

// It's a trail that `moves_fairly` asks for.
spec fn is_trail_of(trail: Trail, before: State, after: State, now: Moment) -> Bool {
  identical(trail.start, before.queue)
    and trail.leads_to(after.queue)
    and trail.is_fair(basis_of(after, now))
    and trail.has_each_grant_once(before, after)
    and if has_sound_queue(before) { are_recorded(trail.grants, before.history, after.history) }
}

pub spec fn grant_between(was: State, now: State, id: Str, move: Move, outlook: Outlook) -> Grant {
  require now.requests.row(id) is not none

  Grant {
    id,
    request: now.requests.row(id) else never,
    move,
    outlook,
    was: was.queue,
    becomes: now.queue,
    history_was: was.history,
    history_becomes: now.history,
  }
}

spec fn extended(trail: Trail, grant: Grant) -> Trail {
  Trail { ..trail, grants: trail.grants + [grant] }
}

proof fn stays_fair(trail: Trail, grant: Grant, basis: Basis) {
  require trail.leads_to(grant.was) and trail.is_fair(basis) and grant.is_fair(basis)
  claim extended(trail, grant).leads_to(grant.becomes)
  claim extended(trail, grant).is_fair(basis)

  longer = extended(trail, grant)
  prove every at in 0..longer.grants.size { longer.grants[at].is_fair(basis) } by {
    if at < trail.grants.size {
      prove identical(longer.grants[at], trail.grants[at])
      prove trail.grants[at].is_fair(basis)
    } else {
      prove identical(longer.grants[at], grant)
    }
  }
}

pub proof fn slots_are_distinct(db: State, outlook: Outlook, now: Moment) {
  require basis_of(db, now).gives(db.queue, outlook)
  claim if has_sound_queue(db) { has_each_job_once(outlook) }
}

proof fn stays_recorded(trail: Trail, grant: Grant, first: History) {
  claim if are_recorded(trail.grants, first, grant.history_was) and is_recorded(grant) {
    are_recorded(extended(trail, grant).grants, first, grant.history_becomes)
  }
}

proof fn counts_a_grant(trail: Trail, grant: Grant, first: State, was: State, now: State) {
  require trail.has_each_grant_once(first, was)
  require now.requests.differs_only_at(was.requests, grant.id)
  require identical(now.requests.row(grant.id), some(grant.request))
    and grant.request.status == :moved
  require not is_granted(first, grant.id) and not is_granted(was, grant.id)
  claim extended(trail, grant).has_each_grant_once(first, now)

  longer = extended(trail, grant)
  prove longer.grants[trail.grants.size].id == grant.id
  prove every at in 0..trail.grants.size {
    identical(longer.grants[at], trail.grants[at]) and trail.grants[at].id != grant.id
  }
}

proof fn keeps_its_grants(trail: Trail, first: State, was: State, now: State) {
  require trail.has_each_grant_once(first, was)
  require every id: Text {
    if is_granted(was, id) or is_granted(now, id) {
      identical(now.requests.row(id), was.requests.row(id))
    }
  }

  claim trail.has_each_grant_once(first, now)
}

proof fn explains(trail: Trail, basis: Basis, before: State, after: State, now: Moment) {
  require identical(trail.start, before.queue) and trail.leads_to(after.queue)
  require identical(basis, basis_of(after, now))
  require trail.is_fair(basis) and trail.has_each_grant_once(before, after)
  require if has_sound_queue(before) { are_recorded(trail.grants, before.history, after.history) }
  claim moves_fairly(before, after, now)

  prove every at in 0..trail.grants.size { trail.grants[at].is_fair(basis_of(after, now)) } by {
    prove trail.grants[at].is_fair(basis)
  }

  prove trail.is_fair(basis_of(after, now))
}

// ## Each open request is either granted or refreshed

pub spec fn started_lead(slots: [Slot]) -> Bool {
  every later in 0..slots.size {
    every earlier in 0..later { slots[earlier].is_started or not slots[later].is_started }
  }
}

proof fn started_slots_lead(db: State, outlook: Outlook, now: Moment) {
  require basis_of(db, now).gives(db.queue, outlook)
  claim if has_sound_queue(db) { started_lead(outlook.slots) }
}

pub spec fn none_is_ready(db: State, ids: [Text], outlook: Outlook) -> Bool {
  every id in ids {
    db.requests.row(id) is some(saved) and not is_ready(saved, outlook)
  }
}

// If a request is left with nobody to ask, its move was already allowed.
pub proof fn is_held_just_if_agreed(
  saved: Request,
  request: Request,
  move: Move,
  outlook: Outlook,
) {
  spec slots = outlook.slots
  spec runway = outlook.runway

  require request.is_open()
    and is_asked_for(move, saved, slots)
    and slots[move.from].blocked_until is none
  require move.setbacks(slots, runway) returns _
    and move.setbacks(slots, runway) == request.setbacks
  require every consent in request.consents { saved.consents.has(consent) }
  require request.is_held
    == (every setback in request.setbacks { moves.is_covered(setback, request.consents) })

  claim waits_just_for_consent(request)
  claim if started_lead(slots)
      and request.is_held
      and move.is_allowed(slots, runway, saved.consents) returns is_allowed {
    is_allowed
  } by {
    prove every place in move.to..=move.from { not slots[place].is_started }
    prove every setback in request.setbacks { moves.is_covered(setback, saved.consents) }
    prove moves.unagreed(request.setbacks, saved.consents).size == 0
  }
}

pub spec fn is_just_granted(before: State, after: State, id: Str) -> Bool {
  was = before.requests.row(id) else return false
  now = after.requests.row(id) else return false
  was.is_open()
    and now.status is :moved
    and is_followed_up(was, now)
    and waits_just_for_consent(now)
}

spec fn only_grants(before: State, after: State) -> Bool {
  every id: Text {
    identical(after.requests.row(id), before.requests.row(id)) or is_just_granted(before, after, id)
  }
}

pub spec fn is_refreshed(before: State, after: State, id: Str, outlook: Outlook) -> Bool {
  was = before.requests.row(id) else return false
  now = after.requests.row(id) else return false
  now.status is not :moved
    and is_followed_up(was, now)
    and matches_outlook(now, outlook)
    and waits_just_for_consent(now)
}

// These requests have been refreshed, and nothing else has happened.
pub spec fn has_refreshed(before: State, after: State, ids: [Text], outlook: Outlook) -> Bool {
  is_unmoved = identical(after.queue, before.queue) and identical(after.history, before.history)
  only_reviews(before, after) and is_unmoved and every id: Text {
    is_granted(after, id) == is_granted(before, id)
      and if ids.has(id) {
        is_refreshed(before, after, id, outlook)
      } else {
        identical(after.requests.row(id), before.requests.row(id))
      }
  }
}

proof fn all_are_refreshed(first: State, was: State, after: State, outlook: Outlook, now: Moment) {
  require only_grants(first, was) and basis_of(after, now).gives(after.queue, outlook)
  require every id: Text {
    if was.requests.row(id)?.status == :open {
      is_refreshed(was, after, id, outlook)
    } else {
      identical(after.requests.row(id), was.requests.row(id))
    }
  }

  claim are_followed_up(first, after)
  claim are_up_to_date(first, after, now)
}
