// What the rules about requests and the queue's order in state.stet mean. They look only at the
// State before and after a change, and share none of the code that decides on a move. They do share
// the forecast and `Setback.covers`, which have claims of their own.
import time { Date }
import server/saved_state { Tx }
import ../share/setback { Setback }
import ./forecast { Runway, Slot }
import ./outlook { Outlook }
import ./records { Request }
import ./state { State }

pub fn asker_owns_job(before: State, after: State, tx: Tx) -> Bool {
  after.requests.all_new_values(
    before.requests,
    request => (request.asker_id, request.job, request.passing),
    ((asker_id, job, _)) => asker_id == tx.user_id and after.jobs.get(job)?.owner_id == asker_id,
  )
}

pub fn consents_are_own(before: State, after: State, tx: Tx) -> Bool {
  after.requests.all_changes(before.requests, (_, was, now) => {
    request = now else return true
    request.consents.all(consent => {
      consent.owner_id == tx.user_id or (was is some(earlier) and earlier.consents.has(consent))
    })
  })
}

// A new request has only its asker's consents, and a claim on `asking.ask` says what those are.
pub fn consents_are_for_shown_dates(before: State, after: State) -> Bool {
  after.requests.all_changes(before.requests, (_, was, now) => {
    request = now else return true
    earlier = was else return true
    request.consents.all(consent => earlier.consents.has(consent) or earlier.setbacks.has(consent))
  })
}

pub fn requests_are_ended_by_right(before: State, after: State, tx: Tx) -> Bool {
  after.requests.all_changes(before.requests, (_, was, now) => {
    request = now else return true
    match request.status {
      :withdrawn => request.asker_id == tx.user_id
      :declined(by_id) => by_id == tx.user_id
        and was is some(earlier)
        and earlier.setbacks.any(it => it.owner_id == by_id)
      else => true
    }
  })
}

pub fn ended_requests_are_fixed(before: State, after: State) -> Bool {
  after.requests.all_old_rows(before.requests, request => request.is_open())
}

pub fn remarks_are_fixed(before: State, after: State) -> Bool {
  after.remarks.all_old_rows(before.remarks, _ => false)
}

// ## Who is asked, and whose consent stands

pub fn outgrown_consents_are_dropped(before: State, after: State) -> Bool {
  after.requests.all_changes(before.requests, (_, _, now) => {
    has_no_outgrown_consent(now else return true)
  })
}

// Whoever has a setback that's greater than they agreed to is left with no consent at all.
pub fn has_no_outgrown_consent(request: Request) -> Bool {
  not request.is_open() or request.setbacks.all(setback => {
    is_agreed(setback, request.consents)
      or not request.consents.any(consent => consent.owner_id == setback.owner_id)
  })
}

// Someone whom the move wouldn't hurt may take back their own.
pub fn other_consents_stand(before: State, after: State, tx: Tx) -> Bool {
  after.requests.all_changes(before.requests, (_, was, now) => {
    earlier = was else return true
    request = now else return false
    keeps_standing_consents(request, earlier.consents)
      or (not earlier.setbacks.any(it => it.owner_id == tx.user_id)
        and keeps_standing_consents(
          request,
          earlier.consents.filter(it => it.owner_id != tx.user_id),
        ))
  })
}

pub fn keeps_standing_consents(request: Request, earlier: [Setback]) -> Bool {
  claim result == every consent in earlier {
    request.consents.has(consent) or any setback in request.setbacks {
      setback.owner_id == consent.owner_id and every given in earlier { not given.covers(setback) }
    }
  }

  earlier.all(consent => {
    request.consents.has(consent) or request.setbacks.any(setback => {
      setback.owner_id == consent.owner_id and not is_agreed(setback, earlier)
    })
  })
}

pub fn requests_reach_just_the_hurt(before: State, after: State) -> Bool {
  after.requests.all_changes(before.requests, (_, was, now) => {
    request = now else return true
    earlier = was else return is_put_to_just_the_hurt(request, [])
    is_put_to_just_the_hurt(request, earlier.shown_to)
  })
}

// Those on `shown_to` may read the request, so this keeps it private too.
pub fn is_put_to_just_the_hurt(request: Request, earlier: [Text]) -> Bool {
  Request { asker_id, setbacks, shown_to, .. } = request
  reaches_the_hurt = setbacks.all(it => it.owner_id == asker_id or shown_to.has(it.owner_id))
  (reaches_the_hurt or not request.is_open())
    and shown_to.all(id => earlier.has(id) or setbacks.any(it => it.owner_id == id))
}

pub fn requests_wait_just_for_consent(before: State, after: State) -> Bool {
  after.requests.all_changes(before.requests, (_, _, now) => {
    waits_just_for_consent(now else return true)
  })
}

// An open request either lacks a consent or is held for its asker, and never both.
pub fn waits_just_for_consent(request: Request) -> Bool {
  Request { setbacks, consents, status, is_held, .. } = request
  lacks_a_consent = setbacks.any(it => not is_agreed(it, consents))
  match status {
    :open => lacks_a_consent != is_held
    :moved => not lacks_a_consent
    else => true
  }
}

fn is_agreed(setback: Setback, consents: [Setback]) -> Bool {
  consents.any(consent => consent.covers(setback))
}

// ## The queue's order

// The started jobs lead the queue, in the order that they had before.
pub fn started_jobs_stay_ahead(before: State, after: State) -> Bool {
  started = before.queue.filter(number => has_started(after, number))
  after.queue[..min(started.size, after.queue.size)] == started[..]
}

// The queue as it would be after this change if no request had been granted.
fn unmoved_queue(before: State, after: State) -> List<Int> {
  kept = before.queue.filter(number => after.queue.has(number))
  kept.filter(number => has_started(after, number))
    + kept.filter(number => not has_started(after, number))
    + after.queue.filter(number => not before.queue.has(number))
}

fn has_started(db: State, number: Int) -> Bool { db.jobs.get(number)?.stage == :started }

// A start may let a request through, so this compares the dates without that request's move.
pub fn starts_keep_dates(before: State, after: State, now: Moment) -> Bool {
  started = before.queue.filter(it => has_started(after, it) and not has_started(before, it))
  if started.is_empty() { return true }

  (was, outlook) = (Outlook(before, now), Outlook(after, now))
  own = was.stretches[was.place_of(started[0]) else return false]
  for place, slot in was.slots {
    if not slot.is_started and was.stretches[place].from < own.from { return false }
  }

  unmoved = in_order(outlook.slots, unmoved_queue(before, after))
  started.size == 1 and finishes(unmoved, outlook.runway) == finishes(was.slots, was.runway)
}

// The requests that were granted by this very change, oldest first.
fn newly_granted(before: State, after: State) -> List<Request> {
  var ids = List<Text>()
  _ = after.requests.all_changes(before.requests, (id, was, now) => {
    if now?.status == :moved and was?.status != :moved { ids.push(id) }
    true
  })

  ids.sorted().map(id => after.request(id))
}

pub fn moves_are_requested(before: State, after: State) -> Bool {
  granted = newly_granted(before, after)
  var unplaced = unmoved_queue(before, after)
  for number in after.queue {
    jobs_passed = unplaced.find(number) else continue
    if jobs_passed > 0 and not granted.any(request => request.job == number) { return false }
    _ = unplaced.remove(jobs_passed)
  }

  true
}

// What comes of making the granted requests' moves again, one at a time.
pub data Replay { lands_as_asked: Bool = true, has_every_consent: Bool = true }

// One move can change what the next would cost, so their order matters. The oldest that has its
// consents goes first.
pub fn Replay.new(before: State, after: State, now: Moment) -> Replay {
  var granted = newly_granted(before, after), replay = Replay {}
  if granted.is_empty() { return replay }

  outlook = Outlook(after, now)
  var slots = in_order(outlook.slots, unmoved_queue(before, after))
  while not granted.is_empty() {
    next = granted.find_where(request => has_consents_due(request, slots, outlook.runway))
    if next is none { replay.has_every_consent = false }
    slots = moved_by(granted.remove(next else 0), slots)
      else return Replay { lands_as_asked: false }
  }

  Replay { ..replay, lands_as_asked: slots.map(slot => slot.job) == after.queue }
}

fn in_order(slots: [Slot], queue: [Int]) -> List<Slot> {
  slots.sorted_by(slot => queue.find(slot.job) else 0)
}

// Puts the request's job just ahead of the first waiting job that it asked to pass, unless it's
// blocked.
fn moved_by(request: Request, slots: [Slot]) -> List<Slot>? {
  mover = try slots.first_where(slot => slot.job == request.job)
  if mover.blocked_until is not none { return none }
  var moved = slots.filter(slot => slot.job != request.job)
  to = try moved.find_where(slot => not slot.is_started and request.passing.has(slot.job))
  moved.insert(to, mover)
  moved
}

fn has_consents_due(request: Request, slots: [Slot], runway: Runway) -> Bool {
  moved = moved_by(request, slots) else return false
  (before, after) = (finishes(slots, runway), finishes(moved, runway))
  for slot in slots {
    Slot { job, owner_id, need_by, .. } = slot
    (was, becomes) = (before[job], after[job])
    setback = Setback { job, owner_id, need_by, was, becomes }
    if becomes > need_by and becomes > was and not is_agreed(setback, request.consents) {
      return false
    }
  }

  true
}

// The day that each job would finish, by its number.
fn finishes(slots: [Slot], runway: Runway) -> Map<Int, Date> {
  var days = Map<Int, Date>()
  for place, stretch in runway.stretches(slots) {
    days[slots[place].job] = runway.last_day(stretch)
  }

  days
}

// Whatever order the moves were made in, this looks at where they leave each job.
pub fn delays_are_agreed(before: State, after: State, now: Moment) -> Bool {
  unmoved = unmoved_queue(before, after)
  if after.queue == unmoved { return true }

  granted = newly_granted(before, after)
  outlook = Outlook(after, now)
  was = finishes(in_order(outlook.slots, unmoved), outlook.runway)
  for place, slot in outlook.slots {
    finish = outlook.finish(place)
    is_hurt = finish > slot.need_by and finish > was[slot.job]
    if is_hurt and not granted.any(request => accepts(request, slot, finish)) { return false }
  }

  true
}

fn accepts(request: Request, slot: Slot, finish: Date) -> Bool {
  request.consents.any(consent => {
    consent.job == slot.job and consent.owner_id == slot.owner_id and finish <= consent.becomes
  })
}
