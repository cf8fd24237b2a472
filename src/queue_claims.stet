// What's proved of the queue that the server saves. None of this runs.
import ./basis { Basis, basis_of }
import ./forecast { Slot }
import ./history_claims { History, are_recorded }
import ./moves { Move }
import ./outlook { Outlook }
import ./records { Request }
import ./state { State }
import ./turns { is_next }

// The queue has each job that's waiting or started once, and the started ones come first.
pub spec fn has_sound_queue(db: State) -> Bool {
  has_open_jobs = every number: Int {
    db.queue.has(number) == (db.jobs.row(number) is some(job) and job.stage is :waiting | :started)
  }

  has_open_jobs and every later in 0..db.queue.size {
    every earlier in 0..later {
      db.queue[earlier] != db.queue[later]
        and (is_started(db, db.queue[earlier]) or not is_started(db, db.queue[later]))
    }
  }
}

spec fn is_started(db: State, number: Int) -> Bool { db.jobs.row(number)?.stage == :started }

pub proof fn new_queue_is_sound() { claim has_sound_queue(State {}) }

// ## How its order changes

// The jobs whose requests have been granted have moved up, one at a time and each of them fairly.
// Nothing else has changed in the queue, and each move is in the histories of the jobs it put back.
pub spec fn moves_fairly(before: State, after: State, now: Moment) -> Bool {
  opaque
  any trail: Trail {
    identical(trail.start, before.queue)
      and trail.leads_to(after.queue)
      and trail.is_fair(basis_of(after, now))
      and trail.has_each_grant_once(before, after)
      and (not has_sound_queue(before) or are_recorded(trail.grants, before.history, after.history))
  }
}

// The jobs that are left are in the order that they had, ahead of any new ones.
pub spec fn keeps_order(was: [Int], now: [Int]) -> Bool {
  opaque

  claim if was.is_prefix_of(now) { result } by {
    prove every number in was { now.has(number) }
    filter_all(was, number => now.has(number))
  }

  was.filter(number => now.has(number)).is_prefix_of(now)
}

// It's the waiting job whose stretch comes first, on the real dates.
pub spec fn is_next_to_start(db: State, number: Int, now: Moment) -> Bool {
  opaque
  any outlook: Outlook {
    basis_of(db, now).gives(db.queue, outlook) and any place in 0..db.queue.size {
      db.queue[place] == number and is_next(outlook.slots, outlook.stretches, place)
    }
  }
}

// A job has just been started, and has gone just behind those that already were. The rest keep
// their order.
pub spec fn brings_one_forward(before: State, after: State) -> Bool {
  opaque
  any from in 0..before.queue.size {
    not is_started(before, before.queue[from]) and is_brought_forward(before, after, from)
  }
}

pub spec fn is_brought_forward(before: State, after: State, from: Int) -> Bool {
  queue = before.queue
  0 <= from < queue.size and is_started(after, queue[from]) and any to in 0..=from {
    (every place in 0..to { is_started(before, queue[place]) })
      and (to == from or not is_started(before, queue[to]))
      and identical(after.queue, queue[..to] + [queue[from]] + queue[to..from] + queue[from + 1..])
  }
}

// The moves that one review made, in order, beginning from the queue `start`.
pub spec data Trail { start: List<Int>, grants: [Grant] }

// A request as it was saved when it was granted, and the queue and the history before and after its
// move.
pub data Grant {
  id: Text,
  request: Request,
  move: Move,
  outlook: Outlook,
  was: List<Int>,
  becomes: List<Int>,
  history_was: History,
  history_becomes: History,
}

pub spec fn Trail.queue_after(self, count: Int) -> [Int] {
  if 0 < count <= @grants.size { @grants[count - 1].becomes } else { @start }
}

pub spec fn Trail.leads_to(self, queue: [Int]) -> Bool {
  opaque
  identical(@queue_after(@grants.size), queue)
    and every at in 0..@grants.size { identical(@grants[at].was, @queue_after(at)) }
}

pub spec fn Trail.is_fair(self, basis: Basis) -> Bool {
  opaque
  every at in 0..@grants.size { @grants[at].is_fair(basis) }
}

// Its grants are just the requests that this review marked as moved.
pub spec fn Trail.has_each_grant_once(self, before: State, after: State) -> Bool {
  opaque
  are_saved = every at in 0..@grants.size {
    Grant { id, request, .. } = @grants[at]
    is_newly_granted(before, after, id)
      and identical(after.requests.row(id), some(request))
      and every earlier in 0..at { @grants[earlier].id != id }
  }

  are_saved and every id: Text {
    if is_newly_granted(before, after, id) {
      any at in 0..@grants.size { @grants[at].id == id }
    }
  }
}

pub spec fn is_newly_granted(before: State, after: State, id: Str) -> Bool {
  is_granted(after, id) and not is_granted(before, id)
}

pub spec fn is_granted(db: State, id: Str) -> Bool { db.requests.row(id)?.status == :moved }

// The job went just where its request asked, and on the real dates, `Move.is_allowed` said yes. The
// claims on that function say what that takes: no started job passed, and every consent that's due.
pub spec fn Grant.is_fair(self, basis: Basis) -> Bool {
  opaque
  basis.gives(@was, @outlook)
    and is_asked_for(@move, @request, @outlook.slots)
    and @move.is_allowed(@outlook.slots, @outlook.runway, @request.consents)
    and has_dates(@request, @move, @outlook)
    and identical(@becomes, @move.applied_to(@was))
}

// It takes the asker's own job to just ahead of the first waiting job that it asked to pass.
pub spec fn is_asked_for(move: Move, request: Request, slots: [Slot]) -> Bool {
  move.from < slots.size
    and is_askers_job(slots[move.from], request)
    and is_to_be_passed(slots[move.to], request)
    and (every place in 0..move.from { not is_askers_job(slots[place], request) })
    and every place in 0..move.to { not is_to_be_passed(slots[place], request) }
}

spec fn is_askers_job(slot: Slot, request: Request) -> Bool {
  slot.job == request.job and slot.owner_id == request.asker_id
}

spec fn is_to_be_passed(slot: Slot, request: Request) -> Bool {
  not slot.is_started and request.passing.has(slot.job)
}

// The dates that the request shows are those that the move would bring about.
pub spec fn has_dates(request: Request, move: Move, outlook: Outlook) -> Bool {
  Outlook { slots, runway, .. } = outlook
  move.from < slots.size
    and request.setbacks == move.setbacks(slots, runway)
    and request.gain == move.effect(slots, runway, move.from)
}
