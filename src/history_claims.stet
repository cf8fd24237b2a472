// What's proved of the lines that a move leaves in the histories of the jobs that it puts back.
// None of this runs.
import time { Date }
import server/store
import ./moves { Move }
import ./outlook { Outlook }
import ./queue_claims { Grant }
import ./records { Event, Request }

pub type History = store.Table<(Int, Int), Event>

// Each job that then finishes on a later day gets a line at the end of its history, with its days
// just before and after the move. No other such line is written, for that job or any other.
pub spec fn has_move(
  was: History,
  now: History,
  id: Str,
  request: Request,
  move: Move,
  outlook: Outlook,
) -> Bool {
  opaque
  slots = outlook.slots
  if move.from >= slots.size { return false }
  has_every_line = every place in 0..slots.size {
    (before, after) = days_around(move, outlook, place)
    key = next_key(was, slots[place].job)
    if after.day_number() > before.day_number() {
      was.row(key) is none and tells_of(now.row(key), id, request, before, after)
    }
  }

  has_every_line and every key: (Int, Int) {
    if gains_put_back(was, now, key) {
      any place in 0..slots.size {
        (before, after) = days_around(move, outlook, place)
        after.day_number() > before.day_number() and key == next_key(was, slots[place].job)
      }
    }
  }
}

// The finishing day of the job at `place`, without the move and with it.
pub spec fn days_around(move: Move, outlook: Outlook, place: Int) -> (Date, Date) {
  require 0 <= place < outlook.slots.size and move.from < outlook.slots.size

  Outlook { slots, runway, .. } = outlook
  (runway.finish(slots, place), runway.finish(move.apply(slots), move.new_place(place)))
}

pub spec fn tells_of(row: Event?, id: Str, request: Request, was: Date, now: Date) -> Bool {
  row is some(line)
    and line.by_id == request.asker_id
    and line.request_id == id
    and line.what == :put_back(by_job: request.job, was: was, now: now)
}

// A proof's counts have no limit, but a key has to fit in an Int, as the store's own counts do.
pub spec fn next_key(history: History, job: Int) -> (Int, Int) {
  (job, min(history.count_in(:under(job)), Int.max_value()))
}

pub spec fn gains_put_back(was: History, now: History, key: (Int, Int)) -> Bool {
  now.row(key)?.what is some(:put_back(_, _, _)) and not identical(now.row(key), was.row(key))
}

pub spec fn is_recorded(grant: Grant) -> Bool {
  Grant { history_was, history_becomes, id, request, move, outlook, .. } = grant
  has_move(history_was, history_becomes, id, request, move, outlook)
}

// These grants recorded their moves one after another, and nothing else was written meanwhile.
pub spec fn are_recorded(grants: [Grant], first: History, last: History) -> Bool {
  opaque
  identical(history_after(grants, first, grants.size), last) and every at in 0..grants.size {
    identical(grants[at].history_was, history_after(grants, first, at)) and is_recorded(grants[at])
  }
}

spec fn history_after(grants: [Grant], first: History, count: Int) -> History {
  if 0 < count <= grants.size { grants[count - 1].history_becomes } else { first }
}
