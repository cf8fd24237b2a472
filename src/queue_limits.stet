// How long the queue may get.
import calls
import ../share/calendar { horizon_weeks }
import ../share/hours { Hours }
import ./state { State }

// Every change goes through the whole queue, so it can't be allowed to grow without end.
pub const max_jobs = 300

// Whether the shop could get through the queue, and `extra`, in the time that it plans for.
pub fn has_room(db: State, extra: Hours = 0) -> Bool {
  db.queue.sum(number => db.hours_left(number)) + extra <= db.calendar.week.total() * horizon_weeks
}

pub fn check_room(db: State, extra: Hours = 0) {
  if not has_room(db, extra: extra) {
    fail calls.invalid("That would make the queue more than two years long.")
  }
}
