// The figures that a lead enters and that dates depend on: the shop's week, special days and time
// zone, and the hours and blocks of the queue's jobs. A new figure may be a slip, so it never moves
// a job.
import time { Date }
import ./state { State }

pub fn have_changed(before: State, after: State) -> Bool {
  // It misses no change to the time zone, to a day that's still to come, or to a job's hours.
  claim result or after.calendar.zone == before.calendar.zone
  claim result or every day: Date {
    day < after.progress.day or after.calendar.hours_on(day) == before.calendar.hours_on(day)
  }

  claim result or every number in before.queue {
    after.hours_for(after.job(number)) == before.hours_for(before.job(number))
  }

  // Nor does it miss one to a waiting job's block.
  claim result or every number in before.queue {
    after.job(number).stage is not :waiting or after.job(number).block == before.job(number).block
  }

  not keeps_calendar(before, after) or before.queue.any(it => not keeps_job(before, after, it))
}

// Saving progress forgets the special days that have passed, which changes no figure.
fn keeps_calendar(before: State, after: State) -> Bool {
  was = before.calendar
  now = after.calendar
  now.week == was.week
    and now.zone == was.zone
    and now.special_days.all((day, special) => was.special_days.get(day)?.hours == special.hours)
    and was.special_days.all((day, _) => now.special_days.has(day) or day < after.progress.day)
}

// This runs before the rules, so they haven't yet refused a change that removes a part.
fn keeps_job(before: State, after: State, number: Int) -> Bool {
  (was, job) = (before.job(number), after.job(number))
  after.parts.has(job.part_id)
    and after.hours_for(job) == before.hours_for(was)
    and (job.block == was.block or job.stage is not :waiting)
}
