// Counts the shop's hours against the jobs that are started. Without this, a three-day job would
// still be three days from done on its last morning, unless the lead updated it every day.
import time { Date }
import ../share/calendar { Calendar, days_after }
import ../share/hours { Hours }
import ./forecast { Slot }

pub data Progress {
  day: Date = Date { year: 1970, month: 1, day: 1 },
  worked: Map<Int, Hours> = Map(),  // the hours that each started job had had before `day`
  spent: Hours = 0,                 // how much of `day` has gone to jobs that are now done
}

pub fn Progress.worked_on(self, job: Int) -> Hours { @worked.get(job) else 0 }

pub fn Progress.spent_on(self, day: Date) -> Hours {
  if day == @day { @spent } else { 0 }
}

// Takes the hours that the shop has had since then off the started jobs, in the queue's order.
pub fn Progress.work_off(self, edit slots: List<Slot>, shop: Calendar, today: Date) {
  started_hours = slots.filter(slot => slot.is_started).sum(slot => slot.hours_left)
  var available = @hours_before(today, shop, started_hours)
  for edit slot in slots {
    if not slot.is_started { continue }
    worked = min(slot.hours_left, available)
    slot.hours_left -= worked
    available -= worked
  }
}

// This stops counting once it has `enough`, since the shop may have been idle for years.
fn Progress.hours_before(self, today: Date, shop: Calendar, enough: Hours) -> Hours {
  var day = @day, total: Hours = 0
  while day < today and total < enough {
    total += max(0, shop.hours_on(day) - @spent_on(day))
    day = days_after(day, 1)
  }

  total
}
