import time { Date }

// A part that finishes on the day it's needed is on time.
pub fn days_late(finish: Date, need_by: Date) -> Int {
  claim (result > 0) == (finish.day_number() > need_by.day_number())
  claim result == max(0, finish.day_number() - need_by.day_number())

  max(0, time.days_between(need_by, finish))
}
