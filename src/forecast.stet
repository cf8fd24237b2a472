// Works out the day on which each job in the queue will finish.
import time { Date }
import ../share/calendar { Calendar, days_after }
import ../share/hours { Hours }

// What a forecast needs to know about a job.
pub data Slot {
  job: Int,
  owner_id: Text,
  hours_left: Hours,
  need_by: Date,
  is_started: Bool = false,
} where hours_left >= 0

// `totals[n]` is how many hours the shop will have had by the end of the nth day after today.
pub type Runway { pub readonly today: Date, pub readonly totals: List<Hours> }

// A job that has used up its estimate isn't done yet, so it still needs the shop to be open.
const least_work: Hours = 0.01

pub spec fn Runway.follows(self, shop: Calendar, today: Date, spent: Hours) -> Bool {
  @today == today
    and @totals.size > 0
    and @totals[0] == max(0, shop.hours_on(today) - spent)
    and every n in 1..@totals.size {
      @totals[n] == @totals[n - 1] + shop.hours_on(days_after(today, n))
    }
}

// Makes a runway that's long enough for `work`. `spent` is how much of today has been used already.
pub fn Runway.new(shop: Calendar, today: Date, spent: Hours, work: Hours) -> Runway {
  claim result.follows(shop, today, spent)
  claim result.totals[result.totals.size - 1] >= work

  var total = max(0, shop.hours_on(today) - spent)
  var totals: List<Hours> = [total]
  while total < max(work, least_work) {
    invariant totals.size > 0 and total == totals[totals.size - 1]

    total += shop.hours_on(days_after(today, totals.size))
    totals.push(total)
  }

  Runway { today, totals }
}

// How many days after today the shop will first have had the hours for `work`.
pub fn Runway.days_for(self, work: Hours) -> Int {
  claim 0 <= result < @totals.size
  claim @totals[result] >= work and @totals[result] > 0
  claim every n in 0..result { @totals[n] < work or @totals[n] <= 0 }

  @totals.find_where(total => total >= max(work, least_work))
    else panic("a runway is made long enough for the whole queue")
}

pub fn total_hours(slots: [Slot]) -> Hours { slots.sum(slot => slot.hours_left) }

// The day that the job at `place` will finish, if the shop works through `slots` in order.
pub fn Runway.finish(self, slots: [Slot], place: Int) -> Date {
  require 0 <= place < slots.size
  claim time.days_between(@today, result)
    == @days_for(slots[..place + 1].sum(slot => slot.hours_left))

  days_after(@today, @days_for(total_hours(slots[..place + 1])))
}

// The day that work on the job at `place` will begin.
pub fn Runway.start(self, slots: [Slot], place: Int) -> Date {
  require 0 <= place < slots.size

  first_work = min(slots[place].hours_left, least_work)
  days_after(@today, @days_for(total_hours(slots[..place]) + first_work))
}
