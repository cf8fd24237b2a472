// Works out the day on which each job in the queue will finish.
import time { Date }
import ../share/calendar { Calendar, days_after }
import ../share/hours { Hours }
import ./stretches { Diary, Stretch, has_room, least_work }

// What a forecast needs to know about a job.
pub data Slot {
  job: Int,
  owner_id: Text,
  hours_left: Hours,
  need_by: Date,
  is_started: Bool = false,
  blocked_until: Date? = none,
} where hours_left >= 0

// `totals[n]` is how many hours the shop will have had by the end of the nth day after today.
pub type Runway { pub readonly today: Date, pub readonly totals: List<Hours> }
  claim every later in 0..@totals.size {
    every earlier in 0..=later { 0 <= @totals[earlier] <= @totals[later] }
  }

pub spec fn Runway.follows(self, shop: Calendar, today: Date, spent: Hours) -> Bool {
  @today == today
    and @totals.size > 0
    and @totals[0] == max(0, shop.hours_on(today) - spent)
    and every n in 1..@totals.size {
      @totals[n] == @totals[n - 1] + shop.hours_on(days_after(today, n))
    }
}

// Makes a runway that's long enough for `slots` in any order, and `extra` hours behind them.
// `spent` is how much of today has been used already.
pub fn Runway.new(
  shop: Calendar,
  today: Date,
  spent: Hours,
  slots: [Slot],
  extra: Hours = 0,
) -> Runway {
  claim result.follows(shop, today, spent)
  spec all_hours = result.totals[result.totals.size - 1]
  claim all_hours >= total_hours(slots) + extra
  claim every slot in slots {
    result.reaches(slot) and all_hours >= result.opening(slot) + total_hours(slots) + extra
  }

  // At worst, all of the work comes after the longest wait.
  longest_wait = slots.map(slot => slot.days_to_wait(today)).max() else 0
  work = max(total_hours(slots) + extra, least_work)
  var total = max(0, shop.hours_on(today) - spent)
  var totals: List<Hours> = [total]
  while totals.size <= longest_wait or total < totals[longest_wait] + work {
    invariant totals.size > 0 and total == totals[totals.size - 1]

    total += shop.hours_on(days_after(today, totals.size))
    totals.push(total)
  }

  Runway { today, totals }
}

fn Slot.days_to_wait(self, today: Date) -> Int {
  max(0, time.days_between(today, @blocked_until else today))
}

// How many days after today the shop will first have had the hours for `work`.
fn Runway.days_for(self, work: Hours) -> Int {
  claim 0 <= result < @totals.size
  claim @totals[result] >= work and @totals[result] > 0
  claim every n in 0..result { @totals[n] < work or @totals[n] <= 0 }

  days = @totals.partition_point(total => total < max(work, least_work))
  if days == @totals.size { panic("a runway is made long enough for the whole queue") }
  days
}

pub fn total_hours(slots: [Slot]) -> Hours { slots.sum(slot => slot.hours_left) }

// The hours that the shop will have had before the job's earliest day.
pub spec fn Runway.opening(self, slot: Slot) -> Hours {
  day = slot.blocked_until else return 0
  @totals.get(day.day_number() - @today.day_number() - 1) else 0
}

spec fn Runway.reaches(self, slot: Slot) -> Bool {
  day = slot.blocked_until else return true
  day.day_number() - @today.day_number() <= @totals.size
}

fn Runway.hours_before(self, slot: Slot) -> Hours {
  claim result == @opening(slot) and @reaches(slot)

  days = slot.days_to_wait(@today)
  if days == 0 { 0 } else { @totals[days - 1] }
}

// Each job has the earliest stretch that's long enough, that no job ahead has taken, and that
// doesn't begin before its earliest day.
pub spec fn Runway.allots(self, slots: [Slot], stretches: [Stretch]) -> Bool {
  stretches.size == slots.size
    and every place in 0..slots.size { @has_first_fit(slots, stretches, place) }
}

pub spec fn Runway.has_first_fit(self, slots: [Slot], stretches: [Stretch], place: Int) -> Bool {
  require 0 <= place < slots.size and stretches.size == slots.size

  slot = slots[place]
  @reaches(slot)
    and stretches[place].is_first_fit(stretches[..place], @opening(slot), slot.hours_left)
}

// The hours that each job gets, if the queue is in the order of `slots`.
pub fn Runway.stretches(self, slots: [Slot]) -> List<Stretch> {
  claim @allots(slots, result)

  // No hour goes to two jobs.
  claim every later in 0..slots.size {
    every earlier in 0..later {
      every hour: Hours { not (result[earlier].has(hour) and result[later].has(hour)) }
    }
  }

  var diary = Diary(), stretches = List<Stretch>()
  for place, slot in slots {
    invariant @allots(slots[..place], stretches)
    invariant every from: Hours, hours: Hours {
      has_room(diary.taken, from, hours) == has_room(stretches, from, hours)
    }

    stretches.push(diary.book(@hours_before(slot), slot.hours_left))
  }

  stretches
}

pub fn Runway.first_day(self, stretch: Stretch) -> Date {
  claim time.days_between(@today, result) == @days_for(min(stretch.from + least_work, stretch.to))

  days_after(@today, @days_for(min(stretch.from + least_work, stretch.to)))
}

pub fn Runway.last_day(self, stretch: Stretch) -> Date {
  claim time.days_between(@today, result) == @days_for(stretch.to)

  days_after(@today, @days_for(stretch.to))
}

// The day that the job at `place` will finish. For several jobs, work out the stretches just once.
pub fn Runway.finish(self, slots: [Slot], place: Int) -> Date {
  require 0 <= place < slots.size
  claim time.days_between(@today, result) == @days_for(@stretches(slots)[place].to)

  @last_day(@stretches(slots)[place])
}
