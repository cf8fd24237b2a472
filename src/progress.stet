// Counts the shop's hours against the jobs that are started. Without this, a three-day job would
// still be three days from done on its last morning, unless the lead updated it every day.
import time { Date }
import server/store
import ../share/calendar { Calendar, days_after }
import ../share/hours { Hours }
import ./forecast { Slot }

pub data Progress {
  day: Date = Date { year: 1970, month: 1, day: 1 },
  worked: Map<Int, Hours> = Map(),        // the hours that each started job had had before `day`
  spent: Hours = 0,                       // how much of `day` has gone to jobs that are now done
  floors: Map<Int, List<Floor>> = Map(),  // by job
}

// Hours that a job has had, and keeps when another is marked done. Starting a job gives each of the
// others a floor `against` that one, and the lead's figure is a floor against them all. An older
// release set none at a start, so only the lead's figures hold against a job that it started.
pub data Floor { worked: Hours, against: Int? = none }

fn Floor.holds_against(self, done: Int) -> Bool { @against is none or @against == done }

pub fn Progress.worked_on(self, job: Int) -> Hours { @worked.get(job) else 0 }

// That's today, unless a new time zone has put the shop back in a day whose hours have been
// counted.
pub fn Progress.first_uncounted(self, today: Date) -> Date {
  claim result.day_number() == max(today.day_number(), @day.day_number())

  if time.days_between(@day, today) < 0 { @day } else { today }
}

pub fn Progress.spent_on(self, day: Date) -> Hours {
  if day == @day { @spent } else { 0 }
}

// `worked` has every started job, and the floors of or against any other are no longer needed.
pub fn Progress.advance_to(edit self, day: Date, take worked: Map<Int, Hours>) {
  @floors.retain((job, _) => worked.has(job))
  for _, edit floors in @floors {
    floors.retain(floor => if floor.against is some(other) { worked.has(other) } else { true })
  }

  @day = day
  @worked = worked
  @spent = 0
}

pub fn Progress.count_as_started(edit self, started: Int) {
  for job, worked in @worked {
    if worked > 0 {
      @floors.get_or_insert(job, []).push(Floor { worked, against: started })
    }
  }
}

// The lead has said how much of this job is left, which outranks whatever was counted before.
pub fn Progress.confirm(edit self, job: Int) { @floors[job] = [Floor { worked: @worked_on(job) }] }

// The hours of `job` that can't have gone to `done`.
fn Progress.highest_floor(self, job: Int, done: Int) -> Hours {
  floors = @floors.get(job) else return 0
  floors.filter(floor => floor.holds_against(done)).map(floor => floor.worked).max() else 0
}

// A job that's done has had the hours that it had left, so no other job can have them too. They
// come out of `day`, and any more out of those counted for the jobs `ahead` since it was started.
pub fn Progress.count_as_done(
  edit self,
  done: Int,
  hours_left: Hours,
  shop: Calendar,
  ahead: [Int],
) {
  // No job loses an hour that's on record from this one's start, or from the lead's last figure.
  claim every job, floors in old @floors {
    every floor in floors {
      if floor.against is none or floor.against == done {
        @worked_on(job) >= min(floor.worked, (old self).worked_on(job))
      }
    }
  }

  from_today = min(hours_left, max(0, shop.hours_on(@day) - @spent))
  @spent += from_today

  var owed = hours_left - from_today
  for job in reverse ahead {
    // An earlier Done may have put it back further than this one could.
    taken_back = min(owed, max(0, @worked_on(job) - @highest_floor(job, done)))
    @worked[job] = @worked_on(job) - taken_back
    owed -= taken_back
  }
}

// Takes the hours that the shop has had since then off the started jobs, in the queue's order.
pub fn Progress.work_off(self, edit slots: List<Slot>, shop: Calendar, today: Date) {
  claim is_worked_off(slots, old slots, @hours_since(shop, today))

  started_hours = slots.sum(started_work)
  var available = @hours_before(today, shop, started_hours)
  spec had = available
  for place in 0..slots.size {
    invariant slots.size == (old slots).size
    invariant available == max(0, had - (old slots)[..place].sum(started_work))
    invariant every later in place..slots.size { slots[later] == (old slots)[later] }
    invariant every done in 0..place {
      has_had(
        slots[done],
        (old slots)[done],
        @hours_since(shop, today) - (old slots)[..done].sum(started_work),
      )
    }

    worked = min(started_work(slots[place]), available)
    slots[place].hours_left -= worked
    available -= worked
  }
}

pub fn started_work(slot: Slot) -> Hours {
  if slot.is_started { slot.hours_left } else { 0 }
}

// Each started job has had what was left of `hours` after the started jobs ahead of it.
pub spec fn is_worked_off(slots: [Slot], saved: [Slot], hours: Hours) -> Bool {
  slots.size == saved.size and every place in 0..slots.size {
    has_had(slots[place], saved[place], hours - saved[..place].sum(started_work))
  }
}

spec fn has_had(slot: Slot, saved: Slot, hours: Hours) -> Bool {
  worked = min(started_work(saved), max(0, hours))
  slot.hours_left == saved.hours_left - worked
    and Slot { ..slot, hours_left: saved.hours_left } == saved
}

// All the hours that the shop has had from `day` until last night.
pub spec fn Progress.hours_since(self, shop: Calendar, today: Date) -> Hours {
  range_list(@day.day_number(), today.day_number()).sum(number => @free_on(shop, number))
}

spec fn Progress.free_on(self, shop: Calendar, number: Int) -> Hours {
  day_number = time.DayNumber.of(number) else return 0
  day = Date.from_day_number(day_number)
  max(0, shop.hours_on(day) - if day == @day { @spent } else { 0 })
}

// This stops counting once it has `enough`, since the shop may have been idle for years.
fn Progress.hours_before(self, today: Date, shop: Calendar, enough: Hours) -> Hours {
  claim result >= 0
  claim min(result, enough) == min(@hours_since(shop, today), enough)

  var day = @day, total: Hours = 0
  while day < today and total < enough {
    invariant @day.day_number() <= day.day_number() <= max(@day.day_number(), today.day_number())
    invariant total == @hours_since(shop, day)

    total += max(0, shop.hours_on(day) - @spent_on(day))
    day = days_after(day, 1)
  }

  total
}

// ## What older releases saved

pub Progress is store.Row {
  version = 2

  fn upgrade(take old: ProgressV1) -> Progress {
    var floors = Map<Int, List<Floor>>()
    for job, worked in old.confirmed { floors[job] = [Floor { worked }] }
    for started, others in old.worked_at_start {
      for job, worked in others {
        floors.get_or_insert(job, []).push(Floor { worked, against: started })
      }
    }

    Progress { day: old.day, worked: old.worked, spent: old.spent, floors }
  }
}

data ProgressV1 {
  day: Date = Date { year: 1970, month: 1, day: 1 },
  worked: Map<Int, Hours> = Map(),
  spent: Hours = 0,
  confirmed: Map<Int, Hours> = Map(),  // what `worked` was at the lead's last figure for each job
  worked_at_start: Map<Int, Map<Int, Hours>> = Map(),  // and when each job was started
}

pub ProgressV1 is store.Row
