import ../share/calendar { SpecialDay, Week, Weekday }
import ./main { march }

pub fn slot(job: Int, owner_id: Str, hours_left: Hours, need_by: Int) -> Slot {
  Slot { job, owner_id, hours_left, need_by: march(need_by) }
}

// The days of March on which jobs of these sizes would finish.
fn finishes(
  sizes: [Hours],
  shop: Calendar = Calendar {},
  today: Int = 1,
  spent: Hours = 0,
) -> List<Int> {
  slots = sizes.map(hours => slot(0, "ann", hours, 31))
  runway = Runway(shop, march(today), spent, slots)
  List.filled_by(slots.size, place => Int(runway.finish(slots, place).day))
}

test "a job that exactly fills a day finishes on that day" {
  expect finishes([8, 0.01, 7.99, 24]) == [1, 2, 2, 5]
}

test "nothing finishes at the weekend" {
  expect finishes([40, 1]) == [5, 8]
  expect finishes([1], today: 6) == [8]
  expect finishes([0, 8], today: 6) == [8, 8]
}

test "holidays are skipped, and overtime counts" {
  var shop = Calendar {}
  shop.special_days[march(2)] = SpecialDay { hours: 0, note: "Holiday" }
  shop.special_days[march(6)] = SpecialDay { hours: 4, note: "Overtime" }
  expect finishes([9, 27, 1], shop: shop) == [3, 6, 8]
}

test "hours that were spent today aren't counted again" {
  expect finishes([2, 1], spent: 6) == [1, 2]
  expect finishes([8], spent: 20) == [2]
}

test "work on a job begins the day after the one ahead has filled its day" {
  slots = [slot(1, "ann", 8, 31), slot(2, "bo", 10, 31), slot(3, "cy", 1, 31)]
  runway = Runway(Calendar {}, march(1), 0, slots)
  expect runway.stretches(slots).map(it => runway.first_day(it)) == [march(1), march(2), march(3)]
}

type HalfHours = Int where 1 <= it <= 60

test "the forecast agrees with working through the queue half an hour at a time" (
  sizes: List<HalfHours>,
  daily: HalfHours,
  day_off: Weekday,
) {
  workdays = Weekday.all.filter(day => day != day_off)
  shop = Calendar { week: Week { daily_hours: Hours.units(daily * 50), workdays } }
  slots = sizes.map(size => slot(0, "ann", Hours.units(size * 50), 31))
  runway = Runway(shop, march(1), 0, slots)

  var day = -1, left_today = 0
  for place, size in sizes {
    for _ in 0..size {
      while left_today == 0 {
        day += 1
        left_today = if day % 7 == Int(day_off) { 0 } else { daily }
      }

      left_today -= 1
    }

    expect time.days_between(march(1), runway.finish(slots, place)) == day
  }
}

// ## Blocked jobs

pub fn blocked(slot: Slot, until: Int) -> Slot { Slot { ..slot, blocked_until: march(until) } }

fn job(hours: Hours) -> Slot { slot(0, "ann", hours, 31) }

// The first and last days of March on which each job is worked on.
fn spans(slots: [Slot], today: Int = 1, spent: Hours = 0) -> List<(Int, Int)> {
  runway = Runway(Calendar {}, march(today), spent, slots)
  runway.stretches(slots).map(it => (Int(runway.first_day(it).day), Int(runway.last_day(it).day)))
}

test "a job fills the wait before a blocked one only if all of it fits" {
  expect spans([blocked(job(8), 3), job(16)]) == [(3, 3), (1, 2)]
  expect spans([blocked(job(8), 3), job(16.01), job(8)]) == [(3, 3), (4, 8), (1, 1)]
  expect spans([blocked(job(8), 3), job(16)], spent: 0.01) == [(3, 3), (4, 5)]
}

test "a blocked job waits for its day, and for the jobs ahead that have taken it" {
  expect spans([blocked(job(8), 6)]) == [(8, 8)]
  expect spans([job(24), blocked(job(8), 2)]) == [(1, 3), (4, 4)]
  expect spans([blocked(job(8), 4), blocked(job(16), 3), blocked(job(8), 3)])
    == [(4, 4), (5, 8), (3, 3)]
}

test "an earliest day that the forecast has reached holds nothing up" {
  expect spans([blocked(job(8), each(1, 2)), job(8)], today: 2) == [(2, 2), (3, 3)]
}

test "a job that's past its estimate finishes with those ahead, and takes no hours" {
  expect spans([job(12), job(0), blocked(job(8), 3), job(4)]) == [(1, 2), (2, 2), (3, 3), (2, 2)]
}

type Wait = Int where 0 <= it <= 20
type Waits = List<(HalfHours, Wait)> where it.size <= 12

test "the forecast agrees with crossing half hours off a wall chart" (
  jobs: Waits,
  daily: HalfHours,
  day_off: Weekday,
) {
  workdays = Weekday.all.filter(day => day != day_off)
  shop = Calendar { week: Week { daily_hours: Hours.units(daily * 50), workdays } }
  slots = jobs.map(((size, wait)) => blocked(job(Hours.units(size * 50)), 1 + wait))
  runway = Runway(shop, march(1), 0, slots)

  // The day of each half hour, or -1 once it's crossed off.
  var chart = List<Int>()
  for day in 0..1000 {
    if day % 7 != Int(day_off) and (day < 21 or chart.size < 2000) { chart.grow_by(daily, day) }
  }

  for place, stretch in runway.stretches(slots) {
    (size, wait) = jobs[place]
    var at = 0
    while chart[at..at + size].any(day => day < wait) { at += 1 }
    expect time.days_between(march(1), runway.first_day(stretch)) == chart[at]
    expect time.days_between(march(1), runway.last_day(stretch)) == chart[at + size - 1]
    for half_hour in at..at + size { chart[half_hour] = -1 }
  }
}
