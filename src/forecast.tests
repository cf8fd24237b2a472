import ../share/calendar { SpecialDay, Week, Weekday }
import ./main { march }

pub fn slot(job: Int, owner_id: Str, hours_left: Hours, need_by: Int) -> Slot {
  Slot { job, owner_id, hours_left, need_by: march(need_by) }
}

// The days of March on which jobs of these sizes would finish.
fn finishes(
  sizes: [Hours],
  shop: Calendar = Calendar {},
  today: Int = 1,
  spent: Hours = 0,
) -> List<Int> {
  slots = sizes.map(hours => slot(0, "ann", hours, 31))
  runway = Runway(shop, march(today), spent, total_hours(slots))
  List.filled_by(slots.size, place => Int(runway.finish(slots, place).day))
}

test "a job that exactly fills a day finishes on that day" {
  expect finishes([8, 0.01, 7.99, 24]) == [1, 2, 2, 5]
}

test "nothing finishes at the weekend" {
  expect finishes([40, 1]) == [5, 8]
  expect finishes([1], today: 6) == [8]
  expect finishes([0, 8], today: 6) == [8, 8]
}

test "holidays are skipped, and overtime counts" {
  var shop = Calendar {}
  shop.special_days[march(2)] = SpecialDay { hours: 0, note: "Holiday" }
  shop.special_days[march(6)] = SpecialDay { hours: 4, note: "Overtime" }
  expect finishes([9, 27, 1], shop: shop) == [3, 6, 8]
}

test "hours that were spent today aren't counted again" {
  expect finishes([2, 1], spent: 6) == [1, 2]
  expect finishes([8], spent: 20) == [2]
}

test "work on a job begins the day after the one ahead has filled its day" {
  slots = [slot(1, "ann", 8, 31), slot(2, "bo", 10, 31), slot(3, "cy", 1, 31)]
  runway = Runway(Calendar {}, march(1), 0, 19)
  expect [0, 1, 2].map(place => runway.start(slots, place)) == [march(1), march(2), march(3)]
}

type HalfHours = Int where 1 <= it <= 60

test "the forecast agrees with working through the queue half an hour at a time" (
  sizes: List<HalfHours>,
  daily: HalfHours,
  day_off: Weekday,
) {
  workdays = Weekday.all.filter(day => day != day_off)
  shop = Calendar { week: Week { daily_hours: Hours.units(daily * 50), workdays } }
  slots = sizes.map(size => slot(0, "ann", Hours.units(size * 50), 31))
  runway = Runway(shop, march(1), 0, total_hours(slots))

  var day = -1, left_today = 0
  for place, size in sizes {
    for _ in 0..size {
      while left_today == 0 {
        day += 1
        left_today = if day % 7 == Int(day_off) { 0 } else { daily }
      }

      left_today -= 1
    }

    expect time.days_between(march(1), runway.finish(slots, place)) == day
  }
}
