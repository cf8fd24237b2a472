// What day it is in the shop, wherever the server and the designers are.
import calls
import time { Date }
import tzdata
import zone { Zone }
import ../share/calendar { Calendar, days_after, horizon }

fn zone_of(shop: Calendar) -> Zone {
  tzdata.load(shop.zone) else panic("only a known zone is saved")
}

pub fn today(shop: Calendar, now: Moment) -> Date { zone_of(shop).to_local(now).date }

pub fn next_midnight(shop: Calendar, now: Moment) -> Moment {
  zone_of(shop).start_of_day(days_after(today(shop, now), 1))
}

// Refuses a date that has passed, or that's too far off to plan for.
pub fn check_upcoming(day: Date, shop_today: Date, field: Str) {
  if day < shop_today {
    fail calls.invalid("That day has already passed.", field: field)
  }

  if day > horizon(shop_today) {
    fail calls.invalid("Choose a day within the next two years.", field: field)
  }
}
