// The shop's hours, which everyone can read and the lead sets.
import calls { Edit }
import time { Date }
import tzdata
import server/backend { Now, Staff, User }
import ../share/calendar { Calendar, DayNote, SpecialDay, SpecialHours, Week }
import ./shop_time
import ./state { State }

pub data ShopHours { calendar: Calendar, today: Date }

export query show(_: User, db: State, now: Now) -> ShopHours {
  ShopHours { calendar: db.calendar, today: shop_time.today(db.calendar, now) }
}

export query zones(_: Staff) -> List<Text> { tzdata.names() }

export mutation set_week(_: Staff, edit db: State, change: Edit<Week>) -> Week {
  db.calendar.week = change.over(db.calendar.week)
  db.calendar.week
}

export mutation set_zone(_: Staff, edit db: State, zone: Text) {
  if tzdata.load(zone) is none {
    fail calls.invalid("There's no such time zone.", field: "zone")
  }

  db.calendar.zone = zone
}

// Gives each day from `first` through `last` the same hours, in place of its usual ones.
export mutation set_days(
  _: Staff,
  edit db: State,
  now: Now,
  first: Date,
  last: Date,
  hours: SpecialHours,
  note: DayNote,
) {
  today = shop_time.today(db.calendar, now)
  shop_time.check_upcoming(first, today, "first")
  shop_time.check_upcoming(last, today, "last")
  if last < first {
    fail calls.invalid("The last day is before the first.", field: "last")
  }

  for day in first.through(last) { db.calendar.special_days[day] = SpecialDay { hours, note } }
}

export mutation reset_day(_: Staff, edit db: State, now: Now, day: Date) {
  shop_time.check_upcoming(day, shop_time.today(db.calendar, now), "day")
  _ = db.calendar.special_days.swap_remove(day)
}
