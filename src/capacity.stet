// The shop's hours, which everyone can read and the lead sets.
import calls { Edit }
import time { Date }
import tzdata
import server/backend { Now, Staff, User }
import ../share/calendar { Calendar, SpecialDay, Spell, Week }
import ./outlook
import ./queue_limits
import ./shop_time
import ./state { State }

pub data ShopHours { calendar: Calendar, today: Date }

export query show(_: User, db: State, now: Now) -> ShopHours {
  ShopHours { calendar: db.calendar, today: shop_time.today(db.calendar, now) }
}

export query zones(_: Staff) -> List<Text> { tzdata.names() }

export mutation set_week(_: Staff, edit db: State, now: Now, change: Edit<Week>) -> Week {
  outlook.save_progress(edit db, now)
  db.calendar.week = change.over(db.calendar.week)
  queue_limits.check_room(db)
  db.calendar.week
}

export mutation set_zone(_: Staff, edit db: State, now: Now, change: Edit<Text?>) -> Text? {
  outlook.save_progress(edit db, now)
  zone = change.over(db.calendar.zone) else ""
  if tzdata.load(zone) is none { fail calls.invalid("Choose a time zone from the list.") }
  db.calendar.zone = zone
  zone
}

// Gives a run of days the same hours, in place of their usual ones.
export mutation set_days(
  _: Staff,
  edit db: State,
  now: Now,
  first: Date,
  change: Edit<Spell>,
) -> Spell {
  Spell { last, hours, note } = change.over(db.calendar.spell_on(first))
  check_run(first, last, shop_time.today(db.calendar, now))
  for day in db.calendar.days_of_spell(first, last, hours) {
    db.calendar.special_days[day] = SpecialDay { hours, note }
  }

  db.calendar.spell_on(first)
}

// Gives every day of a run its usual hours, and no note. `last` is none if its field was blank.
export mutation reset_days(_: Staff, edit db: State, now: Now, first: Date, last: Date?) {
  last_day = last else fail calls.invalid("Enter the last day.", field: "last")
  check_run(first, last_day, shop_time.today(db.calendar, now))
  db.calendar.special_days.retain((day, _) => day < first or day > last_day)
}

fn check_run(first: Date, last: Date, today: Date) {
  shop_time.check_upcoming(first, today, "first")
  shop_time.check_upcoming(last, today, "last")
  if last < first {
    fail calls.invalid("The last day is before the first.", field: "last")
  }
}
