// How many hours the shop has on each day.
import json { Json }
import time { Date }
import ./hours { Hours }

pub table Weekday | title: Str {
  monday          | "Mon"
  tuesday         | "Tue"
  wednesday       | "Wed"
  thursday        | "Thu"
  friday          | "Fri"
  saturday        | "Sat"
  sunday          | "Sun"
}

pub fn weekday_of(day: Date) -> Weekday {
  claim Int(result) + 1 == day.weekday()

  Weekday.all[day.weekday() - 1]
}

// These are everyone's hours together, so a day may have more than 24.
pub type DailyHours = Hours where 0.5 <= it <= 200, "Enter from 0.5 to 200 hours."
pub type SpecialHours = Hours where 0 <= it <= 200, "Enter from 0 to 200 hours."
pub type Workdays = List<Weekday> where 1 <= it.size <= 7, "Choose at least one working day."
pub type DayNote = Text where it.char_count() <= 40, "Keep it to 40 characters."

pub data Week {
  daily_hours: DailyHours = 8,
  workdays: Workdays = [:monday, :tuesday, :wednesday, :thursday, :friday],
}

pub fn Week.hours_on(self, weekday: Weekday) -> Hours {
  if @workdays.has(weekday) { @daily_hours } else { 0 }
}

pub fn Week.total(self) -> Hours { Weekday.all.sum(weekday => @hours_on(weekday)) }

// A holiday, or a day with overtime or a machine down.
pub data SpecialDay { hours: SpecialHours, note: DayNote }

pub data Calendar {
  week: Week = Week {},
  special_days: Map<Date, SpecialDay> = Map(),
  zone: Text = "UTC",  // The shop's day begins at midnight there.
}

// Everyone who is signed in may read all of it.
pub Calendar is Json

pub fn Calendar.hours_on(self, day: Date) -> Hours {
  claim if @special_days.get(day) is some(special) {
    result == special.hours
  } else {
    result == if @week.workdays.has(weekday_of(day)) { @week.daily_hours } else { 0 }
  }

  special = @special_days.get(day) else return @week.hours_on(weekday_of(day))
  special.hours
}

// A run of days that have the same special hours, as the lead enters it.
pub data Spell { last: Date, hours: SpecialHours, note: DayNote }

// What's saved for one day, which is where the lead's form begins.
pub fn Calendar.spell_on(self, day: Date) -> Spell {
  Spell { last: day, hours: @hours_on(day), note: @special_days.get(day)?.note else "" }
}

// A spell that begins on a working day skips the usual days off, or else two weeks of short days
// would open the shop at the weekend. A closure skips nothing.
pub fn Calendar.days_of_spell(self, first: Date, last: Date, hours: Hours) -> List<Date> {
  skips_days_off = hours > 0 and @week.workdays.has(weekday_of(first))
  first.through(last).filter(day => not skips_days_off or @week.workdays.has(weekday_of(day)))
}

// How far ahead the shop plans, which limits due dates, special days and the queue's length.
pub const horizon_weeks = 104

pub fn days_after(day: Date, count: Int) -> Date {
  claim result.day_number() == day.day_number() + count

  day.plus_days(count) else panic("the shop's dates are nowhere near the year 9999")
}

pub fn horizon(today: Date) -> Date { days_after(today, horizon_weeks * 7) }
