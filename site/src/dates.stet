// Dates as the screens write them.
import locale
import time { Date }

// Gives "Mon, Mar 1". The shop thinks in weekdays, and seldom needs the year.
pub fn day_text(day: Date) -> Text {
  "{locale.date(day, :short_weekday)}, {locale.date(day, :month_and_day)}"
}
