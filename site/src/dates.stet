// Dates as the screens write them.
import locale
import time { Date }

// Gives "Mon, Mar 1". The shop thinks in weekdays, and seldom needs the year.
pub fn day_text(day: Date) -> Text {
  "{locale.date(day, :short_weekday)}, {locale.date(day, :month_and_day)}"
}

pub fn days_text(count: Int) -> Text { count.with_noun("day", "days") }

pub fn lateness_text(days: Int) -> Text {
  if days == 0 { "On time" } else { "{days_text(days)} late" }
}

pub view Lateness(days: Int) {
  <span class="status lateness" class.success={days == 0} class.danger={days > 0}>
    {lateness_text(days)}
  </span>
}
