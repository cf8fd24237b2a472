// Dates as the screens write them.
import locale
import time { Date }
import ../../share/lateness { days_late }

var opened_on = time.date(Clock.now())

// Gives "Mon, Mar 1", since the shop thinks in weekdays. A day that's far off gets its year
// instead.
pub fn day_text(day: Date) -> Text {
  if time.days_between(@opened_on, day).abs() > 180 { return locale.date(day) }
  "{locale.date(day, :short_weekday)}, {locale.date(day, :month_and_day)}"
}

pub fn days_text(count: Int) -> Text { count.with_noun("day", "days") }

pub fn lateness_text(days: Int) -> Text {
  if days == 0 { "On time" } else { "{days_text(days)} late" }
}

pub view Lateness(days: Int) {
  <span class="status lateness" class.success={days == 0} class.danger={days > 0}>
    {lateness_text(days)}
  </span>
}

// A job's finishing date before and after a move.
pub view DateChange(title: Str, need_by: Date, was: Date, becomes: Date) {
  <div class="date-change">
    <span><strong>{title}</strong> <small class="muted">" needed {day_text(need_by)}"</small></span>
    <span class="two-lines muted">
      <span>{day_text(was)}</span>
      <small>{lateness_text(days_late(was, need_by))}</small>
    </span>
    <span class="muted" aria-label="becomes">"→"</span>
    <span class="two-lines">
      <strong>{day_text(becomes)}</strong>
      <Lateness days={days_late(becomes, need_by)}/>
    </span>
  </div>
}
