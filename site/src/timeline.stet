// Draws the queue against the calendar, with a bar for each job and a mark on the day it's needed.
import locale
import time { Date }
import ../../share/calendar { days_after }
import ../../src/capacity { ShopHours }
import ../../src/queue { QueuedJob }

// The days that are drawn. `closed` has those on which the shop is shut, counted from `first`.
pub data Timeline { first: Date, days: Int, closed: List<Int> }

// Days that are narrower than this many to a timeline can't be told apart.
const most_marked_days = 70

pub fn Timeline.new(shop: ShopHours, jobs: [QueuedJob]) -> Timeline {
  last_finish = jobs.map(job => job.finish).max() else shop.today
  days = max(14, time.days_between(shop.today, last_finish) + 3)
  marked = if days <= most_marked_days { days } else { 0 }
  closed = List
    .filled_by(marked, n => n)
    .filter(n => shop.calendar.hours_on(days_after(shop.today, n)) == 0)
  Timeline { first: shop.today, days, closed }
}

fn Timeline.offset(self, day: Date) -> Int { time.days_between(@first, day) }

fn Timeline.percent(self, days: Int) -> F64 { F64(days) * 100.0 / F64(@days) }

fn Timeline.days_between_ticks(self) -> Int { 7 * @days.ceil_div(35) }

// Up to five Mondays to label.
fn Timeline.ticks(self) -> List<Date> {
  first_monday = days_after(@first, 6).monday()
  List
    .filled_by(5, n => days_after(first_monday, n * @days_between_ticks()))
    .filter(monday => @offset(monday) < @days)
}

pub view Ruler(timeline: Timeline) {
  <div class="ruler" aria-hidden="true">
    for monday in timeline.ticks() key monday {
      from = timeline.offset(monday)
      room = min(timeline.days_between_ticks(), timeline.days - from)
      <div style.margin-left="{timeline.percent(from)}%" style.width="{timeline.percent(room)}%">
        <span>{locale.date(monday, :month_and_day)}</span>
      </div>
    }
  </div>
}

// The dates are in the row's other cells, so a screen reader can skip this.
pub view Bar(timeline: Timeline, job: QueuedJob) {
  // Each of these is the edge between two days.
  live start = timeline.offset(job.start)
  live end = timeline.offset(job.finish) + 1
  live due = timeline.offset(job.need_by) + 1

  <div class="track job-{job.number}" aria-hidden="true">
    for day in timeline.closed {
      <Span class="closed" timeline={timeline} from={day} to={day + 1}/>
    }
    <Span class="work" timeline={timeline} from={@start} to={min(@end, @due)}/>
    <Span class="gap" timeline={timeline} from={max(0, @due)} to={@start}/>
    <Span class="overdue" timeline={timeline} from={max(@start, @due)} to={@end}/>
    if 0 < @due <= timeline.days {
      <span class="due" style.left="{timeline.percent(@due)}%"></span>
    }
  </div>
}

view Span(timeline: Timeline, from: Int, to: Int, ...span) {
  if from < to {
    <span
      style.left="{timeline.percent(from)}%"
      style.width="{timeline.percent(to - from)}%"
      ...
    ></span>
  }
}
