// The first screen: every open job, in the queue's order.
import icons { Icon }
import extra/data_table
import ../../share/hours { hours_text }
import ../../src/account
import ../../src/capacity { ShopHours }
import ../../src/queue { QueuedJob }
import ../../src/requests { Summary }
import ./dates { Lateness, day_text }
import ./first_steps { FirstSteps }
import ./job_buttons { JobButtons }
import ./layout { Shell }
import ./order_form { OrderDialog }
import ./request_screen { held_news }
import ./timeline { Bar, Ruler, Timeline }

view QueueScreen() at "/" in Shell {
  live me = await Server.account.me()
  live jobs = await Server.queue.list()
  live shop = await Server.capacity.show()
  live open_requests = await Server.requests.open()
  var is_ordering = false

  <title>"Queue"</title>
  <main class="flow">
    <header>
      <hgroup><h1>"Queue"</h1><p>"Today is {day_text(@shop.today)}."</p></hgroup>
      <div class="row">
        <a class="button ghost" href="/finished">"Finished jobs"</a>
        <button class="primary" on.click={@is_ordering = true}>
          <Icon name={icons.plus}/>"Order a part"
        </button>
      </div>
    </header>
    for request in @open_requests if request.standing.needs_answer() { <Asking request={request}/> }
    if @jobs.first_where(job => job.is_next) is some(next) and next.blocked_until is some(day) {
      <p class="alert waiting-for">
        <span>
          "Nothing can be started. The shop is waiting for "
          <a href="/jobs/{next.number}">"job {next.number} ({next.title})"</a>
          " until {day_text(day)}."
        </span>
      </p>
    }
    if @jobs.max_by(job => job.finish) is some(last) {
      <Totals jobs={@jobs} last={last}/>
      <QueueTable jobs={@jobs} shop={@shop}/>
    } else {
      if @me.is_lead { <FirstSteps shop_calendar={@shop.calendar}/> }
      <p class="empty">"The queue is empty, so the next order goes straight to the front."</p>
    }
  </main>
  if @is_ordering {
    <OrderDialog today={@shop.today} on.close={@is_ordering = false}/>
  }
}

view Asking(request: Summary) {
  <div class="alert warning asking">
    <span>
      match request.standing {
        :held => "{held_news} Do you still want to move up your {request.title}?"
        :costs_more => "Moving up your {request.title} would now cost your other parts more."
        else => "{request.asker} asks to go ahead with {request.title}."
      }
    </span>
    <a class="button small" href="/requests/{request.id}">
      if request.standing is :held { "See the new dates" } else { "See what it costs you" }
    </a>
  </div>
}

view Totals(jobs: List<QueuedJob>, last: QueuedJob) {
  live late = jobs.filter(job => job.days_late > 0)

  <dl class="stats">
    <div><dt>"Jobs"</dt><dd>"{jobs.size}"</dd></div>
    <div><dt>"Work left"</dt><dd>{hours_text(jobs.sum(job => job.hours_left))}</dd></div>
    <div><dt>"Booked through"</dt><dd>{day_text(last.finish)}</dd></div>
    <div>
      <dt>"Running late"</dt>
      <dd>"{@late.size}"</dd>
      if @late.any(job => job.is_mine) {
        <dd class="danger">"{@late.count(job => job.is_mine)} of yours"</dd>
      }
    </div>
  </dl>
}

const columns = [
  data_table.column("title", "Job", sortable: false, cell_class: "wrap", also_shows: ["owner"]),
  data_table.column("need_by", "Needed", sortable: false, width: 116),
  data_table.column("finish", "Finishes", sortable: false, width: 124),
  data_table.column("timeline", "Timeline", cell_class: "wide-only", has_data: false),
  data_table.actions_column("Actions", width: 130),
]

view QueueTable(jobs: List<QueuedJob>, shop: ShopHours) {
  var is_only_mine = false
  live shown = jobs.filter(job => job.is_mine or not @is_only_mine)
  live table = data_table.table(@shown, job => "{job.number}", columns, is_paged: false)
  live timeline = Timeline(shop, jobs)

  <div class="row">
    <data_table.Search table={@table} label="Search parts and people"/>
    <label><input type="checkbox" role="switch" checked={edit @is_only_mine}/> "Only mine"</label>
    <p class="legend end">
      <span class="work">"Scheduled work"</span>
      <span class="overdue">"Past its date"</span>
      <span class="due">"Needed"</span>
    </p>
  </div>
  <data_table.Table
    table={@table}
    label="Queue"
    class="queue"
    empty="You have nothing in the queue."
  >
    view header(index, column) {
      if column.field == "timeline" {
        <th scope="col" aria-label="Timeline">
          <Ruler timeline={@timeline}/>
        </th>
      } else {
        <data_table.Header table={@table} index={index} column={column}/>
      }
    }
    view cell(job, field) {
      match field {
        "title" => <JobCell job={job}/>
        "need_by" => <span class="need-by">{day_text(job.need_by)}</span>
        "finish" => <FinishCell job={job}/>
        "timeline" => <Bar timeline={@timeline} job={job}/>
        else => <span class="row-buttons"><JobButtons job={job}/></span>
      }
    }
  </data_table.Table>
}

view JobCell(job: QueuedJob) {
  <div class="job" class.mine={job.is_mine}>
    <span class="place" class.started={job.is_started}>"{job.place}"</span>
    <div>
      <a class="job-title" href="/jobs/{job.number}">{job.title}</a>
      <small>
        "Job {job.number} · {if job.is_mine { "You" } else { job.owner }} · {work_text(job)}"
      </small>
      if job.blocked_until is some(day) {
        <span class="badge warning blocked">"Blocked until " <span>{day_text(day)}</span></span>
      }
    </div>
  </div>
}

fn work_text(job: QueuedJob) -> Text {
  if not job.is_started { return hours_text(job.hours_left) }
  if job.hours_left == 0 { return "started, past its estimate" }
  "started, {hours_text(job.hours_left)} left"
}

view FinishCell(job: QueuedJob) {
  <div class="two-lines">
    <span class="finish">{day_text(job.finish)}</span>
    <Lateness days={job.days_late}/>
  </div>
}
