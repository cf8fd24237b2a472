// One job: where it stands, and what has happened to it.
import widgets/relative_time { RelativeTime }
import ../../share/hours { hours_text }
import ../../src/jobs { JobDetails, Line }
import ../../src/records { Stage }
import ./dates { Lateness, day_text }
import ./job_buttons { JobButtons }
import ./job_forms { BlockForm, CancelButton, EstimateForm, TermsForm }
import ./layout { Shell }

view JobScreen(number: Int) at "/jobs/{number}" in Shell {
  live job = await Server.jobs.show(number)

  <title>{@job.title}</title>
  <main class="flow">
    <header>
      <hgroup>
        <h1>{@job.title}</h1>
        <p>"Job {number}, for {@job.owner} " <StageBadge stage={@job.stage}/></p>
      </hgroup>
      <div class="row">
        if @job.queued is some(queued) { <JobButtons job={queued}/> }
        if @job.may_cancel { <CancelButton job={@job}/> }
      </div>
    </header>
    if @job.block is some(block) {
      <p class="alert warning written block">
        "Blocked until {day_text(block.until)}: “{block.reason}”"
      </p>
    }
    <Facts job={@job}/>
    <div class="with-aside">
      <div class="stack">
        if not @job.terms.note.is_blank() {
          <h2>"Note for the shop"</h2>
          <p class="written">{@job.terms.note}</p>
        }
        <h2>"History"</h2>
        <ul class="list history">
          for line in @job.history { <HistoryLine line={line}/> }
        </ul>
      </div>
      if @job.may_change or @job.may_estimate {
        <aside class="stack">
          if @job.may_estimate and @job.queued is some(queued) { <EstimateForm job={queued}/> }
          if @job.may_block { <BlockForm number={number} block={@job.block}/> }
          if @job.may_change { <TermsForm number={number} terms={@job.terms}/> }
        </aside>
      }
    </div>
  </main>
}

view StageBadge(stage: Stage) {
  match stage {
    :waiting => <span class="badge">"Waiting"</span>
    :started => <span class="badge primary">"Started"</span>
    :done => <span class="badge success">"Done"</span>
    :cancelled => <span class="badge warning">"Cancelled"</span>
  }
}

view Facts(job: JobDetails) {
  <dl class="stats">
    <div><dt>"Needed"</dt><dd>{day_text(job.terms.need_by)}</dd></div>
    if job.queued is some(queued) {
      <div>
        <dt>"Finishes"</dt>
        <dd>{day_text(queued.finish)}</dd>
        <dd><Lateness days={queued.days_late}/></dd>
      </div>
      <div><dt>"Place in the queue"</dt><dd>"{queued.place}"</dd></div>
    }
    <div>
      <dt>"Work"</dt>
      <dd>{hours_text(job.hours)}</dd>
      if job.queued is some(queued) and queued.is_started {
        <dd>"{hours_text(queued.hours_left)} left"</dd>
      }
    </div>
  </dl>
}

view HistoryLine(line: Line) {
  <li>
    // Anyone can take any name, even one that would turn the text after it around.
    <div class="written"><bdi>{line.by}</bdi> " " <Deed line={line}/></div>
    <RelativeTime at={line.at} is_past={true} class="muted"/>
  </li>
}

view Deed(line: Line) {
  match line.what {
    :ordered => "ordered it."
    :new_date(was, now) => "changed the day it's needed from {day_text(was)} to {day_text(now)}."
    :new_estimate(hours) => "put the work at {hours_text(hours)} in all."
    :moved_up(from, to) => "moved it up from place {from} to place {to}."
    :put_back(other, was, now) => {
      "went ahead with "
      <a href="/jobs/{other}">"job {other} ({line.other_title})"</a>
      ", putting this one back from {day_text(was)} to {day_text(now)}"
      if line.reason is some(reason) { ": “{reason}”" } else { "." }
    }
    :blocked(block) => "blocked it until {day_text(block.until)}: “{block.reason}”"
    :block_changed(block) => {
      "changed its block, which is now until {day_text(block.until)}: “{block.reason}”"
    }
    :block_lifted => "lifted its block."
    :started => "started it."
    :done => "marked it done."
    :cancelled(reason) if reason.is_blank() => "cancelled it."
    :cancelled(reason) => "cancelled it: “{reason}”"
  }
}
