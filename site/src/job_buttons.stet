// The next thing that someone can do to a job, as a button.
import icons { Icon }
import widgets/dialog
import ../../src/bench
import ../../src/queue { QueuedJob }

pub view JobButtons(job: QueuedJob) {
  action start() {
    skip if running

    detail = "Once it's started, nothing can go ahead of it."
    if await dialog.confirm("Start {job.title}?", detail: detail, accept: "Start it") {
      await Server.bench.start(job.number)
    }
  }

  action finish() {
    skip if running

    detail = "It leaves the queue, and this can't be undone."
    if await dialog.confirm("Is {job.title} done?", detail: detail, accept: "Mark done") {
      await Server.bench.finish(job.number)
    }
  }

  if job.request_id is some(id) {
    <a class="badge warning" href="/requests/{id}" aria-label="Request for job {job.number}">
      "Asked to move"
    </a>
  }
  if job.may_move_up {
    <a class="button small" href="/jobs/{job.number}/move" aria-label="Move up job {job.number}">
      <Icon name={icons.arrow_up}/>"Move up"
    </a>
  }
  if job.may_start {
    <button class="small" aria-label="Start job {job.number}" on.click={start()}>
      <Icon name={icons.play}/>"Start"
    </button>
  }
  if job.may_finish {
    <button class="small" aria-label="Job {job.number} is done" on.click={finish()}>
      <Icon name={icons.check}/>"Done"
    </button>
  }
}
