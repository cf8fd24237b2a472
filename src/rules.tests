// These tests break each rule on purpose. The mutations never do, so nothing else would notice if a
// rule were weakened or removed.
import server/saved_state
import ./main { march }
import ./records { Block, Job, Part }

pub const now = march(1).start_of_day()
const bracket = Part { name: "Bracket", hours: 8 }

pub fn job_for(owner_id: Str, need_by: Int = 9) -> Job {
  Job { owner_id, part_id: "bracket", quantity: 1, need_by: march(need_by), note: "" }
}

pub fn add_job(edit db: State, job: Job) {
  db.jobs.put(db.jobs.size() + 1, job)
  db.queue.push(db.jobs.size())
}

pub fn edit_job(edit db: State, number: Int, change: fn(edit Job)) {
  _ = db.jobs.update(number, job => change(edit job))
}

// Ann has job 1, which is started, and Bo and Cy have the next two.
pub fn sample_state() -> State {
  var sample = State {}
  sample.progress.day = march(1)
  sample.parts.insert("bracket", bracket)
  add_job(edit sample, Job { ..job_for("ann"), stage: :started })
  add_job(edit sample, job_for("bo"))
  add_job(edit sample, job_for("cy"))
  sample.record(saved_state.fake_tx("ann", now), 1, :ordered)
  sample
}

// Returns the name of the rule that stops this edit, or "" if none does. Lee is the shop lead.
fn refusal(user_id: Str, make_edit: fn(edit State)) -> Text {
  refusal_from(sample_state(), user_id, make_edit)
}

pub fn refusal_from(before: State, user_id: Str, make_edit: fn(edit State)) -> Text {
  role = if user_id == "lee" { Role.lead } else { Role.designer }
  var after = copy before, tx = saved_state.fake_tx(user_id, now, role.rank())
  make_edit(edit after)
  saved_state.run_rules(before, after, edit tx)
  broken = tx.broken_rule else return ""
  "{broken.text()}"
}

test "only a lead can set someone else's name" {
  expect refusal(each("ann", "lee"), db => db.names.put("ann", "Ann")) == ""
  expect refusal("bo", db => db.names.put("ann", "Ann")).contains("someone else's name")
}

test "only a lead changes a part, and none is removed" {
  quicker = Part { ..bracket, hours: 1 }
  expect refusal("lee", db => db.parts.put("bracket", quicker)) == ""
  expect refusal("ann", db => db.parts.put(each("bracket", "new"), quicker)).contains("a part")
  expect refusal("lee", db => db.parts.remove("bracket")).contains("a part")
}

test "only a lead changes the shop's hours" {
  expect refusal("lee", db => { db.calendar.week.daily_hours = 9 }) == ""
  expect refusal("ann", db => { db.calendar.week.daily_hours = 9 }).contains("the shop's hours")
}

test "nobody orders in someone else's name" {
  expect refusal("bo", db => add_job(edit db, job_for("bo"))) == ""
  expect refusal(each("bo", "lee"), db => add_job(edit db, job_for("ann")))
    .contains("nobody orders")
}

test "a job keeps its owner, part and quantity" {
  expect refusal("ann", db => edit_job(edit db, 1, job => { job.quantity = 2 }))
    .contains("keeps its")
  expect refusal("lee", db => edit_job(edit db, 1, job => { job.owner_id = "lee" }))
    .contains("keeps its")
}

test "the queue has each open job once" {
  expect refusal("lee", db => db.queue.push(3)).contains("each open job once")
  expect refusal("lee", db => db.queue.truncate(2)).contains("each open job once")
  expect refusal("bo", db => db.jobs.put(9, job_for("bo"))).contains("each open job once")
}

test "only a lead starts or finishes a job, and it never goes back" {
  expect refusal("lee", db => edit_job(edit db, 2, job => { job.stage = :started })) == ""
  expect refusal("lee", db => db.end_job(1, :done, now)) == ""
  expect refusal("bo", db => edit_job(edit db, 2, job => { job.stage = :started }))
    .contains("starts or finishes")
  expect refusal("ann", db => db.end_job(1, :done, now)).contains("starts or finishes")
  expect refusal("lee", db => db.end_job(3, :done, now)).contains("starts or finishes")
  expect refusal("lee", db => edit_job(edit db, 1, job => { job.stage = :waiting }))
    .contains("never goes back")
}

test "nothing jumps ahead of a started job" {
  expect refusal("lee", db => db.queue.swap(0, 1)).contains("nothing jumps")
  expect refusal("lee", db => edit_job(edit db, 3, job => { job.stage = :started }))
    .contains("nothing jumps")
}

// A release tests this on the rows that it starts with, where the rule above isn't run.
test "the started jobs lead the queue" {
  var db = sample_state()
  expect started_jobs_lead(db) and started_jobs_lead(State {})
  edit_job(edit db, 3, job => { job.stage = :started })
  expect not started_jobs_lead(db)
}

test "a job is cancelled only by a lead, or by its owner while it waits" {
  expect refusal(each("bo", "lee"), db => db.end_job(2, :cancelled, now)) == ""
  expect refusal("cy", db => db.end_job(2, :cancelled, now)).contains("starts or finishes")
  expect refusal("ann", db => db.end_job(1, :cancelled, now)).contains("starts or finishes")
}

test "only its owner changes an order, and only a lead its hours" {
  expect refusal("bo", db => edit_job(edit db, 2, job => { job.need_by = march(20) })) == ""
  expect refusal(each("cy", "lee"), db => edit_job(edit db, 2, job => { job.need_by = march(20) }))
    .contains("only its owner")
  expect refusal("lee", db => edit_job(edit db, 2, job => { job.fixed_hours = 1 })) == ""
  expect refusal("bo", db => edit_job(edit db, 2, job => { job.fixed_hours = 1 }))
    .contains("its hours")
}

pub const no_resin = Block { until: march(2), reason: "No resin" }

test "only a lead blocks a job" {
  expect refusal("lee", db => edit_job(edit db, 2, job => { job.block = no_resin })) == ""
  expect refusal("bo", db => edit_job(edit db, 2, job => { job.block = no_resin }))
    .contains("its block")
  expect refusal("bo", db => add_job(edit db, Job { ..job_for("bo"), block: no_resin }))
    .contains("nobody orders")
}

test "no job is started before its earliest day, or has one afterward" {
  var before = sample_state()
  edit_job(edit before, 2, job => { job.block = no_resin })
  expect refusal_from(before, "lee", db => db.start_job(1)).contains("before its earliest day")
  edit_job(edit before, 2, job => { job.block = Block { ..no_resin, until: march(1) } })
  expect refusal_from(before, "lee", db => db.start_job(1)) == ""
  expect refusal("lee", db => edit_job(edit db, 1, job => { job.block = no_resin }))
    .contains("has one afterward")
}

test "only the next job is started, and that changes no date" {
  expect refusal("lee", db => db.start_job(2)).contains("only the next job")
  expect refusal("lee", db => {
    edit_job(edit db, 2, job => { job.fixed_hours = 9 })
    db.start_job(1)
  }).contains("changes no date")

  // The two would finish on the same day in either order.
  var before = sample_state()
  for number in [2, 3] {
    edit_job(edit before, number, job => { job.fixed_hours = 1 })
  }

  expect refusal_from(before, "lee", db => db.start_job(2)).contains("only the next job")
  edit_job(edit before, 2, job => { job.block = Block { ..no_resin, until: march(3) } })
  expect refusal_from(before, "lee", db => db.start_job(2)) == ""
}

test "history isn't rewritten" {
  expect refusal("lee", db => db.history.remove((1, 0))).contains("history")
}
