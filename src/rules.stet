// What the rules in state.stet mean. Each function compares the State before a change with the
// State after it.
import time
import server/saved_state { Tx }
import ../share/roles { Role }
import ./records { Stage }
import ./shop_time
import ./state { State }

pub fn is_by_lead(tx: Tx) -> Bool { tx.role >= Role.lead.rank() }

pub fn names_are_own(before: State, after: State, tx: Tx) -> Bool {
  is_by_lead(tx) or after.names.all_changes(before.names, (id, _, _) => id == tx.user_id)
}

pub fn lead_keeps_parts(before: State, after: State, tx: Tx) -> Bool {
  after.parts.all_changes(before.parts, (_, _, part) => is_by_lead(tx) and part is not none)
}

pub fn lead_keeps_calendar(before: State, after: State, tx: Tx) -> Bool {
  is_by_lead(tx) or (after.calendar == before.calendar and after.progress == before.progress)
}

// ## Jobs

pub fn jobs_begin_as_own(before: State, after: State, tx: Tx) -> Bool {
  after.jobs.all_changes(before.jobs, (_, old_job, new_job) => {
    if old_job is not none { return true }
    job = new_job else return false
    job.owner_id == tx.user_id
      and job.stage == :waiting
      and job.fixed_hours is none
      and job.block is none
  })
}

// A job that could grow after it had moved up would delay people who were never asked.
pub fn orders_are_fixed(before: State, after: State) -> Bool {
  after.jobs.all_changes(before.jobs, (_, old_job, new_job) => {
    was = old_job else return true
    job = new_job else return false
    job.owner_id == was.owner_id and job.part_id == was.part_id and job.quantity == was.quantity
  })
}

pub fn queue_lists_open_jobs(before: State, after: State) -> Bool {
  Set.of(after.queue).size == after.queue.size
    and after.queue.all(number => after.jobs.get(number) is some(job) and job.stage.is_in_queue())
    and before.queue.all(number => after.queue.has(number) == is_open(after, number))
    and after.jobs.all_changes(
      before.jobs,
      (number, _, _) => after.queue.has(number) == is_open(after, number),
    )
}

pub fn started_jobs_lead(db: State) -> Bool {
  are_started = db.queue.map(number => db.jobs.get(number)?.stage == :started)
  first_waiting = are_started.find(false) else return true
  not are_started[first_waiting..].has(true)
}

fn is_open(db: State, number: Int) -> Bool {
  db.jobs.get(number) is some(job) and job.stage.is_in_queue()
}

pub fn jobs_go_forward(before: State, after: State, tx: Tx) -> Bool {
  after.jobs.all_changes(before.jobs, (_, old_job, new_job) => {
    was = old_job else return true
    job = new_job else return false
    may_go(was.stage, job.stage, is_lead: is_by_lead(tx), is_owner: was.owner_id == tx.user_id)
  })
}

// A job that has ended has no row here, so it can't be changed at all.
table may_go(from: Stage, to: Stage, is_lead: Bool, is_owner: Bool) -> Bool {
  :waiting | :waiting               | _    | _    => true
  :waiting | :started or :cancelled | true | _    => true
  :waiting | :cancelled             | _    | true => true
  :started | :started               | _    | _    => true
  :started | :done or :cancelled    | true | _    => true
  _        | _                      | _    | _    => false
}

pub fn jobs_are_edited_by_right(before: State, after: State, tx: Tx) -> Bool {
  after.jobs.all_changes(before.jobs, (_, old_job, new_job) => {
    was = old_job else return true
    job = new_job else return false
    has_same_terms = job.need_by == was.need_by and job.note == was.note
    has_same_figures = job.fixed_hours == was.fixed_hours and job.block == was.block
    (has_same_terms or was.owner_id == tx.user_id) and (has_same_figures or is_by_lead(tx))
  })
}

pub fn starts_wait_for_blocks(before: State, after: State, tx: Tx) -> Bool {
  after.jobs.all_changes(before.jobs, (_, old_job, new_job) => {
    was = old_job else return true
    job = new_job else return false
    if job.stage != :started { return true }
    if was.stage == :started { return job.block == was.block }
    until = was.block?.until else return job.block is none
    job.block is none and time.days_between(until, shop_time.today(before.calendar, tx.now)) >= 0
  })
}

pub fn history_is_fixed(before: State, after: State) -> Bool {
  after.history.all_old_rows(before.history, _ => false)
}
