// Who may see and do what. Queries and mutations ask these functions, and don't test the user
// themselves. An export that takes `Staff` is for leads alone.
import calls
import server/backend { User }
import ../share/roles { Role }
import ./records { Job, Stage }
import ./state { State }

pub fn is_lead(user: User) -> Bool { user.role >= Role.lead.rank() }
pub fn is_admin(user: User) -> Bool { user.role >= Role.admin.rank() }

// ## Jobs

pub type JobAction = read | change | cancel | plan | move_up | estimate | start | finish

// Returns the job if `user` may do `action` to it. Otherwise the page shows why they may not.
pub fn job(db: State, user: User, number: Int, action: JobAction) -> Job {
  saved = db.jobs.get(number) else fail calls.not_found("There's no such job.")
  if job_refusal(db, user, number, action) is some(reason) { fail calls.forbidden(reason) }
  saved
}

// The screens ask this, so that they offer only what the server would allow.
pub fn may(db: State, user: User, number: Int, action: JobAction) -> Bool {
  job_refusal(db, user, number, action) is none
}

fn job_refusal(db: State, user: User, number: Int, action: JobAction) -> Str? {
  saved = db.job(number)
  if who_may(action, saved.stage, is_lead: is_lead(user), is_owner: saved.owner_id == user.id)
      is some(reason) {
    return reason
  }

  if action is :move_up and db.requests.count_by(it => it.open, number) > 0 {
    return "You've already asked to move this job up. Withdraw that request first."
  }

  when_possible(action, saved.stage, is_next: db.next_to_start() == number)
}

// In these tables, the first row that matches wins.
table who_may(action: JobAction, stage: Stage, is_lead: Bool, is_owner: Bool) -> Str? {
  :start or :finish or :estimate          | _        | false | _     => "Only the shop lead can do that."
  :cancel                                 | _        | true  | _     => none
  :change or :cancel or :plan or :move_up | _        | _     | false => "That isn't your order."
  :cancel                                 | :started | _     | _     => "That job has been started, so ask the shop lead to cancel it."
  _                                       | _        | _     | _     => none
}

table when_possible(action: JobAction, stage: Stage, is_next: Bool) -> Str? {
  :read              | _          | _     => none
  _                  | :done      | _     => "That job is already done."
  _                  | :cancelled | _     => "That job has been cancelled."
  :start or :move_up | :started   | _     => "That job has already been started."
  :start             | :waiting   | false => "That job isn't next. Jobs are started in the queue's order."
  :move_up           | :waiting   | true  => "That job is already the next to start."
  :finish            | :waiting   | _     => "That job hasn't been started yet."
  _                  | _          | _     => none
}
