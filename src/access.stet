// Who may see and do what. Queries and mutations ask these functions, and don't test the user
// themselves. An export that takes `Staff` is for leads alone.
import calls
import server/backend { User }
import server/private_rows { Private }
import ../share/roles { Role }
import ../share/standing { Standing }
import ./outlook { Outlook }
import ./records { Job, Remark, Request, Stage }
import ./state { State }
import ./turns

pub fn is_lead(user: User) -> Bool { user.role >= Role.lead.rank() }
pub fn is_admin(user: User) -> Bool { user.role >= Role.admin.rank() }

// ## Jobs

pub type JobAction = read | change | cancel | plan | move_up | estimate | block | start | finish

// Returns the job if `user` may do `action` to it. Otherwise the page shows why they may not.
pub fn job(db: State, user: User, number: Int, action: JobAction) -> Job {
  saved = db.jobs.get(number) else fail calls.not_found("There's no such job.")
  if job_refusal(db, user, number, action) is some(reason) { fail calls.forbidden(reason) }
  saved
}

// The screens ask this, so that they offer only what the server would allow.
pub fn may(db: State, user: User, number: Int, action: JobAction) -> Bool {
  job_refusal(db, user, number, action) is none
}

fn job_refusal(db: State, user: User, number: Int, action: JobAction) -> Str? {
  saved = db.job(number)
  if who_may(action, saved.stage, is_lead: is_lead(user), is_owner: saved.owner_id == user.id)
      is some(reason) {
    return reason
  }

  if action is :move_up and db.requests.count_by(it => it.open, number) > 0 {
    return "You've already asked to move this job up. Withdraw that request first."
  }

  when_possible(action, saved.stage)
}

// In these tables, the first row that matches wins.
table who_may(action: JobAction, stage: Stage, is_lead: Bool, is_owner: Bool) -> Str? {
  :start or :finish or :estimate or :block | _        | false | _     => "Only the shop lead can do that."
  :cancel                                  | _        | true  | _     => none
  :change or :cancel or :plan or :move_up  | _        | _     | false => "That isn't your order."
  :cancel                                  | :started | _     | _     => "That job has been started, so ask the shop lead to cancel it."
  _                                        | _        | _     | _     => none
}

table when_possible(action: JobAction, stage: Stage) -> Str? {
  :read                        | _          => none
  _                            | :done      => "That job is already done."
  _                            | :cancelled => "That job has been cancelled."
  :start or :move_up or :block | :started   => "That job has already been started."
  :finish                      | :waiting   => "That job hasn't been started yet."
  _                            | _          => none
}

// Starting a job or moving it up also depends on the dates, so ask this in place of `job`. It
// returns the job's place in the queue.
pub fn place(db: State, user: User, outlook: Outlook, number: Int, action: JobAction) -> Size {
  claim if succeeds {
    result < outlook.slots.size and outlook.slots[result].job == number
  }

  claim if succeeds and action is :move_up { db.jobs.row(number)?.owner_id == user.id }
  claim if succeeds and action is :start {
    turns.is_next(outlook.slots, outlook.stretches, result)
      and outlook.slots[result].blocked_until is none
  }

  _ = job(db, user, number, action)
  found = outlook.place_of(number) else panic("a waiting job is in the queue")
  if turn_refusal(outlook, found, action) is some(reason) { fail calls.forbidden(reason) }
  found
}

pub fn may_at(db: State, user: User, outlook: Outlook, at: Int, action: JobAction) -> Bool {
  may(db, user, outlook.slots[at].job, action) and turn_refusal(outlook, at, action) is none
}

fn turn_refusal(outlook: Outlook, at: Int, action: JobAction) -> Str? {
  when_in_turn(
    action,
    is_blocked: outlook.slots[at].blocked_until is not none,
    is_next: outlook.next_to_start() == at,
    is_first: turns.first_waiting(outlook.slots) == at,
  )
}

table when_in_turn(action: JobAction, is_blocked: Bool, is_next: Bool, is_first: Bool) -> Str? {
  :start   | true | _     | _    => "That job is blocked, so it can't be started yet."
  :start   | _    | false | _    => "That job isn't next. Jobs are started in the order that they're scheduled."
  :move_up | true | _     | _    => "That job is blocked, so it can't move up."
  :move_up | _    | _     | true => "That job is already the next to start."
  _        | _    | _     | _    => none
}

// ## Requests

pub type RequestAction = read | agree | withhold_consent | withdraw

pub fn may_see(user: User, saved: Request) -> Bool {
  is_lead(user) or saved.asker_id == user.id or saved.shown_to.has(user.id)
}

// Who may know of a request, for claims. It doesn't call `may_see`, so as to notice a slip there.
pub spec fn is_involved(db: State, user: User, id: Str) -> Bool {
  db.requests.row(id) is some(saved)
    and (user.role >= Role.lead.rank() or saved.asker_id == user.id or saved.shown_to.has(user.id))
}

// Someone who may not see a request is told that it doesn't exist.
pub fn request(db: State, user: User, id: Str, action: RequestAction) -> Request {
  claim if succeeds { db.requests.row(id) == result and may_see(user, result) }
  claim if not is_involved(db, user, id) { fails refusal and refusal == unknown_request }
  claim if is_involved(db, user, id) and action is :read { succeeds }
  claim if succeeds and action is :withhold_consent {
    (any setback in result.setbacks { setback.owner_id == user.id })
      or any consent in result.consents { consent.owner_id == user.id }
  }

  saved = db.requests.get(id) else fail unknown_request
  if not may_see(user, saved) { fail unknown_request }
  if request_refusal(action, standing(user, saved)) is some(reason) { fail calls.forbidden(reason) }
  saved
}

pub const unknown_request = calls.not_found("There's no such request, or it doesn't involve you.")

pub fn standing(user: User, saved: Request) -> Standing {
  if not saved.is_open() { return :ended }
  is_awaited = saved.awaited().has(user.id)
  if saved.asker_id == user.id {
    if saved.is_held { return :held }
    return if is_awaited { :costs_more } else { :asking }
  }

  if is_awaited { return :asked }
  if not saved.consents.any(consent => consent.owner_id == user.id) { return :unaffected }
  if saved.setbacks_for(user.id).is_empty() { :agreed_but_unhurt } else { :agreed }
}

pub table request_refusal(action: RequestAction, standing: Standing) -> Str? {
  :read     | _                               => none
  _         | :ended                          => "This request has already ended."
  :withdraw | :asking or :held or :costs_more => none
  :withdraw | _                               => "That isn't your request."
  :agree    | :held or :costs_more or :asked  => none
  :agree    | :asking                         => "You can't answer your own request while it's waiting for a colleague."
  :agree    | :agreed or :agreed_but_unhurt   => "You've already agreed."
  _         | :asking or :held or :costs_more => "You can't answer your own request."
  _         | :unaffected                     => "This move wouldn't make any part of yours late, so it doesn't need your answer."
  _         | _                               => none
}

// The ids of the open requests that `user` may see, oldest first.
pub fn open_requests(db: State, user: User) -> List<Text> {
  claim every id: Text {
    result.has(id) == (db.requests.row(id)?.status == :open and is_involved(db, user, id))
  }

  db.open_requests().filter(id => may_see(user, db.request(id)))
}

pub fn open_request_for(db: State, user: User, number: Int) -> Text? {
  claim if result is some(id) { is_involved(db, user, id) }

  (id, saved) = try db.requests.find(it => it.open, number)
  if may_see(user, saved) { id } else { none }
}

// The ids of the latest requests that `user` may see and that have ended, newest first.
pub fn ended_requests(db: State, user: User, limit: Int) -> List<Text> {
  claim every id in result { is_involved(db, user, id) }

  enough = limit + db.open_requests().size
  var ids = if is_lead(user) {
    db.requests.all().reversed().limit(enough).keys()
  } else {
    db.requests.all_with_key(it => it.person, user.id).reversed().limit(enough).keys()
  }

  ids.retain(id => not db.request(id).is_open())
  ids.truncate(limit)
  ids
}

// Why the asker wanted to move up. One that `user` may not see looks just like none at all.
pub fn reason_for(db: State, user: User, id: Str) -> Text? {
  claim if result is not none { is_involved(db, user, id) }

  stored = db.remarks.get((id, 0)) else panic("a request begins with its asker's remark")
  if stored.owner != id { panic("a remark belongs to its request") }
  words = (try remark(db, user, stored)).words
  if words.is_blank() { none } else { words }
}

// This is the only way to look inside a remark, as a claim in main.stet shows.
pub fn remark(db: State, user: User, stored: Private<Remark>) -> read Remark? {
  from stored

  claim if result is not none { is_involved(db, user, stored.owner) }

  if not may_see(user, try db.requests.get(stored.owner)) { return none }
  stored.read(private_rows.read_as(stored.owner))
}
