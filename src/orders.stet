// What designers do with their own orders.
import calls { Edit, Seen }
import time { Date }
import server/backend { Now, Tx, User }
import ../share/hours { Hours }
import ./access
import ./forecast { Slot }
import ./notices
import ./outlook { Outlook }
import ./parts
import ./queue_limits
import ./records { Job, Note, Quantity, Stage }
import ./shop_time
import ./state { State }

pub data Order { part_id: Text, quantity: Quantity = 1, need_by: Date, note: Note = "" }

pub data Quote { hours: Hours, finish: Date }

// When a new order would be ready, from the back of the queue.
export query quote(user: User, db: State, now: Now, part_id: Text, quantity: Quantity) -> Quote? {
  hours = (try db.parts.get(part_id)).hours * quantity
  if not queue_limits.has_room(db, extra: hours) { return none }
  Outlook { slots, runway, .. } = Outlook(db, now, extra: hours)
  new = Slot { job: next_number(db), owner_id: user.id, hours_left: hours, need_by: runway.today }
  Quote { hours, finish: runway.finish(slots + [new], slots.size) }
}

fn next_number(db: State) -> Int { db.jobs.size() + 1 }

// Adds a job at the back of the queue, and returns its number.
export mutation place(user: User, edit db: State, edit tx: Tx, order: Order) -> Int {
  Order { part_id, quantity, need_by, note } = order
  part = parts.find(db, part_id)
  if part.is_retired {
    fail calls.invalid("The shop no longer makes that part.", field: "part_id")
  }

  shop_time.check_upcoming(need_by, shop_time.today(db.calendar, tx.now), "need_by")
  if db.queue.size >= queue_limits.max_jobs {
    fail calls.invalid("The queue is full. Please talk to the shop lead.")
  }

  queue_limits.check_room(db, extra: part.hours * quantity)

  number = next_number(db)
  db.jobs.insert(number, Job { owner_id: user.id, part_id, quantity, need_by, note })
  db.queue.push(number)
  db.record(tx, number, :ordered)
  number
}

// What its owner may change once a job is ordered. For another part or quantity, they order again.
pub data Terms { need_by: Date, note: Note }

pub fn Terms.new(job: Job) -> Terms { Terms { need_by: job.need_by, note: job.note } }

export mutation change(
  user: User,
  edit db: State,
  edit tx: Tx,
  number: Int,
  change: Edit<Terms>,
) -> Terms {
  job = access.job(db, user, number, :change)
  terms = change.over(Terms(job))
  if terms.need_by != job.need_by {
    shop_time.check_upcoming(terms.need_by, shop_time.today(db.calendar, tx.now), "need_by")
    db.record(tx, number, :new_date(was: job.need_by, now: terms.need_by))
  }

  db.jobs.put(number, Job { ..job, need_by: terms.need_by, note: terms.note })
  terms
}

export mutation cancel(
  user: User,
  edit db: State,
  edit tx: Tx,
  number: Int,
  seen: Seen<Stage>,
  reason: Note,
) {
  job = access.job(db, user, number, :cancel)
  seen.check_unchanged(job.stage)
  if job.owner_id != user.id and reason.is_blank() {
    fail calls.invalid("Tell the designer why.", field: "reason")
  }

  if job.stage == :started { outlook.save_progress(edit db, tx.now) }
  db.end_job(number, :cancelled, tx.now)
  db.record(tx, number, :cancelled(reason))
  notices.tell(
    edit tx,
    job.owner_id,
    "The shop has cancelled your {db.title_of(number)}",
    :job(number),
  )
}
