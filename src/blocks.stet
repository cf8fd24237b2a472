// Blocking a job that can't be made yet, so that the shop works around it.
import calls { Edit, Seen }
import time { Date }
import server/backend { Tx, User }
import ./access
import ./block_mail
import ./outlook { Outlook }
import ./records { Block, Job, Note }
import ./shop_time
import ./state { State }

// What the lead's form holds, which is blank for a job that isn't blocked.
pub data BlockFields { until: Date?, reason: Note }

pub fn BlockFields.new(block: Block?) -> BlockFields {
  BlockFields { until: block?.until, reason: block?.reason else "" }
}

// Blocks a job, or changes its block.
export mutation set(
  user: User,
  edit db: State,
  edit tx: Tx,
  number: Int,
  change: Edit<BlockFields>,
) -> BlockFields {
  job = access.job(db, user, number, :block)
  today = shop_time.today(db.calendar, tx.now)
  was = job.block_on(today)
  fields = change.over(BlockFields(was))
  block = checked(fields, today)
  if block == was { return fields }

  before = Outlook(db, tx.now)
  db.jobs.put(number, Job { ..job, block })
  db.record(tx, number, if was is none { :blocked(block) } else { :block_changed(block) })
  block_mail.send(db, edit tx, number, before)
  fields
}

export mutation lift(user: User, edit db: State, edit tx: Tx, number: Int, seen: Seen<Block?>) {
  job = access.job(db, user, number, :block)
  was = job.block_on(shop_time.today(db.calendar, tx.now))
  if was is none { fail calls.invalid("That job isn't blocked.") }
  seen.check_unchanged(was)

  before = Outlook(db, tx.now)
  db.jobs.put(number, Job { ..job, block: none })
  db.record(tx, number, :block_lifted)
  block_mail.send(db, edit tx, number, before)
}

fn checked(fields: BlockFields, today: Date) -> Block {
  until = fields.until else fail calls.invalid("Choose its earliest day.", field: "until")
  if until <= today {
    fail calls.invalid("Choose a day after today.", field: "until")
  }

  shop_time.check_upcoming(until, today, "until")
  if fields.reason.is_blank() {
    fail calls.invalid("Say what the job is waiting for.", field: "reason")
  }

  Block { until, reason: fields.reason }
}
