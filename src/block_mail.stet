// Tells people what a block, a change to it or its lift has done to their parts.
import time { Date }
import zone
import server/backend { Tx }
import ../share/setback { Setback }
import ./forecast { Slot }
import ./notices
import ./outlook { Outlook }
import ./records { owners_of }
import ./state { State }

// `before` is the outlook just before the block on job `number` changed. Nobody gets two mails.
pub fn send(db: State, edit tx: Tx, number: Int, before: Outlook) {
  (job, after) = (db.job(number), Outlook(db, tx.now))
  delays = setbacks(before, after).filter(setback => setback.job != number)
  finish = after.finish(after.place_of(number) else panic("a waiting job is in the queue"))

  (state, why) = match job.block {
    some(block) => ("blocked until {day_text(block.until)}", ": “{block.reason}”")
    none => ("no longer blocked", "")
  }

  subject = "Your {db.title_of(number)} is {state}"
  news = "{subject}{why}. It now finishes on {day_text(finish)}{new_days(db, delays, job.owner_id)}"
  notices.tell(edit tx, job.owner_id, news, :job(number), subject: subject)

  for person_id in owners_of(delays).filter(id => id != job.owner_id) {
    cause = "Job {number} is {state}, which sets you back"
    notices.tell(
      edit tx,
      person_id,
      cause + new_days(db, delays, person_id),
      :job(number),
      subject: cause,
    )
  }
}

// The jobs that have become late, or later than they already were. The queue's order is the same.
fn setbacks(before: Outlook, after: Outlook) -> List<Setback> {
  effects = List.filled_by(after.slots.size, place => {
    Slot { job, owner_id, need_by, .. } = after.slots[place]
    Setback { job, owner_id, need_by, was: before.finish(place), becomes: after.finish(place) }
  })

  effects.filter(effect => effect.is_harmful())
}

// A further sentence for each of this person's parts.
fn new_days(db: State, delays: [Setback], person_id: Str) -> Text {
  delays
    .filter(it => it.owner_id == person_id)
    .map(it => ". Your {db.title_of(it.job)} (job {it.job}) now finishes on {day_text(it.becomes)}")
    .join("")
}

fn day_text(day: Date) -> Text { zone.format("%a %-d %b %Y", day.start_of_day()) }
