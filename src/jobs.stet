// One job, as everyone sees it, apart from the private reasons in its history.
import server/backend { Now, User }
import ../share/hours { Hours }
import ./access
import ./account
import ./orders { Terms }
import ./outlook { Outlook }
import ./queue { QueuedJob }
import ./records { Block, Happening, Stage }
import ./shop_time
import ./state { State }

pub data Line {
  key position: Int,
  at: Moment,
  by: Text,
  what: Happening,
  other_title: Text,  // of the job that put this one back, if that's what happened
  reason: Text?,      // for that job's move, if the user may see its request
}

pub data JobDetails {
  number: Int,
  title: Text,
  owner: Text,
  is_mine: Bool,
  stage: Stage,
  hours: Hours,
  terms: Terms,
  block: Block?,        // only while it's in force
  queued: QueuedJob?,   // none once it's done or cancelled
  history: List<Line>,  // newest first
  may_change: Bool,
  may_estimate: Bool,
  may_block: Bool,
  may_cancel: Bool,
}

export query show(user: User, db: State, now: Now, number: Int) -> JobDetails {
  job = access.job(db, user, number, :read)
  JobDetails {
    number,
    title: db.title_of(number),
    owner: account.name_of(db, job.owner_id),
    is_mine: job.owner_id == user.id,
    stage: job.stage,
    hours: db.hours_for(job),
    terms: Terms(job),
    block: job.block_on(shop_time.today(db.calendar, now)),
    queued: db.queue.find(number).map(place => queue.queued_job(db, user, Outlook(db, now), place)),
    history: history_of(db, user, number),
    may_change: access.may(db, user, number, :change),
    may_estimate: access.may(db, user, number, :estimate),
    may_block: access.may(db, user, number, :block),
    may_cancel: access.may(db, user, number, :cancel),
  }
}

fn history_of(db: State, user: User, number: Int) -> List<Line> {
  db.history.all().under(number).reversed().map(row => {
    event = row.value()
    Line {
      position: row.key().1,
      at: event.at,
      by: account.name_of(db, event.by_id),
      what: event.what,
      other_title: if event.what is :put_back(other, _, _) { db.title_of(other) } else { "" },
      reason: if event.request_id is some(id) { access.reason_for(db, user, id) } else { none },
    }
  })
}
