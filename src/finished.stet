// The jobs that have left the queue.
import fields
import text_search
import time { Date }
import extra/data_table { Query, ServerPage }
import server/backend { User }
import ../share/lateness { days_late }
import ./account
import ./records { Stage }
import ./shop_time
import ./state { State }

pub data FinishedJob {
  number: Int,
  title: Text,
  owner: Text,
  stage: Stage,
  need_by: Date,
  ended_on: Date,
  days_late: Int,
}

pub FinishedJob is fields.Fields

// The latest to end comes first.
export query list(_: User, db: State, query: Query) -> ServerPage<FinishedJob> {
  words = query.search_words()
  var found = List<(Moment, Int)>()
  for row in db.jobs.all() {
    (number, job) = (row.key(), row.value())
    ended_at = job.ended_at else continue
    searched = "{db.title_of(number)} {account.name_of(db, job.owner_id)}"
    if words.all(word => text_search.contains(searched, word)) { found.push((ended_at, number)) }
  }

  page = query.page_of(found.sorted().reversed())
  rows = page.rows.map(((ended_at, number)) => finished_job(db, number, ended_at))
  ServerPage { rows, total: page.total, query: page.query }
}

fn finished_job(db: State, number: Int, ended_at: Moment) -> FinishedJob {
  (job, ended_on) = (db.job(number), shop_time.today(db.calendar, ended_at))
  FinishedJob {
    number,
    title: db.title_of(number),
    owner: account.name_of(db, job.owner_id),
    stage: job.stage,
    need_by: job.need_by,
    ended_on,
    days_late: days_late(ended_on, job.need_by),
  }
}
