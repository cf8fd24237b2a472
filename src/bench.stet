// What the lead does as jobs are made.
import server/backend { Now, User }
import ./access
import ./outlook
import ./records { Job }
import ./state { State }

export mutation start(user: User, edit db: State, now: Now, number: Int) {
  job = access.job(db, user, number, :start)
  outlook.save_progress(edit db, now)
  db.jobs.put(number, Job { ..job, stage: :started })
}

export mutation finish(user: User, edit db: State, now: Now, number: Int) {
  _ = access.job(db, user, number, :finish)
  outlook.save_progress(edit db, now)

  // What was left of it was made today, so the next job can't have those hours too.
  job = db.job(number)
  db.progress.spent =
    min(db.progress.spent + job.hours_left(), db.calendar.hours_on(db.progress.day))
  db.end_job(number, :done, now)
}
