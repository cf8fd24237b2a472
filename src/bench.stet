// What the lead does as jobs are made.
import calls { Edit }
import server/backend { Tx, User }
import ../share/hours { Hours }
import ./access
import ./notices
import ./outlook { Outlook }
import ./queue_claims { brings_one_forward, has_sound_queue, is_next_to_start }
import ./queue_limits
import ./records { Job }
import ./shop_time
import ./state { State }

export mutation start(user: User, edit db: State, edit tx: Tx, number: Int) {
  // The store's rules are proved from these.
  claim if fails { identical(db, old db) } else { brings_one_forward(old db, db) }
  claim if has_sound_queue(old db) { has_sound_queue(db) }
  claim identical(db.requests, old db.requests) and identical(db.remarks, old db.remarks)
  claim tx.now == old tx.now
  claim if succeeds {
    db.jobs.differs_only_at(old db.jobs, number)
      and (old db).jobs.row(number) is some(was)
      and db.jobs.row(number) is some(job)
      and was.stage is :waiting
      and was.block_on(shop_time.today(old db.calendar, tx.now)) is none
      and identical(job, Job { ..was, stage: :started, fixed_hours: job.fixed_hours, block: none })
  }

  place = place_to_start(db, user, number, tx.now)
  outlook.save_progress(edit db, tx.now)
  db.progress.count_as_started(number)
  db.start_job(place)
  db.record(tx, number, :started)
}

// Refuses any job but the next, and that one too while it's blocked.
fn place_to_start(db: State, user: User, number: Int, now: Moment) -> Size {
  claim if succeeds { is_next_to_start(db, number, now) }
  claim if succeeds {
    result < db.queue.size
      and db.queue[result] == number
      and db.jobs.row(number) is some(job)
      and job.stage is :waiting
      and job.block_on(shop_time.today(db.calendar, now)) is none
  }

  access.place(db, user, Outlook(db, now), number, :start)
}

export mutation finish(user: User, edit db: State, edit tx: Tx, number: Int) {
  job = access.job(db, user, number, :finish)
  outlook.save_progress(edit db, tx.now)
  place = db.queue.find(number) else panic("a started job is in the queue")
  db.progress.count_as_done(number, db.hours_left(number), db.calendar, db.queue[..place])
  db.end_job(number, :done, tx.now)
  db.record(tx, number, :done)
  notices.tell(edit tx, job.owner_id, "Your {db.title_of(number)} is ready", :job(number))
}

pub type HoursLeft = Hours where 0 <= it <= 50_000, "Enter from 0 to 50,000 hours."

// The job keeps this estimate even if its part's hours are changed later.
export mutation estimate(
  user: User,
  edit db: State,
  edit tx: Tx,
  number: Int,
  change: Edit<HoursLeft>,
) -> HoursLeft {
  job = access.job(db, user, number, :estimate)
  outlook.save_progress(edit db, tx.now)
  hours_left = change.over(HoursLeft.of(db.hours_left(number)) else panic("no job is that long"))
  db.progress.confirm(number)
  if hours_left == db.hours_left(number) { return hours_left }
  if hours_left == 0 and job.stage == :waiting {
    fail calls.invalid("A job that hasn't been started takes more than 0 hours.")
  }

  hours = db.progress.worked_on(number) + hours_left
  db.jobs.put(number, Job { ..job, fixed_hours: hours })
  queue_limits.check_room(db)
  db.record(tx, number, :new_estimate(hours))
  hours_left
}
