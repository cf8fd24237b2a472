// Progress that an older release saved. bench.tests has the scenes for what's saved today.
import ./main { march }
import ./outlook
import ./records { Job }
import ./rules { add_job, job_for, sample_state }
import ./state { State }

test "a job that an older release started puts another back as far as the lead's last figure" {
  // Jobs 1 and 2 were started on the 1st and the 3rd. On the 2nd, the lead may have said that job 1
  // had 24 hours left.
  (said_on_the_2nd, left): (Bool, Hours) = each((false, 32), (true, 24))
  var saved = Progress { day: march(3) }
  saved.worked[1] = 16
  if said_on_the_2nd { saved.confirmed[1] = 8 }

  var db = State { parts: sample_state().parts, progress: saved }
  for _ in 0..2 {
    add_job(edit db, Job { ..job_for("ann"), stage: :started, fixed_hours: 32 })
  }

  outlook.save_progress(edit db, march(4).start_of_day())
  expect db.hours_left(1) == 8
  db.progress.count_as_done(2, db.hours_left(2), db.calendar, [1])
  expect db.hours_left(1) == left
}
