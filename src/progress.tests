// Progress that an older release saved. bench.tests has the scenes for what's saved today.
import bytes
import ./main { march }
import ./outlook
import ./records { Job }
import ./rules { add_job, job_for, sample_state }
import ./state { State }

// Jobs 1 and 2 take 32 hours each, and were started on the 1st and the 3rd.
fn saved_on_the_3rd() -> ProgressV1 {
  var saved = ProgressV1 { day: march(3) }
  saved.worked[1] = 16
  saved
}

fn reopened(saved: ProgressV1) -> Progress {
  var row = List<u8>()
  bytes.write_row(saved, edit row)
  bytes.read_row<Progress>(row) else panic("the store can't read it")
}

// The hours that job 1 has left once job 2 is marked done, on the 4th.
fn left_after_done(progress: Progress) -> Hours {
  var db = State { parts: sample_state().parts, progress }
  for _ in 0..2 {
    add_job(edit db, Job { ..job_for("ann"), stage: :started, fixed_hours: 32 })
  }

  outlook.save_progress(edit db, march(4).start_of_day())
  expect db.hours_left(1) == 8
  db.progress.count_as_done(2, db.hours_left(2), db.calendar, [1])
  db.hours_left(1)
}

test "a job that an older release started puts another back as far as the lead's last figure" {
  var saved = saved_on_the_3rd()
  expect left_after_done(reopened(saved)) == 32

  // On the 2nd, the lead said that job 1 had 24 hours left.
  saved.confirmed[1] = 8
  expect left_after_done(reopened(saved)) == 24

  // After the upgrade, on the 3rd, they say that it has 16.
  var upgraded = reopened(saved)
  upgraded.confirm(1)
  expect left_after_done(upgraded) == 16
}

test "what an older release recorded at a start holds against that job, and no other" {
  (started, left): (Int, Hours) = each((2, 16), (3, 24))
  var saved = saved_on_the_3rd()
  saved.confirmed[1] = 8
  saved.worked_at_start[started] = copy saved.worked
  expect left_after_done(reopened(saved)) == left
}

test "the upgrade keeps the day, and the hours that were worked and spent" (saved: ProgressV1) {
  Progress { day, worked, spent, .. } = reopened(saved)
  expect day == saved.day and worked == saved.worked and spent == saved.spent
}
