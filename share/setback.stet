// What a move up the queue would do to one job.
import time { Date }
import ./lateness

// The job would finish on `becomes`, in place of `was`.
pub data Setback { job: Int, owner_id: Text, need_by: Date, was: Date, becomes: Date }

pub fn Setback.days_late(self) -> Int {
  claim result == max(0, @becomes.day_number() - @need_by.day_number())

  lateness.days_late(@becomes, @need_by)
}

pub fn Setback.days_lost(self) -> Int {
  claim result == @becomes.day_number() - @was.day_number()

  time.days_between(@was, @becomes)
}

pub fn Setback.is_harmful(self) -> Bool { @days_late() > lateness.days_late(@was, @need_by) }

// Whether agreeing to this setback counts as agreeing to `current`, because the delay hasn't grown.
pub fn Setback.covers(self, current: Setback) -> Bool {
  claim if current == self { result }
  claim if result { current.job == @job and current.owner_id == @owner_id }
  claim if result { current.becomes.day_number() <= @becomes.day_number() }
  claim if current.days_late() > @days_late() or current.days_lost() > @days_lost() { not result }

  // Nobody is asked again unless one of those three has grown.
  claim result
    or (current.job, current.owner_id) != (@job, @owner_id)
    or current.becomes.day_number() > @becomes.day_number()
    or current.days_late() > @days_late()
    or current.days_lost() > @days_lost()

  current.job == @job
    and current.owner_id == @owner_id
    and time.days_between(@becomes, current.becomes) <= 0
    and current.days_late() <= @days_late()
    and current.days_lost() <= @days_lost()
}
