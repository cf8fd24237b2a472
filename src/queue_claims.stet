// What's proved of the queue that the server saves. None of this runs.
import ./state { State }

// The queue has each job that's waiting or started once, and the started ones come first.
pub spec fn has_sound_queue(db: State) -> Bool {
  has_open_jobs = every number: Int {
    db.queue.has(number) == (db.jobs.row(number) is some(job) and job.stage is :waiting | :started)
  }

  has_open_jobs and every later in 0..db.queue.size {
    every earlier in 0..later {
      db.queue[earlier] != db.queue[later]
        and (is_started(db, db.queue[earlier]) or not is_started(db, db.queue[later]))
    }
  }
}

spec fn is_started(db: State, number: Int) -> Bool { db.jobs.row(number)?.stage == :started }

pub proof fn new_queue_is_sound() { claim has_sound_queue(State {}) }
