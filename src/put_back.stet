// Writes a move in the history of the job that moved, and of each job that it puts back.
import server/saved_state { Tx }
import ../share/setback { Setback }
import ./history_claims { History, days_around, gains_put_back, has_move, next_key, tells_of }
import ./moves { Move }
import ./outlook { Outlook }
import ./records { Happening, Request }
import ./state { State }

// `outlook` is from just before the move.
pub fn record_move(
  edit db: State,
  tx: Tx,
  id: Str,
  request: Request,
  move: Move,
  outlook: Outlook,
) {
  require move.from < outlook.slots.size
  claim only_adds_history(old db, db)
  claim if has_each_job_once(outlook) {
    has_move(old db.history, db.history, id, request, move, outlook)
  }

  effects = move.effects(outlook.slots, outlook.runway)
  prove every place in 0..effects.size {
    effects[place].job == outlook.slots[place].job
      and identical((effects[place].was, effects[place].becomes), days_around(move, outlook, place))
  }

  record_put_backs(edit db, tx, id, request, effects)
  spec with_put_backs = db.history
  moved_up = Happening.moved_up(from: move.from + 1, to: move.to + 1)
  db.record(tx, request.job, moved_up, by_id: request.asker_id)
  prove every key: (Int, Int) { not gains_put_back(with_put_backs, db.history, key) }
}

// A job that's still on time gets its line too, though nobody was asked for it.
fn record_put_backs(edit db: State, tx: Tx, id: Str, request: Request, effects: [Setback]) {
  spec are_for_different_jobs = every later in 0..effects.size {
    every earlier in 0..later { effects[earlier].job != effects[later].job }
  }

  claim only_adds_history(old db, db)
  claim if are_for_different_jobs {
    has_lines(old db.history, db.history, id, request, effects, effects.size)
      and has_no_others(old db.history, db.history, effects, effects.size)
  }

  for done, effect in effects {
    invariant only_adds_history(old db, db)
    invariant if are_for_different_jobs {
      every later in done..effects.size {
        next_key(db.history, effects[later].job) == next_key(old db.history, effects[later].job)
      }
    }

    invariant if are_for_different_jobs {
      has_lines(old db.history, db.history, id, request, effects, done)
    }

    invariant if are_for_different_jobs { has_no_others(old db.history, db.history, effects, done) }

    if effect.days_lost() > 0 { record_put_back(edit db, tx, id, request, effect) }
  }
}

fn record_put_back(edit db: State, tx: Tx, id: Str, request: Request, effect: Setback) {
  spec key = next_key(old db.history, effect.job)
  claim only_adds_history(old db, db) and (old db).history.row(key) is none
  claim tells_of(db.history.row(key), id, request, effect.was, effect.becomes)
  claim every other: (Int, Int) {
    other == key or identical(db.history.row(other), (old db).history.row(other))
  }

  claim every job: Int {
    job == effect.job or next_key(db.history, job) == next_key(old db.history, job)
  }

  what = Happening.put_back(by_job: request.job, was: effect.was, now: effect.becomes)
  db.record(tx, effect.job, what, by_id: request.asker_id, request_id: id)
}

// ## For the proofs

pub spec fn has_each_job_once(outlook: Outlook) -> Bool {
  every later in 0..outlook.slots.size {
    every earlier in 0..later { outlook.slots[earlier].job != outlook.slots[later].job }
  }
}

spec fn only_adds_history(before: State, after: State) -> Bool {
  identical(after, State { ..before, history: after.history }) and every key: (Int, Int) {
    if before.history.row(key) is some(event) { identical(after.history.row(key), some(event)) }
  }
}

// These two are about the first `count` of the effects.
spec fn has_lines(
  was: History,
  now: History,
  id: Str,
  request: Request,
  effects: [Setback],
  count: Int,
) -> Bool {
  every at in 0..min(count, effects.size) {
    (effect, key) = (effects[at], next_key(was, effects[at].job))
    if effect.days_lost() > 0 {
      was.row(key) is none and tells_of(now.row(key), id, request, effect.was, effect.becomes)
    }
  }
}

spec fn has_no_others(was: History, now: History, effects: [Setback], count: Int) -> Bool {
  every key: (Int, Int) {
    identical(now.row(key), was.row(key)) or any at in 0..min(count, effects.size) {
      effects[at].days_lost() > 0 and key == next_key(was, effects[at].job)
    }
  }
}
