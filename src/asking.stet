// Choosing how far to move up, and asking for it.
import calls { Seen }
import time { Date }
import server/backend { Now, Tx, User }
import ../share/setback { Setback }
import ./access
import ./moves { Move }
import ./outlook { Outlook }
import ./queue { QueuedJob }
import ./records { Note, Remark, Request }
import ./state { State }

// A place that a job could take, just ahead of `passed`.
pub data Place {
  passed: QueuedJob,
  finish: Date,  // for the job that moves
  parts_hurt: Int,
}

pub data Plan { job: QueuedJob, started: List<QueuedJob>, places: List<Place> }

export query plan(user: User, db: State, now: Now, number: Int) -> Plan {
  _ = access.job(db, user, number, :plan)
  outlook = Outlook(db, now)
  from = place_in_queue(outlook, number)
  var plan = Plan { job: queue.queued_job(db, user, outlook, from), started: [], places: [] }
  if outlook.slots[from].blocked_until is not none { return plan }

  for to in 0..from {
    passed = queue.queued_job(db, user, outlook, to)
    if passed.is_started {
      plan.started.push(passed)
      continue
    }

    Proposal { finish, setbacks, .. } = Proposal(outlook, Move { from, to })
    plan.places.push(Place { passed, finish, parts_hurt: setbacks.size })
  }

  plan
}

// A move, and what the asker was told that it would do.
pub data Proposal { job: Int, ahead_of: Int, finish: Date, setbacks: List<Setback> }

fn Proposal.new(outlook: Outlook, move: Move) -> Proposal {
  Outlook { slots, runway, .. } = outlook
  Proposal {
    job: slots[move.from].job,
    ahead_of: slots[move.to].job,
    finish: move.effect(slots, runway, move.from).becomes,
    setbacks: move.setbacks(slots, runway),
  }
}

// `hurt` has the job that each of the proposal's setbacks is for.
pub data Cost { proposal: Proposal, hurt: List<QueuedJob> }

// Each place can cost every job something different, which is too much to send with the plan. This
// is none if that place is no longer there to ask for.
export query cost(user: User, db: State, now: Now, number: Int, ahead_of: Int?) -> Cost? {
  _ = access.job(db, user, number, :plan)
  outlook = Outlook(db, now)
  move = move_ahead_of(outlook, number, try ahead_of) catch _ { return none }
  proposal = Proposal(outlook, move)
  hurt = proposal.setbacks.map(setback => {
    queue.queued_job(db, user, outlook, place_in_queue(outlook, setback.job))
  })

  Cost { proposal, hurt }
}

// Returns the request's id. If it needs nobody's consent, the job has moved by then.
export mutation ask(
  user: User,
  edit db: State,
  edit tx: Tx,
  seen: Seen<Proposal>,
  reason: Note,
) -> Text {
  // The request that's saved is for the move that they chose.
  claim if succeeds {
    db.requests.row(result) is some(request) and any from in 0..db.queue.size {
      any to in 0..from {
        (db.queue[from], db.queue[to]) == (seen.value.job, seen.value.ahead_of)
          and request.job == seen.value.job
          and request.passing == db.queue[to..from]
      }
    }
  }

  // Asking is consent to what they were told that it would do to their own parts, and no more.
  claim if succeeds {
    db.requests.row(result)?.consents == seen.value.setbacks.filter(it => it.owner_id == user.id)
  }

  // It saves that one request, in the caller's name, and puts it to nobody until it's reviewed.
  claim if succeeds {
    db.requests.differs_only_at(old db.requests, result)
      and (old db).requests.row(result) is none
      and db.requests.row(result) is some(request)
      and request.asker_id == user.id
      and db.jobs.row(request.job)?.owner_id == user.id
      and request.is_open()
      and request.shown_to.is_empty()
  }

  Proposal { job, ahead_of, .. } = seen.value
  outlook = Outlook(db, tx.now)
  _ = access.place(db, user, outlook, job, :move_up)
  move = move_ahead_of(outlook, job, ahead_of)
  seen.check_unchanged(
    Proposal(outlook, move),
    message: "The queue has changed. Check what the move would do now, and try again.",
  )

  setbacks = seen.value.setbacks
  if reason.is_blank() and setbacks.any(setback => setback.owner_id != user.id) {
    fail calls.invalid("Tell your colleagues why it can't wait.", field: "reason")
  }

  id = tx.new_id()
  prove (db.queue[move.from], db.queue[move.to]) == (job, ahead_of)
  passing = db.queue[move.to..move.from]
  consents = setbacks.filter(it => it.owner_id == user.id)
  gain = move.effect(outlook.slots, outlook.runway, move.from)
  request = Request { job, asker_id: user.id, asked_at: tx.now, passing, consents, gain }
  db.requests.insert(id, request)
  db.add_remark(id, Remark { at: tx.now, person_id: user.id, kind: :asked, words: reason })
  prove db.requests.row(id) is some(saved) and every consent: Setback {
    if saved.consents.has(consent) { consent.owner_id == user.id }
  }

  id
}

fn place_in_queue(outlook: Outlook, number: Int) -> Size {
  outlook.place_of(number) else fail calls.invalid("That job is no longer in the queue.")
}

fn move_ahead_of(outlook: Outlook, job: Int, other: Int) -> Move {
  (from, to) = (place_in_queue(outlook, job), place_in_queue(outlook, other))
  if outlook.slots[to].is_started {
    fail calls.invalid("That job has been started, so nothing can go ahead of it.")
  }

  if to >= from { fail calls.invalid("That job isn't ahead of yours.") }
  Move { from, to }
}
