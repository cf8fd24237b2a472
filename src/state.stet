// What the server saves. rules.stet and request_rules.stet say what each of its rules means.
import server/members
import server/private_rows { Private }
import server/saved_state
import server/store
import ../share/calendar { Calendar }
import ../share/hours { Hours }
import ../share/roles { Role }
import ./figures
import ./history_claims { gains_put_back }
import ./moves { Move }
import ./progress { Progress }
import ./queue_claims {
  has_sound_queue, is_granted, is_brought_forward, keeps_order, moves_fairly, brings_one_forward,
}
import ./records { Event, Happening, Job, Part, Remark, Request, RequestIndexes, Stage, UserName }
import ./request_claims {
  are_followed_up, are_up_to_date, consents_follow_answers, holds_no_more, is_left_to_review,
  stays_held_until_yes,
}
import ./request_rules
import ./review
import ./rules

pub type State {
  // By user id. Show these to designers, and no email address but that of a request's asker.
  pub names: store.Table<Text, UserName> = store.Table(),
  pub parts: store.Table<Text, Part> = store.Table(),  // by id
  pub calendar: Calendar = Calendar {},
  pub jobs: store.Table<Int, Job> = store.Table(),              // by number, from 1
  pub history: store.Table<(Int, Int), Event> = store.Table(),  // by job, and then in order

  // The numbers of the jobs that are started or waiting, in the order that they're made.
  pub queue: List<Int> = [],
  pub progress: Progress = Progress {},
  pub requests: store.Table<Text, Request, store.InMemory, RequestIndexes> = store.Table(),

  // By request, and then in order. Each row's owner is its request's id.
  pub remarks: store.Table<(Text, Int), Private<Remark>> = store.Table(),
}

pub State is store.Tables

// Only for a number that's in saved data. access.job finds one that a caller has given.
pub fn State.job(self, number: Int) -> Job {
  @jobs.get(number) else panic("jobs are never removed")
}

fn State.part_for(self, job: Job) -> Part {
  @parts.get(job.part_id) else panic("parts are never removed")
}

pub fn State.hours_for(self, job: Job) -> Hours {
  job.fixed_hours else (@part_for(job).hours * job.quantity)
}

// As of the start of `progress.day`.
pub fn State.hours_left(self, number: Int) -> Hours {
  @hours_for(@job(number)) - @progress.worked_on(number)
}

// Gives "Bracket × 3", or just "Bracket" for one.
pub fn State.title_of(self, number: Int) -> Text {
  job = @job(number)
  part = @part_for(job)
  if job.quantity == 1 { part.name } else { "{part.name} × {job.quantity}" }
}

// The job at `from` goes just behind those that have been started, and the rest keep their order.
pub fn State.start_job(edit self, from: Size) {
  require from < @queue.size
  claim is_brought_forward(old self, self, from)
  claim identical(self, State { ..old self, queue: @queue, jobs: @jobs })
  claim if has_sound_queue(old self) { has_sound_queue(self) }

  number = @queue[from]
  job = @job(number)
  if @queue[..from].find_where(ahead => @job(ahead).stage != :started) is some(to) {
    @queue = Move { from, to }.apply(@queue)
  }

  @jobs.put(number, Job { ..job, stage: :started, fixed_hours: @hours_for(job), block: none })
}

pub fn State.end_job(edit self, number: Int, stage: Stage, now: Moment) {
  claim if has_sound_queue(old self) and stage is :done | :cancelled { has_sound_queue(self) }
  claim keeps_order(old @queue, @queue)

  @jobs.put(number, Job { ..@job(number), stage, ended_at: now })
  @queue.retain(other => other != number)
}

pub fn State.record(
  edit self,
  tx: saved_state.Tx,
  number: Int,
  what: Happening,
  by_id: Str? = none,
  request_id: Text? = none,
) {
  @history.insert((number, @history.count_under(number)), Event {
    at: tx.now,
    by_id: by_id else tx.user_id,
    what,
    request_id,
  })
}

pub fn State.request(self, id: Str) -> Request {
  @requests.get(id) else panic("requests are never removed")
}

// Their ids, oldest first.
pub fn State.open_requests(self) -> List<Text> {
  claim every id: Text { result.has(id) == (@requests.row(id)?.status == :open) }
  claim every later in 0..result.size {
    every earlier in 0..later { result[earlier] != result[later] }
  }

  @requests.all_with_key(it => it.is_open, true).keys()
}

pub fn State.add_remark(edit self, request_id: Str, remark: Remark) {
  @remarks.insert((request_id, @remarks.count_under(request_id)), Private(request_id, remark))
}

pub const database = saved_state.Database<State>.new()

// Users sign in with an email address that they've shown is theirs. Their session is in a cookie.
pub const store_options: saved_state.Options = saved_state.Options {
  members: members.Options {
    token_transport: :cookie,
    names: :confirmed_emails,
    top_role: Role.admin.rank(),  // so that an admin who leaves can be removed by another
  },
}

pub State is saved_state.Stored {
  keeps_members = true
  keeps_jobs = true
  staff_role = Role.lead.rank()  // The lowest rank for an export that takes `Staff`.

  fn add_to_change(before: State, edit after: State, edit tx: saved_state.Tx) {
    // Nothing but a review or a start reorders the queue, and only a review grants a request.
    proved require keeps_order(before.queue, after.queue) or brings_one_forward(before, after)
    proved require every id: Text { is_granted(after, id) == is_granted(before, id) }

    // Nothing else ends a request as overtaken or blocked either, or changes whose it is or what it
    // asks for.
    proved require every id: Text { is_left_to_review(before, after, id) }

    // Nor does anything else say that a job was put back.
    proved require every key: (Int, Int) { not gains_put_back(before.history, after.history, key) }

    // The review makes only the moves that are allowed, records them, and leaves every open request
    // up to date.
    claim moves_fairly(old after, after, tx.now)
    claim are_up_to_date(old after, after, tx.now) and are_followed_up(old after, after)

    // Changing the shop's hours, an estimate, a block or the time zone never changes the queue's
    // order.
    claim if figures.have_changed(before, old after) { identical(after.queue, old after.queue) }

    // Only such a change holds a request, so one that's cleared in any other way goes through.
    proved require holds_no_more(before, after)

    claim if has_sound_queue(old after) and not figures.have_changed(before, old after) {
      holds_no_more(old after, after)
    }

    // Only its asker's own yes moves a held request, since `are_followed_up` lets no review grant
    // one.
    proved require every id: Text { stays_held_until_yes(before, after, tx, id) }

    // Only someone's own yes adds a consent to a request, and only their taking it back drops one.
    proved require every id: Text { consents_follow_answers(before, after, tx, id) }

    review.settle(edit after, edit tx, has_new_figures: figures.have_changed(before, after))
  }

  // This runs after every change, and if a rule is broken, nothing is saved. One that has `proved
  // require` below it is also proved for every mutation, including any that's added later.
  fn rules(before: State, after: State, edit tx: saved_state.Tx) {
    // A new table won't compile until it's listed here, as a reminder to give it a rule.
    State {
      names: _,
      parts: _,
      calendar: _,
      jobs: _,
      history: _,
      queue: _,
      progress: _,
      requests: _,
      remarks: _,
    } = after

    tx.guard_rule("only a lead can set someone else's name", rules.names_are_own(before, after, tx))

    kept_parts = tx.keeps_rule(
      "only a lead changes a part, and none is removed",
      rules.lead_keeps_parts(before, after, tx),
    )
    proved require kept_parts

    kept_calendar = tx.keeps_rule(
      "only a lead changes the shop's hours",
      rules.lead_keeps_calendar(before, after, tx),
    )
    proved require kept_calendar

    kept_new_jobs = tx.keeps_rule(
      "nobody orders in someone else's name",
      rules.jobs_begin_as_own(before, after, tx),
    )
    proved require kept_new_jobs

    kept_orders = tx.keeps_rule(
      "a job keeps its owner, part and quantity",
      rules.orders_are_fixed(before, after),
    )
    proved require kept_orders

    kept_stages = tx.keeps_rule(
      "only a lead starts or finishes a job, and it never goes back",
      rules.jobs_go_forward(before, after, tx),
    )
    proved require kept_stages

    kept_terms = tx.keeps_rule(
      "only its owner changes an order, and only a lead its hours or its block",
      rules.jobs_are_edited_by_right(before, after, tx),
    )
    proved require kept_terms

    kept_blocks = tx.keeps_rule(
      "no job is started before its earliest day, or has one afterward",
      rules.starts_wait_for_blocks(before, after, tx),
    )
    proved require kept_blocks

    kept_history = tx.keeps_rule("history isn't rewritten", rules.history_is_fixed(before, after))
    proved require kept_history

    // These five are only checked, by code of their own. `add_to_change` proves much the same of
    // each move, but not that a start keeps the dates, or how several moves in one change are
    // ordered and add up.
    tx.guard_rule(
      "nothing jumps ahead of a started job",
      request_rules.started_jobs_stay_ahead(before, after),
    )
    tx.guard_rule(
      "only the next job is started, and that changes no date",
      request_rules.starts_keep_dates(before, after, tx.now),
    )
    tx.guard_rule(
      "a job only moves up by a request",
      request_rules.moves_are_requested(before, after),
    )

    replay = request_rules.Replay(before, after, tx.now)
    tx.guard_rule("a job moves to just where its request asked", replay.lands_as_asked)
    tx.guard_rule(
      "a move makes nobody later than they agreed to",
      replay.has_every_consent and request_rules.delays_are_agreed(before, after, tx.now),
    )

    kept_askers = tx.keeps_rule(
      "only its owner asks for a job to move",
      request_rules.asker_owns_job(before, after, tx),
    )
    proved require kept_askers

    kept_consents = tx.keeps_rule(
      "nobody agrees for someone else",
      request_rules.consents_are_own(before, after, tx),
    )
    proved require kept_consents

    kept_dates = tx.keeps_rule(
      "people agree to the dates that their request showed",
      request_rules.consents_are_for_shown_dates(before, after),
    )
    proved require kept_dates

    kept_lapses = tx.keeps_rule(
      "a consent ends when its delay grows",
      request_rules.outgrown_consents_are_dropped(before, after),
    )
    proved require kept_lapses

    kept_standing = tx.keeps_rule(
      "a consent stands until its delay grows, or its owner takes it back",
      request_rules.other_consents_stand(before, after, tx),
    )
    proved require kept_standing

    kept_audience = tx.keeps_rule(
      "a request is put to exactly those it would hurt",
      request_rules.requests_reach_just_the_hurt(before, after),
    )
    proved require kept_audience

    kept_waiting = tx.keeps_rule(
      "a request is granted just when all have agreed, unless it's held for its asker",
      request_rules.requests_wait_just_for_consent(before, after),
    )
    proved require kept_waiting

    kept_endings = tx.keeps_rule(
      "a request that has ended stays ended",
      request_rules.ended_requests_are_fixed(before, after),
    )
    proved require kept_endings

    kept_refusals = tx.keeps_rule(
      "only the asker withdraws a request, and only someone it hurts says no",
      request_rules.requests_are_ended_by_right(before, after, tx),
    )
    proved require kept_refusals

    kept_remarks =
      tx.keeps_rule("what was said isn't rewritten", request_rules.remarks_are_fixed(before, after))
    proved require kept_remarks

    // The queue starts out sound, and `invariants` tests that of rows that another release saved.
    if not tx.skips_proof {
      proved require if has_sound_queue(before) { has_sound_queue(after) }
    }
  }

  // These are also tested on all the saved rows, when a new release starts.
  fn invariants(before: State, after: State, edit checks: saved_state.Checks) {
    checks.guard_rule(
      "the queue has each open job once",
      rules.queue_lists_open_jobs(before, after),
    )
    checks.guard_rule("the started jobs lead the queue", rules.started_jobs_lead(after))
    proved require if has_sound_queue(before) and checks.have_passed() { has_sound_queue(after) }
  }
}
