// Like rules.tests, these break each rule on purpose.
import server/saved_state
import ../share/setback { Setback }
import ./main { march }
import ./records { Block, Remark }
import ./rules { add_job, edit_job, job_for, no_resin, now, refusal_from, sample_state }

// Bo's job 2 would finish on the 3rd if Cy's job 3 passed it, and he needs it on the 2nd.
const bos_setback = Setback {
  job: 2,
  owner_id: "bo",
  need_by: march(2),
  was: march(2),
  becomes: march(3),
}

const cys_request = Request {
  job: 3,
  asker_id: "cy",
  asked_at: now,
  passing: [2],
  gain: Setback { job: 3, owner_id: "cy", need_by: march(9), was: march(3), becomes: march(2) },
  setbacks: [bos_setback],
  shown_to: ["bo"],
}

fn refusal(user_id: Str, saved: Request? = cys_request, make_edit: fn(edit State)) -> Text {
  var before = sample_state()
  edit_job(edit before, 2, job => { job.need_by = march(2) })
  if saved is some(request) { before.requests.insert("r", request) }
  refusal_from(before, user_id, make_edit)
}

fn force_move(edit db: State, consents: List<Setback>) {
  db.queue.swap(1, 2)
  db.requests.put("r", Request { ..cys_request, status: :moved, consents })
}

test "a job only moves up by a request" {
  expect refusal("lee", db => db.queue.swap(1, 2)).contains("by a request")

  // A request that was granted earlier can't be used again.
  used = Request { ..cys_request, status: :moved, consents: [bos_setback] }
  expect refusal("cy", saved: used, db => db.queue.swap(1, 2)).contains("by a request")
}

test "a move makes nobody later than they agreed to" {
  expect refusal("bo", db => force_move(edit db, [bos_setback])) == ""
  expect refusal(each("cy", "lee"), db => force_move(edit db, []))
    .contains("later than they agreed")

  // Bo agreed to the 3rd, and Cy's job has grown by a day since.
  agreed = Request { ..cys_request, consents: [bos_setback] }
  expect refusal("lee", saved: agreed, db => {
    edit_job(edit db, 3, job => { job.fixed_hours = 16 })
    force_move(edit db, [bos_setback])
  }).contains("later than they agreed")
}

test "a move makes nobody more days late, and costs them no more days, than they agreed to" {
  // Each of these has the day that Bo's job would really finish.
  consent =
    each(Setback { ..bos_setback, need_by: march(3) }, Setback { ..bos_setback, was: march(3) })
  agreed = Request { ..cys_request, consents: [consent] }
  expect refusal("lee", saved: agreed, db => force_move(edit db, [consent]))
    .contains("later than they agreed")
}

test "a job moves to just where its request asked" {
  var before = sample_state()
  add_job(edit before, job_for("di"))
  add_job(edit before, job_for("ed"))
  request = Request { ..cys_request, job: 5, asker_id: "ed", passing: [3, 4], setbacks: [] }
  before.requests.insert("r", request)
  for to in 1..=4 {
    refused = refusal_from(before, "lee", db => {
      db.queue.insert(to, db.queue.remove(4))
      db.requests.put("r", Request { ..request, status: :moved })
    })

    expect refused == if to == 2 { "" } else { "a job moves to just where its request asked" }
  }
}

test "a blocked job doesn't move up" {
  expect refusal("lee", db => {
    edit_job(edit db, 3, job => { job.block = no_resin })
    db.queue.swap(1, 2)
    db.requests.put("r", Request { ..cys_request, status: :moved, setbacks: [] })
  }).contains("where its request asked")
}

test "a move needs the consent of someone it hurts, even if it doesn't pass them" {
  // Bo's job 2 is blocked until the 3rd, and Di's job 4 fills the day before.
  var before = sample_state()
  edit_job(edit before, 2, job => { job.block = Block { ..no_resin, until: march(3) } })
  edit_job(edit before, 3, job => { job.fixed_hours = 16 })
  add_job(edit before, job_for("di", need_by: 2))

  // Both of these have the day that her job would really finish, but the second has too few days
  // lost.
  dis = Setback {
    job: 4,
    owner_id: "di",
    need_by: march(2),
    was: march(each(2, 4)),
    becomes: march(5),
  }

  request = Request { ..cys_request, setbacks: [dis], consents: [dis], shown_to: ["di"] }
  before.requests.insert("r", request)
  refused = refusal_from(before, "lee", db => {
    db.queue.swap(1, 2)
    db.requests.put("r", Request { ..request, status: :moved })
  })

  expect refused
    == if dis.was == march(2) { "" } else { "a move makes nobody later than they agreed to" }
}

test "only its owner asks for a job to move" {
  expect refusal("cy", saved: none, db => db.requests.put("r", cys_request)) == ""
  for_cy = Request { ..cys_request, asker_id: each("cy", "lee") }
  expect refusal("lee", saved: none, db => db.requests.put("r", for_cy))
    .contains("only its owner asks")
}

test "nobody agrees for someone else" {
  expect refusal(each("cy", "lee"), db => force_move(edit db, [bos_setback])).contains("agrees for")
}

fn refusal_to_save(user_id: Str, saved: Request, request: Request) -> Text {
  refusal(user_id, saved: saved, db => db.requests.put("r", request))
}

// Ann and Bo would both be hurt, and Bo has agreed.
const anns_setback = Setback { ..bos_setback, job: 1, owner_id: "ann" }

const none_agreed = Request {
  ..cys_request,
  setbacks: [anns_setback, bos_setback],
  shown_to: ["ann", "bo"],
}

const bo_agreed = Request { ..none_agreed, consents: [bos_setback] }

test "people agree to the dates that their request showed" {
  expect refusal_to_save("bo", none_agreed, bo_agreed) == ""
  blank_check = Request { ..none_agreed, consents: [Setback { ..bos_setback, becomes: march(31) }] }
  expect refusal_to_save("bo", none_agreed, blank_check).contains("the dates that")
}

// The review would mend an open request before the rules saw it, so this tries one rule without it.
fn allows(rule: fn(State, State) -> Bool, saved: Request, request: Request) -> Bool {
  var before = sample_state()
  before.requests.insert("r", saved)
  var after = copy before
  after.requests.put("r", request)
  rule(before, after)
}

fn lets_drop(user_id: Str, saved: Request, request: Request) -> Bool {
  tx = saved_state.fake_tx(user_id, now)
  allows((before, after) => other_consents_stand(before, after, tx), saved, request)
}

test "a consent ends when its delay grows" {
  grown = each(
    Setback { ..bos_setback, need_by: march(3), was: march(3), becomes: march(4) },
    Setback { ..bos_setback, need_by: march(1) },
    Setback { ..bos_setback, was: march(1) },
    Setback { ..bos_setback, job: 4 },
  )
  request = Request { ..bo_agreed, setbacks: [anns_setback, grown] }
  expect not allows(outgrown_consents_are_dropped, bo_agreed, request)
  expect allows(outgrown_consents_are_dropped, bo_agreed, Request { ..request, consents: [] })
  expect lets_drop("lee", bo_agreed, Request { ..request, consents: [] })
}

test "a consent stands until its delay grows" {
  expect refusal_to_save(each("bo", "lee"), bo_agreed, none_agreed).contains("stands until")
}

test "only Bo can take back a consent that the move doesn't need now" {
  unhurt = Request { ..bo_agreed, setbacks: [anns_setback] }
  user_id = each("bo", "ann", "cy", "lee")
  expect lets_drop(user_id, unhurt, Request { ..unhurt, consents: [] }) == (user_id == "bo")
}

test "a request is put to exactly those it would hurt" {
  also_di = Request { ..cys_request, shown_to: ["bo", "di"] }
  expect refusal_to_save("cy", cys_request, also_di).contains("exactly those")
  expect not allows(requests_reach_just_the_hurt, cys_request, Request {
    ..none_agreed,
    shown_to: ["bo"],
  })

  // Ann can still read it once she's no longer hurt.
  expect allows(requests_reach_just_the_hurt, none_agreed, Request {
    ..none_agreed,
    setbacks: [bos_setback],
  })
}

test "a request is granted just when all have agreed" {
  all_agreed = Request { ..cys_request, consents: [bos_setback] }
  expect not allows(requests_wait_just_for_consent, cys_request, all_agreed)
  expect refusal("lee", saved: bo_agreed, db => {
    db.queue.swap(1, 2)
    db.requests.put("r", Request { ..bo_agreed, status: :moved })
  }).contains("just when all have agreed")
}

test "a request is only held while it lacks no consent" {
  held = Request { ..cys_request, is_held: true }
  expect not allows(requests_wait_just_for_consent, cys_request, held)
  expect allows(requests_wait_just_for_consent, cys_request, Request { ..held, setbacks: [] })
}

test "only the asker withdraws a request, and only someone it hurts says no" {
  withdrawn = Request { ..cys_request, status: :withdrawn }
  bo_declined = Request { ..cys_request, status: :declined("bo") }
  expect refusal_to_save("cy", cys_request, withdrawn) == ""
  expect refusal_to_save("bo", cys_request, bo_declined) == ""
  (user_id, request) = each(
    ("lee", withdrawn),
    ("lee", bo_declined),
    ("lee", Request { ..cys_request, status: :declined("lee") }),
  )
  expect refusal_to_save(user_id, cys_request, request).contains("only the asker withdraws")
}

test "a request that has ended stays ended" {
  declined = Request { ..cys_request, status: :declined("bo") }
  expect refusal("cy", saved: declined, db => db.requests.put("r", cys_request))
    .contains("stays ended")
}

test "what was said isn't rewritten" {
  var before = sample_state()
  before.add_remark("r", Remark { at: now, person_id: "bo", kind: :declined })
  expect refusal_from(before, "lee", db => db.remarks.remove(("r", 0))).contains("what was said")
}
