// Like rules.tests, these break each rule on purpose.
import ../share/setback { Setback }
import ./main { march }
import ./records { Remark }
import ./rules { edit_job, now, refusal_from, sample_state }

// Bo's job 2 would finish on the 3rd if Cy's job 3 passed it, and he needs it on the 2nd.
const bos_setback = Setback {
  job: 2,
  owner_id: "bo",
  need_by: march(2),
  was: march(2),
  becomes: march(3),
}

const cys_request = Request {
  job: 3,
  asker_id: "cy",
  asked_at: now,
  passing: [2],
  gain: Setback { job: 3, owner_id: "cy", need_by: march(9), was: march(3), becomes: march(2) },
}

fn refusal(user_id: Str, saved: Request? = cys_request, make_edit: fn(edit State)) -> Text {
  var before = sample_state()
  edit_job(edit before, 2, job => { job.need_by = march(2) })
  if saved is some(request) { before.requests.insert("r", request) }
  refusal_from(before, user_id, make_edit)
}

fn force_move(edit db: State, consents: List<Setback>) {
  db.queue.swap(1, 2)
  db.requests.put("r", Request { ..cys_request, status: :moved, consents })
}

test "a job only moves up by a request" {
  expect refusal("lee", db => db.queue.swap(1, 2)).contains("by a request")

  // A request that was granted earlier can't be used again.
  used = Request { ..cys_request, status: :moved, consents: [bos_setback] }
  expect refusal("cy", saved: used, db => db.queue.swap(1, 2)).contains("by a request")
}

test "a move makes nobody later than they agreed to" {
  expect refusal("bo", db => force_move(edit db, [bos_setback])) == ""
  expect refusal(each("cy", "lee"), db => force_move(edit db, []))
    .contains("later than they agreed")

  // Bo agreed to the 3rd, and Cy's job has grown by a day since.
  agreed = Request { ..cys_request, consents: [bos_setback] }
  expect refusal("lee", saved: agreed, db => {
    edit_job(edit db, 3, job => { job.fixed_hours = 16 })
    force_move(edit db, [bos_setback])
  }).contains("later than they agreed")
}

test "only its owner asks for a job to move" {
  expect refusal("cy", saved: none, db => db.requests.put("r", cys_request)) == ""
  for_cy = Request { ..cys_request, asker_id: each("cy", "lee") }
  expect refusal("lee", saved: none, db => db.requests.put("r", for_cy))
    .contains("only its owner asks")
}

test "nobody agrees for someone else" {
  expect refusal(each("cy", "lee"), db => force_move(edit db, [bos_setback])).contains("agrees for")
}

test "a request that has ended stays ended" {
  declined = Request { ..cys_request, status: :declined("bo") }
  expect refusal("cy", saved: declined, db => db.requests.put("r", cys_request))
    .contains("stays ended")
}

test "what was said isn't rewritten" {
  var before = sample_state()
  before.add_remark("r", Remark { at: now, person_id: "bo", kind: :declined })
  expect refusal_from(before, "lee", db => db.remarks.remove(("r", 0))).contains("what was said")
}
