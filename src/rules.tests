// These tests break each rule on purpose. The mutations never do, so nothing else would notice if a
// rule were weakened or removed.
import server/saved_state
import ./records { Part }

const bracket = Part { name: "Bracket", hours: 8 }

fn sample_state() -> State {
  var sample = State {}
  sample.parts.insert("bracket", bracket)
  sample
}

// Returns the name of the rule that stops this edit, or "" if none does. Lee is the shop lead.
fn refusal(user_id: Str, make_edit: fn(edit State)) -> Text {
  before = sample_state()
  role = if user_id == "lee" { Role.lead } else { Role.designer }
  var after = copy before, tx = saved_state.fake_tx(user_id, Moment.epoch(), role.rank())
  make_edit(edit after)
  saved_state.run_rules(before, after, edit tx)
  broken = tx.broken_rule else return ""
  "{broken.text()}"
}

test "only a lead can set someone else's name" {
  expect refusal(each("ann", "lee"), db => db.names.put("ann", "Ann")) == ""
  expect refusal("bo", db => db.names.put("ann", "Ann")).contains("someone else's name")
}

test "only a lead changes a part, and none is removed" {
  quicker = Part { ..bracket, hours: 1 }
  expect refusal("lee", db => db.parts.put("bracket", quicker)) == ""
  expect refusal("ann", db => db.parts.put(each("bracket", "new"), quicker)).contains("a part")
  expect refusal("lee", db => db.parts.remove("bracket")).contains("a part")
}

test "only a lead changes the shop's hours" {
  expect refusal("lee", db => { db.calendar.week.daily_hours = 9 }) == ""
  expect refusal("ann", db => { db.calendar.week.daily_hours = 9 }).contains("the shop's hours")
}
