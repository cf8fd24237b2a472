import calls { Edit, ExportCall, Seen }
import server/access_test { Customer }
import server/scenarios { Reply, TestClient, anonymous }
import server/two_worlds
import ./account { joined, signed_in }
import ./answers
import ./bench
import ./capacity
import ./jobs
import ./main { march, play }
import ./people { invited }
import ./queue
import ./shop {
  Shop, add_part, agree, ask, block, cancel, closing, estimate, lift, open_shop, order,
  own_setbacks, play_with_jobs, proposal, set_need_by,
}
import ./asking
import ./parts

with scenarios

// This fails if a user can see or change what's another's, or use what's only for leads. It finds
// each export by itself, so what the whole shop is meant to see has to be listed here.
test "each route keeps users apart" {
  set_time_limit(5m)
  access_test.run(play_with_jobs, set_up_users, [
    :shared("/_calls/account/join"),
    :shared("/_calls/reset/*"),
    :shared("/_calls/parts/list"),
    :shared("/_calls/capacity/show"),
    :shared("/_calls/queue/*"),
    :shared("/_calls/jobs/*"),
    :shared("/_calls/finished/list"),
    :shared("/_calls/asking/plan"),
    :shared("/_calls/asking/cost"),
    :shared("/_calls/orders/quote"),
    :shared_input("POST /_calls/orders/place", "part_id"),
  ])
}

// The first test lets a `:shared` route send anything. These play a scene twice, changing only a
// secret, and fail if any route then sends an outsider something different.
test "only a lead can tell what a designer's email address is" {
  set_time_limit(5m)
  two_worlds.run(play, worlds => {
    Shop { lead, bo, .. } = open_shop()
    _ = worlds.secretly_either(
      owner: lead,
      outsiders: [copy bo, anonymous()],
      () => lead.post_call(Server.people.invite("Di", "di@example.com", :designer)),
      () => lead.post_call(Server.people.invite("Di", "dee@example.com", :designer)),
    )
    try_writes(bo)
  })
}

test "a colleague who isn't asked can't tell what a request says" {
  set_time_limit(5m)
  two_worlds.run(play, worlds => {
    Shop { ann, bo, cy, .. } = open_shop()
    _ = (order(ann, "Grille", 1), order(bo, "Grille", 31), order(cy, "Grille", 1))
    to_front = Seen.of(proposal(cy, 3, ahead_of: 1))
    _ = worlds.secretly_either(
      owner: cy,
      outsiders: [copy bo, anonymous()],
      () => cy.post_call(Server.asking.ask(to_front, "I broke the first one.")),
      () => cy.post_call(Server.asking.ask(to_front, "The lab is booked.")),
    )
    try_writes(bo)
  })
}

test "a colleague who isn't asked can't tell from their job's history why it was put back" {
  set_time_limit(5m)
  other_reason = each("The lab is booked.", "")
  two_worlds.run(play, worlds => {
    Shop { bo, cy, .. } = open_shop()
    _ = (order(bo, "Grille", 31), order(cy, "Grille", 1))
    to_front = Seen.of(proposal(cy, 2, ahead_of: 1))
    _ = worlds.secretly_either(
      owner: cy,
      outsiders: [copy bo, anonymous()],
      () => cy.post_call(Server.asking.ask(to_front, "I broke the first one.")),
      () => cy.post_call(Server.asking.ask(to_front, other_reason)),
    )
    expect bo.send(Server.jobs.show(1)).history[0].what is :put_back(_, _, _)
    try_writes(bo)
  })
}

// Cy's job 4 would pass Bo's job 3 and leave it on time, but would make Ann's and the lead's late.
fn rush_past_bo(shop: Shop) -> ExportCall<Text> {
  _ = (order(shop.ann, "Grille", 1), order(shop.lead, "Grille", 2), order(shop.bo, "Grille", 31))
  to_front = proposal(shop.cy, order(shop.cy, "Grille", 1), ahead_of: 1)
  Server.asking.ask(Seen.of(to_front), "The lab is booked.")
}

test "a colleague who isn't asked can't tell that there's a request" {
  set_time_limit(5m)
  two_worlds.run(play, worlds => {
    shop = open_shop()
    asking = rush_past_bo(shop)
    asked = worlds.secretly(
      owner: shop.cy,
      outsiders: [copy shop.bo, anonymous()],
      () => shop.cy.post_call(asking),
    )
    try_answers(shop.bo, asked.text_at(""))
    try_writes(shop.bo)
  })
}

type Turn = ann_agrees | lead_agrees | ann_declines | cy_withdraws

test "a colleague who isn't asked can't tell who has answered a request, or how it ended" {
  set_time_limit(5m)
  (first, second): (Turn, Turn) =
    each((:ann_agrees, :lead_agrees), (:ann_agrees, :ann_declines), (:ann_declines, :cy_withdraws))
  two_worlds.run(play, worlds => {
    shop = open_shop()
    id = shop.cy.send(rush_past_bo(shop))
    _ = worlds.secretly_either(
      owner: shop.cy,
      outsiders: [copy shop.bo, anonymous()],
      () => take_turn(shop, id, first),
      () => take_turn(shop, id, second),
    )
    try_answers(shop.bo, id)
    try_writes(shop.bo)
  })
}

test "a colleague who isn't asked can't tell that someone has taken back a yes" {
  set_time_limit(5m)
  two_worlds.run(play, worlds => {
    shop = open_shop()
    id = shop.cy.send(rush_past_bo(shop))
    agree(shop.ann, id)
    set_need_by(shop.ann, 1, 31)
    _ = worlds.secretly(
      owner: shop.ann,
      outsiders: [copy shop.bo, anonymous()],
      () => shop.ann.post_call(Server.answers.withhold_consent(id, "")),
    )
    try_answers(shop.bo, id)
    try_writes(shop.bo)
  })
}

fn take_turn(shop: Shop, id: Str, turn: Turn) -> Reply {
  match turn {
    :ann_agrees | :lead_agrees => {
      person = if turn is :ann_agrees { shop.ann } else { shop.lead }
      person.post_call(Server.answers.agree(id, Seen.of(own_setbacks(person, id)), ""))
    }
    :ann_declines => shop.ann.post_call(Server.answers.withhold_consent(id, ""))
    :cy_withdraws => shop.cy.post_call(Server.answers.withdraw(id))
  }
}

fn try_answers(outsider: TestClient, id: Str) {
  _ = outsider.post_call(Server.answers.agree(id, Seen.of([]), ""))
  _ = outsider.post_call(Server.answers.withhold_consent(id, ""))
  _ = outsider.post_call(Server.answers.withdraw(id))
}

// The writes whose arguments have to agree with each other, which two_worlds can't make up.
fn try_writes(outsider: TestClient) {
  _ = outsider.post_call(closing(march(2), march(2)))
  _ = outsider.post_call(Server.capacity.set_zone(Edit.of(some("UTC"), some("Asia/Tokyo"))))
  first = order(outsider, "Grille", 31)
  set_need_by(outsider, first, 30)
  _ = ask(outsider, order(outsider, "Grille", 31), ahead_of: first)
  estimate(outsider, first, 1) catch e { expect e.kind is :forbidden }
  block(outsider, first, 8) catch e { expect e.kind is :forbidden }
  lift(outsider, first) catch e { expect e.kind is :forbidden }
  cancel(outsider, first)
}

// List what a lower role may use after `except`, so that a route that's added later is refused too.
const only_for_admins = """
  /_calls/people/* except /_calls/people/list /_calls/people/invite /_calls/people/withdraw
  /_calls/people/set_disabled
  """

// This is called for each of two users, on one server. If the test can't make an export work, it
// prints a line to add here, and a release waits for that.
fn set_up_users(name: Str) -> Customer {
  (user, signed_out, admin) = (joined(name), joined("old-{name}"), signed_in("admin"))
  expect signed_out.post("/_calls/sign_out", "").status() == 204
  ((clerk, _), (leaver, leaver_id)) =
    (invited("clerk-{name}", :lead), invited("left-{name}", :lead))
  colleague = joined("colleague-{name}")
  use_the_shop(admin, user, colleague)
  Customer {
    people: [user, colleague],
    staff: [copy admin, copy clerk],  // They may see every user's data.
    staff_only: [
      "/_calls/people/*",
      "/_calls/bench/*",
      "/_calls/blocks/*",
      "/_calls/parts/* except /_calls/parts/list",
      "/_calls/capacity/* except /_calls/capacity/show",
    ],
    refused: [(signed_out, "/_calls/account/me"), (clerk, only_for_admins)],
    leavers: [(leaver, admin.new_call(Server.people.set_disabled(leaver_id, true)))],
  }
}

// Sends each kind of write once, and leaves a request open.
fn use_the_shop(lead: TestClient, user: TestClient, colleague: TestClient) {
  part = "Part {lead.send(Server.parts.list()).size}"
  add_part(lead, part, 8)
  (theirs, own) = (order(colleague, part, 1), order(user, part, 2))
  set_need_by(user, own, 1)
  estimate(lead, own, 16)
  block(lead, own, 8)
  lift(lead, own)
  user.send(Server.answers.withdraw(ask(user, own, ahead_of: theirs)))
  colleague.send(
    Server.answers.withhold_consent(ask(user, own, ahead_of: theirs), "Not this time.")
  )
  agree(colleague, ask(user, own, ahead_of: theirs))
  _ = ask(colleague, theirs, ahead_of: own)

  next = lead.send(Server.queue.list())[0].number
  lead.send(Server.bench.start(next))
  lead.send(Server.bench.finish(next))
}
