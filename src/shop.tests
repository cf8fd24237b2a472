// A small shop for scenes to begin from. It works 8 hours a day, Monday to Friday.
import calls { Edit, ExportCall, Seen }
import time { Date }
import server/scenarios { TestClient }
import ../share/calendar { DailyHours, Week }
import ../share/setback { Setback }
import ./account { joined, signed_in }
import ./answers
import ./asking { Proposal }
import ./bench { HoursLeft }
import ./blocks { BlockFields }
import ./capacity
import ./jobs
import ./main { march }
import ./orders { Order, Terms }
import ./parts { PartDetails }
import ./queue
import ./records { Note }
import ./requests { Summary }

pub data Shop { lead: TestClient, ann: TestClient, bo: TestClient, cy: TestClient }

pub fn open_shop() -> Shop {
  lead = signed_in("admin")
  _ = lead.send(Server.parts.add(PartDetails { name: "Bracket", hours: 4 }))
  _ = lead.send(Server.parts.add(PartDetails { name: "Grille", hours: 8 }))
  _ = lead.send(Server.parts.add(PartDetails { name: "Housing", hours: 16 }))
  Shop { lead, ann: joined("ann"), bo: joined("bo"), cy: joined("cy") }
}

pub fn part_id(client: TestClient, name: Str) -> Text {
  listed = client.send(Server.parts.list())
  copy (listed.first_where(part => part.details.name == name) else panic("no part {name}")).id
}

// Orders a part for a day in March, and returns the job's number.
pub fn order(designer: TestClient, part: Str, need_by: Int, quantity: Int = 1) -> Int {
  wanted = Order { part_id: part_id(designer, part), quantity, need_by: march(need_by) }
  designer.send(Server.orders.place(wanted))
}

// The jobs' numbers, in the queue's order.
pub fn numbers(client: TestClient) -> List<Int> {
  client.send(Server.queue.list()).map(job => job.number)
}

// The days of the month on which they'll finish.
pub fn finishes(client: TestClient) -> List<Int> {
  client.send(Server.queue.list()).map(job => Int(job.finish.day))
}

pub fn set_need_by(client: TestClient, number: Int, day: Int) {
  terms = client.send(Server.jobs.show(number)).terms
  _ = client.send(Server.orders.change(number, Edit.of(terms, Terms {
    ..terms,
    need_by: march(day),
  })))
}

pub fn set_daily_hours(lead: TestClient, daily_hours: DailyHours) {
  week = lead.send(Server.capacity.show()).calendar.week
  _ = lead.send(Server.capacity.set_week(Edit.of(week, Week { ..week, daily_hours })))
}

pub fn estimate(client: TestClient, number: Int, hours: HoursLeft) {
  queued = client.send(Server.jobs.show(number)).queued else panic("it has left the queue")
  _ = client.send(
    Server.bench.estimate(number, Edit.of(HoursLeft.of(queued.hours_left) else never, hours))
  )
}

pub fn cancel(client: TestClient, number: Int, reason: Str = "Not needed") {
  stage = client.send(Server.jobs.show(number)).stage
  client.send(Server.orders.cancel(number, Seen.of(stage), reason))
}

// What the lead's form would send, if they filled it in now.
pub fn block_change(
  lead: TestClient,
  number: Int,
  until: Date?,
  reason: Note = "No resin",
) -> ExportCall<BlockFields> {
  was = BlockFields(lead.send(Server.jobs.show(number)).block)
  Server.blocks.set(number, Edit.of(was, BlockFields { until, reason }))
}

pub fn block(lead: TestClient, number: Int, until: Int, reason: Note = "No resin") {
  _ = lead.send(block_change(lead, number, march(until), reason: reason))
}

pub fn lift(lead: TestClient, number: Int) {
  lead.send(Server.blocks.lift(number, Seen.of(lead.send(Server.jobs.show(number)).block)))
}

// What the asker's screen would say about this move.
pub fn proposal(asker: TestClient, job: Int, ahead_of: Int) -> Proposal {
  cost = asker.send(Server.asking.cost(job, ahead_of)) else panic("it isn't offered")
  places = asker.send(Server.asking.plan(job)).places
  place = places.first_where(it => it.passed.number == ahead_of) else panic("it isn't listed")
  expect (place.finish, place.parts_hurt) == (cost.proposal.finish, cost.proposal.setbacks.size)
  cost.proposal
}

// Asks to move up, and returns the request's id.
pub fn ask(asker: TestClient, job: Int, ahead_of: Int, reason: Str = "The lab is booked.") -> Text {
  asker.send(Server.asking.ask(Seen.of(proposal(asker, job, ahead_of)), reason))
}

// What the request's screen would tell this person about their own parts.
pub fn own_setbacks(person: TestClient, id: Str) -> List<Setback> {
  person.send(Server.requests.show(id)).affected.filter(it => it.is_mine).map(it => it.setback)
}

pub fn agree(person: TestClient, id: Str) {
  person.send(Server.answers.agree(id, Seen.of(own_setbacks(person, id)), ""))
}

pub fn summary(person: TestClient, id: Str) -> Summary {
  person.send(Server.requests.show(id)).summary
}

// Has four jobs of a day each, due to finish from Monday the 1st to Thursday the 4th. Cy then asks
// for job 4 to go first. That would make Ann's job 1 and Bo's job 2 late, but not the lead's job 3.
pub fn rush_request(shop: Shop) -> Text {
  _ = (order(shop.ann, "Grille", 1), order(shop.bo, "Grille", 2), order(shop.lead, "Grille", 31))
  ask(shop.cy, order(shop.cy, "Grille", 1), ahead_of: 1)
}

// Ann's Housing is blocked until the 8th, and has three Grilles behind it.
pub fn stuck_housing() -> Shop {
  shop = open_shop()
  _ = (order(shop.ann, "Housing", 12), order(shop.bo, "Grille", 3))
  _ = (order(shop.cy, "Grille", 4), order(shop.bo, "Grille", 5))
  block(shop.lead, 1, 8)
  shop
}

// Ann's Grille is blocked until the 2nd. Bo's and Cy's Housings don't fit in the wait, but the
// lead's Grille, which is last, does.
pub fn stuck_grille() -> Shop {
  shop = open_shop()
  _ = (order(shop.ann, "Grille", 2), order(shop.bo, "Housing", 4))
  _ = (order(shop.cy, "Housing", 2), order(shop.lead, "Grille", 1))
  expect finishes(shop.ann) == [1, 3, 5, 8]
  block(shop.lead, 1, 2)
  shop
}
