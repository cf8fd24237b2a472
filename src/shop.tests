// A small shop for scenes to begin from, and the steps that they share. It works 8 hours a day,
// Monday to Friday.
import calls { CallError, Edit, ExportCall, Seen }
import test_tabs { BrowserTab, css }
import time { Date }
import server/scenarios { Checkpoint, TestClient, checkpoint, wait }
import ../share/calendar { Calendar, DailyHours, DayNote, SpecialHours, Spell, Week, Workdays }
import ../share/setback { Setback }
import ./account { joined, signed_in }
import ./answers
import ./asking { Proposal }
import ./bench { HoursLeft }
import ./blocks { BlockFields }
import ./capacity
import ./jobs
import ./main { march, play }
import ./orders { Order, Terms }
import ./parts { ListedPart, PartDetails }
import ./queue
import ./records { Note, PartHours, PartName }
import ./requests { Summary }

// ## Where a scene begins

pub data Shop { lead: TestClient, ann: TestClient, bo: TestClient, cy: TestClient }

pub fn open_shop() -> Shop {
  lead = signed_in("admin")
  add_part(lead, "Bracket", 4)
  add_part(lead, "Grille", 8)
  add_part(lead, "Housing", 16)
  Shop { lead, ann: joined("ann"), bo: joined("bo"), cy: joined("cy") }
}

// Has four jobs of a day each, due to finish from Monday the 1st to Thursday the 4th. Cy then asks
// for job 4 to go first. That would make Ann's job 1 and Bo's job 2 late, but not the lead's job 3.
pub fn rush_request(shop: Shop) -> Text {
  _ = (order(shop.ann, "Grille", 1), order(shop.bo, "Grille", 2), order(shop.lead, "Grille", 31))
  ask(shop.cy, order(shop.cy, "Grille", 1), ahead_of: 1)
}

// The same without the lead's job, so Cy's is job 3.
pub fn short_rush_request(shop: Shop) -> Text {
  _ = (order(shop.ann, "Grille", 1), order(shop.bo, "Grille", 2))
  ask(shop.cy, order(shop.cy, "Grille", 1), ahead_of: 1)
}

pub type Colleague = ann | bo

// A new shop with Cy's request, to which one colleague has agreed and the other hasn't answered.
pub fn half_agreed(
  by: Colleague,
  asking: fn(Shop) -> Text fails CallError = rush_request,
) -> (Shop, Text) {
  shop = open_shop()
  id = asking(shop)
  agree(if by is :ann { shop.ann } else { shop.bo }, id)
  (shop, id)
}

// Ann's Housing is blocked until the 8th, and has three Grilles behind it.
pub fn stuck_housing() -> Shop {
  shop = open_shop()
  _ = (order(shop.ann, "Housing", 12), order(shop.bo, "Grille", 3))
  _ = (order(shop.cy, "Grille", 4), order(shop.bo, "Grille", 5))
  block(shop.lead, 1, 8)
  shop
}

// Ann's Grille is blocked until the 2nd. Bo's and Cy's Housings don't fit in the wait, but the
// lead's Grille, which is last, does.
pub fn stuck_grille() -> Shop {
  shop = open_shop()
  _ = (order(shop.ann, "Grille", 2), order(shop.bo, "Housing", 4))
  _ = (order(shop.cy, "Housing", 2), order(shop.lead, "Grille", 1))
  expect finishes(shop.ann) == [1, 3, 5, 8]
  block(shop.lead, 1, 2)
  shop
}

// Bo's Housing doesn't fit in the day before Ann's Grille can be made.
pub fn idle_shop() -> Shop {
  shop = open_shop()
  _ = (order(shop.ann, "Grille", 31), order(shop.bo, "Housing", 31))
  block(shop.lead, 1, 2)
  shop
}

// Begins with jobs of the lead's own, so that each set-up has one to start and finish.
pub fn play_with_jobs(scene: fn()) {
  play(() => {
    lead = signed_in("admin")
    add_part(lead, "Jig", 1)
    for _ in 0..2 { _ = order(lead, "Jig", 31) }
    scene()
  })
}

// ## Parts and hours

pub fn add_part(lead: TestClient, name: PartName, hours: PartHours) {
  _ = lead.send(Server.parts.add(PartDetails { name, hours }))
}

fn listed_part(client: TestClient, name: Str) -> ListedPart {
  listed = client.send(Server.parts.list())
  listed.first_where(part => part.details.name == name) else panic("no part {name}")
}

pub fn part_id(client: TestClient, name: Str) -> Text { listed_part(client, name).id }

pub fn set_part_hours(lead: TestClient, name: Str, hours: PartHours) {
  ListedPart { id, details, .. } = listed_part(lead, name)
  _ = lead.send(Server.parts.change(id, Edit.of(details, PartDetails { ..details, hours })))
}

pub fn calendar_of(client: TestClient) -> Calendar { client.send(Server.capacity.show()).calendar }

pub fn set_daily_hours(lead: TestClient, daily_hours: DailyHours) {
  week = calendar_of(lead).week
  _ = lead.send(Server.capacity.set_week(Edit.of(week, Week { ..week, daily_hours })))
}

pub fn set_workdays(lead: TestClient, workdays: Workdays) {
  week = calendar_of(lead).week
  _ = lead.send(Server.capacity.set_week(Edit.of(week, Week { ..week, workdays })))
}

pub fn set_zone(lead: TestClient, zone: Text) {
  _ = lead.send(Server.capacity.set_zone(Edit.of<Text?>(calendar_of(lead).zone, zone)))
}

// Gives a day in March its own hours, or a run of days from it through `last`.
pub fn set_hours_on(
  lead: TestClient,
  day: Int,
  hours: SpecialHours,
  last: Int? = none,
  note: DayNote = "",
) {
  was = calendar_of(lead).spell_on(march(day))
  spell = Spell { last: march(last else day), hours, note }
  _ = lead.send(Server.capacity.set_days(march(day), Edit.of(was, spell)))
}

// The call that closes the shop, from a day that had its usual 8 hours.
pub fn closing(first: Date, last: Date) -> ExportCall<Spell> {
  usual = Spell { last: first, hours: 8, note: "" }
  Server.capacity.set_days(first, Edit.of(usual, Spell { last, hours: 0, note: "" }))
}

// ## Jobs

// Orders a part for a day in March, and returns the job's number.
pub fn order(designer: TestClient, part: Str, need_by: Int, quantity: Int = 1) -> Int {
  wanted = Order { part_id: part_id(designer, part), quantity, need_by: march(need_by) }
  designer.send(Server.orders.place(wanted))
}

pub fn set_need_by(client: TestClient, number: Int, day: Int) {
  terms = client.send(Server.jobs.show(number)).terms
  _ = client.send(Server.orders.change(number, Edit.of(terms, Terms {
    ..terms,
    need_by: march(day),
  })))
}

pub fn estimate(client: TestClient, number: Int, hours: HoursLeft) {
  queued = client.send(Server.jobs.show(number)).queued else panic("it has left the queue")
  _ = client.send(
    Server.bench.estimate(number, Edit.of(HoursLeft.of(queued.hours_left) else never, hours))
  )
}

pub fn cancel(client: TestClient, number: Int, reason: Str = "Not needed") {
  stage = client.send(Server.jobs.show(number)).stage
  client.send(Server.orders.cancel(number, Seen.of(stage), reason))
}

// What the lead's form would send, if they filled it in now.
pub fn block_change(
  lead: TestClient,
  number: Int,
  until: Date?,
  reason: Note = "No resin",
) -> ExportCall<BlockFields> {
  was = BlockFields(lead.send(Server.jobs.show(number)).block)
  Server.blocks.set(number, Edit.of(was, BlockFields { until, reason }))
}

pub fn block(lead: TestClient, number: Int, until: Int, reason: Note = "No resin") {
  _ = lead.send(block_change(lead, number, march(until), reason: reason))
}

pub fn lift(lead: TestClient, number: Int) {
  lead.send(Server.blocks.lift(number, Seen.of(lead.send(Server.jobs.show(number)).block)))
}

// ## Requests

// What the asker's screen would say about this move.
pub fn proposal(asker: TestClient, job: Int, ahead_of: Int) -> Proposal {
  cost = asker.send(Server.asking.cost(job, ahead_of)) else panic("it isn't offered")
  places = asker.send(Server.asking.plan(job)).places
  place = places.first_where(it => it.passed.number == ahead_of) else panic("it isn't listed")
  expect (place.finish, place.parts_hurt) == (cost.proposal.finish, cost.proposal.setbacks.size)
  cost.proposal
}

// Asks to move up, and returns the request's id.
pub fn ask(asker: TestClient, job: Int, ahead_of: Int, reason: Str = "The lab is booked.") -> Text {
  asker.send(Server.asking.ask(Seen.of(proposal(asker, job, ahead_of)), reason))
}

// What the request's screen would tell this person about their own parts.
pub fn own_setbacks(person: TestClient, id: Str) -> List<Setback> {
  person.send(Server.requests.show(id)).affected.filter(it => it.is_mine).map(it => it.setback)
}

pub fn agree(person: TestClient, id: Str) {
  person.send(Server.answers.agree(id, Seen.of(own_setbacks(person, id)), ""))
}

// ## Reading back

// The jobs' numbers, in the queue's order.
pub fn numbers(client: TestClient) -> List<Int> {
  client.send(Server.queue.list()).map(job => job.number)
}

// The days of the month on which they'll finish.
pub fn finishes(client: TestClient) -> List<Int> {
  client.send(Server.queue.list()).map(job => Int(job.finish.day))
}

pub fn summary(person: TestClient, id: Str) -> Summary {
  person.send(Server.requests.show(id)).summary
}

// Who went ahead and with which job, and the days in March before and after. The oldest is first.
pub fn put_backs(reader: TestClient, number: Int) -> List<(Text, Int, Int, Int)> {
  reader.send(Server.jobs.show(number)).history.reversed().filter_map(line => {
    :put_back(other, was, now) = line.what else return none
    (copy line.by, other, Int(was.day), Int(now.day))
  })
}

// Each job's title, and then its date and lateness before and after.
pub fn date_changes(tab: BrowserTab) -> List<Text> {
  tab.texts(css(".date-change > span > strong:first-child, .date-change .two-lines > *"))
}

// ## Mail

// Mail is sent in the background, a little after the change that caused it.
fn wait_for_mail() { wait(10s) }

// A plain `checkpoint` would count mail that's still on its way from earlier steps.
pub fn checkpoint_after_mail() -> Checkpoint {
  wait_for_mail()
  checkpoint()
}

// The first line of each mail that someone has been sent.
pub fn news(name: Str, since: Checkpoint) -> List<Text> {
  wait_for_mail()
  since.outgoing_calls("MAIL {name}@example.com").map(call => Text(call.body.lines()[0]))
}
