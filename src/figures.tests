// What happens to an open request when the lead's new figures leave it with nobody to ask.
import calls { Edit, Seen }
import server/scenarios { TestClient, checkpoint, kill, start, wait }
import ../share/calendar { DailyHours, Spell, Week }
import ./answers
import ./capacity
import ./main { march, play }
import ./notices { news }
import ./shop {
  Shop, agree, ask, cancel, estimate, finishes, numbers, open_shop, order, own_setbacks,
  rush_request, summary,
}
import ./requests

with scenarios

fn set_daily_hours(lead: TestClient, daily_hours: DailyHours) {
  week = lead.send(Server.capacity.show()).calendar.week
  _ = lead.send(Server.capacity.set_week(Edit.of(week, Week { ..week, daily_hours })))
}

// Cy's request, to which Ann has agreed and Bo hasn't.
fn waiting_for_bo() -> (Shop, Text) {
  shop = open_shop()
  id = rush_request(shop)
  agree(shop.ann, id)
  (shop, id)
}

test "a slip in the day's hours moves nothing, and once it's corrected, Bo is asked again" {
  play(() => {
    (Shop { lead, bo, cy, .. }, id) = waiting_for_bo()
    since = checkpoint()
    set_daily_hours(lead, 80)
    expect numbers(cy) == [1, 2, 3, 4] and summary(cy, id).waiting_for == ["cy"]
    expect news("cy", since).size == 1

    set_daily_hours(lead, 8)
    expect numbers(cy) == [1, 2, 3, 4] and summary(cy, id).waiting_for == ["bo"]
    agree(bo, id)
    expect numbers(cy) == [4, 1, 2, 3] and finishes(cy) == [1, 2, 3, 4]
  })
}

test "after overtime, a request waits through an order and a restart for its asker's own yes" {
  play(() => {
    (Shop { lead, ann, bo, cy }, id) = waiting_for_bo()
    since = checkpoint()
    usual = Spell { last: march(1), hours: 8, note: "" }
    _ = lead.send(Server.capacity.set_days(march(1), Edit.of(usual, Spell { ..usual, hours: 24 })))
    expect numbers(cy) == [1, 2, 3, 4]

    _ = order(ann, "Grille", 31)
    kill()
    start([])
    expect numbers(cy) == [1, 2, 3, 4, 5] and news("cy", since).size == 1

    for other in [lead, ann, bo] { expect agree(other, id) fails e and e.kind is :forbidden }
    agree(cy, id)
    expect numbers(cy) == [4, 1, 2, 3, 5] and finishes(cy) == [1, 1, 1, 2, 3]
  })
}

test "a night doesn't move it, and nor does a yes that arrives after the slip is corrected" {
  play(() => {
    (Shop { lead, cy, .. }, id) = waiting_for_bo()
    set_daily_hours(lead, 80)
    wait(24h)
    expect numbers(cy) == [1, 2, 3, 4] and summary(cy, id).waiting_for == ["cy"]

    late_yes = Server.answers.agree(id, Seen.of(own_setbacks(cy, id)), "")
    since = checkpoint()
    set_daily_hours(lead, 8)
    expect cy.send(late_yes) fails e and e.kind is :forbidden
    expect numbers(cy) == [1, 2, 3, 4] and summary(cy, id).waiting_for == ["ann", "bo"]
    expect news("ann", since).size == 1 and news("bo", since).size == 1
    expect cy.send(Server.requests.show(id)).affected.map(it => it.setback.becomes)
      == [march(3), march(4)]
  })
}

test "a request that a cancellation clears still goes through by itself" {
  play(() => {
    (Shop { bo, cy, .. }, id) = waiting_for_bo()
    cancel(bo, 2)
    expect numbers(cy) == [4, 1, 3] and summary(cy, id).outcome is :moved
  })
}

test "a slip in a job's hours moves nothing" {
  play(() => {
    Shop { lead, ann, cy, .. } = open_shop()
    _ = (order(ann, "Bracket", 1), order(cy, "Housing", 2))
    id = ask(cy, 2, ahead_of: 1)
    estimate(lead, 2, 1.6)
    expect numbers(cy) == [1, 2]
    estimate(lead, 2, 16)
    expect numbers(cy) == [1, 2] and finishes(cy) == [1, 3]
    expect summary(cy, id).waiting_for == ["ann"]
  })
}
