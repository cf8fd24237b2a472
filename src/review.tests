// What happens to an open request as the queue changes around it.
import calls { Seen }
import server/scenarios { checkpoint, kill, start, wait }
import ./answers
import ./asking
import ./bench
import ./capacity
import ./main { march, play }
import ./people { id_of }
import ./queue
import ./requests
import ./shop {
  Shop, agree, ask, block, cancel, closing, estimate, finishes, half_agreed, lift, news, numbers,
  open_shop, order, own_setbacks, proposal, rush_request, set_need_by, set_zone, short_rush_request,
  summary,
}

with scenarios

type Growth = bigger_rush_job | bigger_job_ahead | holiday | earlier_deadline | day_passes

test "consent stops counting when the delay grows, whatever the cause" {
  play(() => {
    (shop, id) = half_agreed(by: :bo)
    match each(Growth.all) {
      :bigger_rush_job => estimate(shop.lead, 4, 9)
      :bigger_job_ahead => estimate(shop.lead, 1, 16)
      :holiday => _ = shop.lead.send(closing(march(3), march(3)))
      :earlier_deadline => set_need_by(shop.bo, 2, 1)
      :day_passes => wait(24h)
    }

    agree(shop.ann, id)
    expect summary(shop.cy, id).waiting_for == ["bo"] and numbers(shop.cy) == [1, 2, 3, 4]
    agree(shop.bo, id)
    expect numbers(shop.cy) == [4, 1, 2, 3]
  })
}

test "consent stands through changes that leave the delay no greater" {
  play(() => {
    (shop, id) = half_agreed(by: :bo)
    estimate(shop.lead, 4, 6)
    estimate(shop.lead, 3, 40)
    _ = order(shop.bo, "Housing", 1)
    agree(shop.ann, id)
    expect numbers(shop.cy) == [4, 1, 2, 3, 5]
  })
}

test "consent stands overnight if the shop keeps to schedule" {
  play(() => {
    Shop { lead, ann, bo, cy } = open_shop()
    _ = (order(lead, "Housing", 9), order(ann, "Grille", 3), order(bo, "Grille", 4))
    lead.send(Server.bench.start(1))
    id = ask(cy, order(cy, "Grille", 3), ahead_of: 2)
    agree(bo, id)
    wait(24h)
    agree(ann, id)
    expect numbers(cy) == [1, 4, 2, 3]
  })
}

test "consent that has lapsed doesn't come back when the delay shrinks again" {
  play(() => {
    (shop, id) = half_agreed(by: :bo)
    estimate(shop.lead, 4, 16)
    estimate(shop.lead, 4, 8)
    expect summary(shop.cy, id).waiting_for == ["ann", "bo"]
  })
}

test "nobody agrees to a delay that grew while their screen was open" {
  play(() => {
    (shop, id) = half_agreed(by: :bo)
    one_day_late = Seen.of(own_setbacks(shop.ann, id))
    estimate(shop.lead, 4, 40)
    expect shop.ann.send(Server.answers.agree(id, one_day_late, "")) fails e
      and e.message.contains("Your dates have changed")
  })
}

test "someone who is newly hurt is asked too, and someone who no longer is isn't" {
  play(() => {
    (shop, id) = half_agreed(by: :bo)
    set_need_by(shop.lead, 3, 3)
    expect summary(shop.cy, id).waiting_for == ["ann", "Admin"]
    set_need_by(shop.ann, 1, 2)
    expect summary(shop.ann, id).waiting_for == ["Admin"]
    expect shop.ann.send(Server.answers.withhold_consent(id, "")) fails e and e.kind is :forbidden
  })
}

test "agreeing to two requests isn't agreeing to both delays together" {
  play(() => {
    Shop { lead, ann, bo, cy } = open_shop()
    _ = (order(ann, "Grille", 1), order(lead, "Grille", 2))
    _ = (order(bo, "Grille", 31), order(cy, "Grille", 31))
    (bos, cys) = (ask(bo, 3, ahead_of: 1), ask(cy, 4, ahead_of: 1))
    agree(ann, bos)
    agree(ann, cys)
    agree(lead, bos)
    expect numbers(ann) == [3, 1, 2, 4]
    expect summary(cy, cys).waiting_for == ["ann", "Admin"]
  })
}

test "a waiting request doesn't make another of the asker's parts late without their say" {
  play(() => {
    Shop { ann, cy, .. } = open_shop()
    _ = (order(cy, "Grille", 2), order(ann, "Grille", 2), order(cy, "Grille", 9))
    id = ask(cy, 3, ahead_of: 2)

    // This hurts nobody, but Cy's job 3 would now pass his job 1 too, and make it late.
    _ = ask(ann, 2, ahead_of: 1)
    expect numbers(cy) == [2, 1, 3] and summary(cy, id).waiting_for == ["cy"]
    agree(cy, id)
    expect numbers(cy) == [3, 2, 1]
  })
}

test "one change can let two requests through, the older first" {
  play(() => {
    Shop { ann, bo, cy, .. } = open_shop()
    _ = (order(ann, "Grille", 1), order(bo, "Grille", 31), order(cy, "Grille", 31))
    _ = (ask(cy, 3, ahead_of: 1), ask(bo, 2, ahead_of: 1))
    set_need_by(ann, 1, 31)
    expect numbers(ann) == [3, 2, 1]
  })
}

test "a request stops short of a job that's started meanwhile, and ends with nothing to pass" {
  play(() => {
    shop = open_shop()
    id = rush_request(shop)
    set_need_by(shop.lead, 3, 3)
    shop.lead.send(Server.bench.start(1))
    expect summary(shop.cy, id).waiting_for == ["bo", "Admin"]
    shop.lead.send(Server.bench.start(2))
    shop.lead.send(Server.bench.start(3))
    expect summary(shop.cy, id).outcome is :overtaken and numbers(shop.cy) == [1, 2, 3, 4]
  })
}

test "a request ends if its job is cancelled" {
  play(() => {
    (shop, id) = half_agreed(by: :bo)
    cancel(shop.cy, 4)
    expect summary(shop.ann, id).outcome is :overtaken
    expect shop.ann.send(Server.requests.open()).is_empty()
  })
}

test "blocking a job ends its request for good, and it can't ask again while it's blocked" {
  play(() => {
    (Shop { lead, ann, cy, .. }, id) = half_agreed(by: :bo)
    to_front = Seen.of(proposal(cy, 4, ahead_of: 1))
    since = checkpoint()
    block(lead, 4, 3)
    expect summary(cy, id).outcome is :blocked and numbers(cy) == [1, 2, 3, 4]
    expect news("cy", since)
      .has("A blocked job can't move up, so your request for Grille has ended.")
    expect agree(ann, id) fails e and e.message == "This request has already ended."

    expect cy.send(Server.asking.ask(to_front, "Rush")) fails e
      and e.message == "That job is blocked, so it can't move up."
    expect not cy.send(Server.queue.list())[3].may_move_up
    expect cy.send(Server.asking.plan(4)).places.is_empty()

    lift(lead, 4)
    expect summary(cy, id).outcome is :blocked
    _ = ask(cy, 4, ahead_of: 1)
  })
}

test "requests are reviewed at midnight in the shop's own zone" {
  play(() => {
    // A scene begins at 09:00 in UTC.
    (zone, until_midnight) =
      each(("Asia/Tokyo", 6h), ("Asia/Kolkata", 570m), ("America/Los_Angeles", 23h))
    shop = open_shop()
    set_zone(shop.lead, zone)
    id = rush_request(shop)
    agree(shop.bo, id)
    wait(until_midnight - 1m)
    expect summary(shop.cy, id).waiting_for == ["ann"]

    since = checkpoint()
    wait(2m)
    expect summary(shop.cy, id).waiting_for == ["ann", "bo"]
    expect news("bo", since)
      == ["Your delay has grown, so cy (cy@example.com) asks again to go ahead with Grille."]
  })
}

test "a midnight that the server was down for is made up" {
  play(() => {
    (shop, id) = half_agreed(by: :bo)
    kill()
    wait(48h)
    start([])
    wait(1s)
    expect summary(shop.cy, id).waiting_for == ["ann", "bo"]
  })
}

test "a time zone where it's still yesterday doesn't give the shop that day's hours twice" {
  play(() => {
    Shop { lead, ann, bo, cy } = open_shop()
    _ = (order(ann, "Housing", 2), order(bo, "Grille", 3), order(cy, "Grille", 3))
    lead.send(Server.bench.start(1))
    id = ask(cy, 3, ahead_of: 2)

    // It's then 01:00 on Tuesday in UTC, and 17:00 on Monday in Los Angeles.
    wait(16h)
    set_zone(lead, "America/Los_Angeles")
    for today in [1, 2] {
      expect lead.send(Server.capacity.show()).today == march(today)
      expect summary(cy, id).waiting_for == ["bo"] and finishes(cy) == [2, 3, 4]
      wait(16h)
    }
  })
}

test "a request waits for someone whose account is disabled, until a lead cancels their job" {
  play(() => {
    shop = open_shop()
    id = short_rush_request(shop)
    shop.lead.send(Server.people.set_disabled(id_of(shop.lead, "ann"), true))
    agree(shop.bo, id)
    expect summary(shop.cy, id).waiting_for == ["ann"] and numbers(shop.cy) == [1, 2, 3]
    cancel(shop.lead, 1)
    expect numbers(shop.cy) == [3, 2] and finishes(shop.cy) == [1, 2]
  })
}
