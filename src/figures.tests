// What happens to an open request when the lead's new figures leave it with nobody to ask.
import calls { Edit, Seen }
import tasks
import test_tabs { css }
import server/scenarios { becomes_true, checkpoint, kill, start, wait }
import ../share/calendar { Week }
import ./answers
import ./bench
import ./capacity
import ./main { march, play }
import ./shop {
  Shop, agree, ask, block, cancel, closing, estimate, finishes, half_agreed, lift, news, numbers,
  open_shop, order, own_setbacks, set_daily_hours, set_hours_on, set_need_by, set_part_hours,
  set_workdays, set_zone, summary,
}
import ./requests

with scenarios

test "a slip in the day's hours moves nothing, and once it's corrected, Bo is asked again" {
  play(() => {
    (Shop { lead, bo, cy, .. }, id) = half_agreed(by: :ann)
    since = checkpoint()
    set_daily_hours(lead, 80)
    expect numbers(cy) == [1, 2, 3, 4] and summary(cy, id).waiting_for == ["cy"]
    expect news("cy", since).size == 1

    set_daily_hours(lead, 8)
    expect numbers(cy) == [1, 2, 3, 4] and summary(cy, id).waiting_for == ["bo"]
    agree(bo, id)
    expect numbers(cy) == [4, 1, 2, 3] and finishes(cy) == [1, 2, 3, 4]
  })
}

test "after overtime, a request waits through an order and a restart for its asker's own yes" {
  play(() => {
    (Shop { lead, ann, bo, cy }, id) = half_agreed(by: :ann)
    since = checkpoint()
    set_hours_on(lead, 1, 24)
    expect numbers(cy) == [1, 2, 3, 4]

    _ = order(ann, "Grille", 31)
    kill()
    start([])
    expect numbers(cy) == [1, 2, 3, 4, 5] and news("cy", since).size == 1

    for other in [lead, ann, bo] { expect agree(other, id) fails e and e.kind is :forbidden }
    agree(cy, id)
    expect numbers(cy) == [4, 1, 2, 3, 5] and finishes(cy) == [1, 1, 1, 2, 3]
  })
}

test "a night doesn't move it, and nor does a yes that arrives after the slip is corrected" {
  play(() => {
    (Shop { lead, cy, .. }, id) = half_agreed(by: :ann)
    set_daily_hours(lead, 80)
    wait(24h)
    expect numbers(cy) == [1, 2, 3, 4] and summary(cy, id).waiting_for == ["cy"]

    late_yes = Server.answers.agree(id, Seen.of(own_setbacks(cy, id)), "")
    since = checkpoint()
    set_daily_hours(lead, 8)
    expect cy.send(late_yes) fails e and e.kind is :forbidden
    expect numbers(cy) == [1, 2, 3, 4] and summary(cy, id).waiting_for == ["ann", "bo"]
    expect news("ann", since).size == 1 and news("bo", since).size == 1
    expect cy.send(Server.requests.show(id)).affected.map(it => it.setback.becomes)
      == [march(3), march(4)]
  })
}

test "a request that a cancellation clears still goes through by itself" {
  play(() => {
    (Shop { bo, cy, .. }, id) = half_agreed(by: :ann)
    cancel(bo, 2)
    expect numbers(cy) == [4, 1, 3] and summary(cy, id).outcome is :moved
  })
}

test "a slip in a job's hours moves nothing" {
  play(() => {
    Shop { lead, ann, cy, .. } = open_shop()
    _ = (order(ann, "Bracket", 1), order(cy, "Housing", 2))
    id = ask(cy, 2, ahead_of: 1)
    estimate(lead, 2, 1.6)
    expect numbers(cy) == [1, 2]
    estimate(lead, 2, 16)
    expect numbers(cy) == [1, 2] and finishes(cy) == [1, 3]
    expect summary(cy, id).waiting_for == ["ann"]
  })
}

test "a block that leaves nobody to ask holds the request, until it's lifted" {
  play(() => {
    (Shop { lead, cy, .. }, id) = half_agreed(by: :ann)
    block(lead, 2, 8)
    expect numbers(cy) == [1, 2, 3, 4] and finishes(cy) == [1, 8, 2, 3]
    expect summary(cy, id).standing is :held and summary(cy, id).waiting_for == ["cy"]
    lift(lead, 2)
    expect numbers(cy) == [1, 2, 3, 4] and summary(cy, id).waiting_for == ["bo"]

    // Blocking the asker's own job ends the request, whether or not it's held.
    if each(false, true) { block(lead, 2, 8) }
    block(lead, 4, 3)
    expect numbers(cy) == [1, 2, 3, 4] and summary(cy, id).outcome is :blocked
  })
}

type Figure = part_hours | workdays | usual_day | time_zone

test "every other kind of figure leaves the request to its asker too" {
  play(() => {
    Shop { lead, ann, cy, .. } = open_shop()

    // Ann's part would wait for Thursday, as the shop never works on Tuesday and is shut on the
    // 3rd.
    set_workdays(lead, [:monday, :wednesday, :thursday])
    _ = lead.send(closing(march(3), march(3)))
    _ = (order(ann, "Grille", 3), order(cy, "Grille", 1))
    set_hours_on(lead, 4, 16)
    id = ask(cy, 2, ahead_of: 1)
    wait(7h)
    expect summary(cy, id).waiting_for == ["ann"]

    match each(Figure.all) {
      :part_hours => set_part_hours(lead, "Grille", 4)
      :workdays => set_workdays(lead, Week {}.workdays)
      :usual_day => lead.send(Server.capacity.reset_days(march(3), march(3)))

      // Monday is over in Tokyo, so both jobs finish on Thursday in either order.
      :time_zone => set_zone(lead, "Asia/Tokyo")
    }

    expect numbers(cy) == [1, 2] and summary(cy, id).waiting_for == ["cy"]
  })
}

test "Start lets a request through, though it fixes a job's hours and forgets a past special day" {
  play(() => {
    Shop { lead, ann, bo, cy } = open_shop()
    _ = lead.send(closing(march(1), march(1)))
    _ = (order(ann, "Grille", 2), order(bo, "Grille", 31), order(cy, "Grille", 2))
    wait(24h)
    _ = ask(cy, 3, ahead_of: 1)
    lead.send(Server.bench.start(1))
    expect numbers(cy) == [1, 3, 2]
  })
}

test "the asker is mailed once however the figures go on changing, and can withdraw" {
  play(() => {
    (Shop { lead, bo, cy, .. }, id) = half_agreed(by: :ann)
    since = checkpoint()
    set_daily_hours(lead, 80)
    set_daily_hours(lead, 40)
    cancel(bo, 2)
    set_need_by(cy, 4, 2)
    wait(24h)
    expect news("cy", since) == [
      "The shop's figures have changed and nobody is left to ask, so moving up your Grille needs your answer.",
    ]

    cy.send(Server.answers.withdraw(id))
    expect numbers(cy) == [1, 3, 4] and summary(cy, id).outcome is :withdrawn
  })
}

test "a lead who shrinks their own job is mailed, and has to say yes like anyone else" {
  play(() => {
    Shop { lead, ann, .. } = open_shop()
    _ = (order(ann, "Bracket", 1), order(lead, "Housing", 2))
    (id, since) = (ask(lead, 2, ahead_of: 1), checkpoint())
    estimate(lead, 2, 1.6)
    expect numbers(ann) == [1, 2] and news("admin", since).size == 1
    agree(lead, id)
    expect numbers(ann) == [2, 1]
  })
}

test "an asker who was awaited for their own parts is told of a hold, and of its end" {
  play(() => {
    Shop { lead, ann, cy, .. } = open_shop()
    _ = (order(ann, "Grille", 1), order(cy, "Grille", 2), order(cy, "Grille", 1))
    id = ask(cy, 3, ahead_of: 1)
    since = checkpoint()
    estimate(lead, 3, 16)
    agree(ann, id)
    set_daily_hours(lead, 80)
    late_yes = Server.answers.agree(id, Seen.of(own_setbacks(cy, id)), "")
    set_daily_hours(lead, 8)
    expect news("cy", since).map(it => it.contains("nobody is left to ask")) == [false, true, false]
    expect cy.send(late_yes) fails e and e.message.contains("Your dates have changed")
    expect numbers(cy) == [1, 2, 3]
  })
}

test "if the asker's yes races with the correction, the job only moves if the yes came first" {
  play(() => {
    (Shop { lead, cy, .. }, id) = half_agreed(by: :ann)
    set_daily_hours(lead, 80)
    yes = Server.answers.agree(id, Seen.of([]), "")
    correction = Server.capacity.set_week(Edit.of(Week { daily_hours: 80 }, Week {}))
    statuses = simulate(only: [], () => tasks.map_index(2, i => {
      if i == 0 { cy.post_call(yes).status() } else { lead.post_call(correction).status() }
    }))

    outcome = (statuses, numbers(cy), summary(cy, id).waiting_for)
    expect outcome == ([200, 200], [4, 1, 2, 3], [])
      or outcome == ([403, 200], [1, 2, 3, 4], ["bo"])
  })
}

test "the asker's screens say that the figures have changed, and they go ahead" with test_tabs {
  play(() => {
    (Shop { lead, bo, cy, .. }, id) = half_agreed(by: :ann)
    bos_tab = bo.open_tab("/requests/{id}")
    set_daily_hours(lead, 80)
    expect becomes_true(3s, () => bos_tab.texts(css(".standing")) == ["Waiting for cy."])
    expect not bos_tab.is_visible("Yes, go ahead")

    changed = "The shop's figures have changed, and nobody is left to ask."
    tab = cy.open_tab("/requests")
    expect tab.texts(css("nav .badge, h2")) == ["1", "For you to answer"]
    expect tab.has_text(css(".list small"), changed)
    tab.visit("/")
    expect tab.is_visible("{changed} Do you still want to move up your Grille?")
    tab.click("See the new dates")
    expect tab.texts(css(".standing")) == ["{changed} Waiting for your answer."]
    expect tab.has_text(css(".answer-form"), "Your job stays put until you say yes.")
    expect tab.is_visible("Withdraw") and not tab.is_visible("No, I can't wait")
    tab.click("Yes, go ahead")
    expect tab.is_visible("The job has moved up.") and numbers(cy) == [4, 1, 2, 3]
  })
}
