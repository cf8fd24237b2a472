import tasks
import test_tabs { css }
import server/scenarios { becomes_true, kill, start, wait }
import ./account { joined }
import ./bench
import ./main { play }
import ./requests
import ./shop {
  Shop, agree, ask, date_changes, estimate, numbers, open_shop, order, own_setbacks, put_backs,
  rush_request, summary,
}

with scenarios

test "a job moves when the last of those it would make late agrees" {
  play(() => {
    shop = open_shop()
    id = rush_request(shop)
    expect summary(shop.cy, id).waiting_for == ["ann", "bo"]
    agree(shop.bo, id)
    expect summary(shop.cy, id).waiting_for == ["ann"] and numbers(shop.cy) == [1, 2, 3, 4]
    expect agree(shop.bo, id) fails e and e.message == "You've already agreed."
    agree(shop.ann, id)
    expect summary(shop.cy, id).outcome is :moved and numbers(shop.cy) == [4, 1, 2, 3]
    expect shop.ann.send(Server.answers.withhold_consent(id, "")) fails e
      and e.message == "This request has already ended."
  })
}

test "one refusal ends a request, even from someone who had agreed" {
  play(() => {
    shop = open_shop()
    id = rush_request(shop)
    agree(shop.bo, id)
    shop.bo.send(Server.answers.withhold_consent(id, "On second thoughts, no."))
    expect agree(shop.ann, id) fails e and e.message == "This request has already ended."
    expect summary(shop.cy, id).outcome is :declined and numbers(shop.cy) == [1, 2, 3, 4]

    // Consent to one request isn't consent to the next.
    expect summary(shop.cy, ask(shop.cy, 4, ahead_of: 2)).waiting_for == ["bo"]
  })
}

test "only the asker withdraws a request, and only those it would hurt answer it" {
  play(() => {
    shop = open_shop()
    id = rush_request(shop)
    anns_dates = Seen.of(own_setbacks(shop.ann, id))
    for (person, refusal) in [
      (copy shop.cy, "your own request"),
      (copy shop.lead, "doesn't need your answer"),
    ] {
      expect person.send(Server.answers.agree(id, anns_dates, "")) fails e
        and e.message.contains(refusal)
      expect person.send(Server.answers.withhold_consent(id, "")) fails e
        and e.message.contains(refusal)
    }

    expect shop.bo.send(Server.answers.agree(id, anns_dates, "")) fails e
      and e.code == "changed_elsewhere"
    for person in [copy shop.ann, copy shop.lead] {
      expect person.send(Server.answers.withdraw(id)) fails e
        and e.message == "That isn't your request."
    }

    shop.cy.send(Server.answers.withdraw(id))
    expect summary(shop.ann, id).outcome is :withdrawn
  })
}

test "a colleague who is passed but stays on time isn't shown the request" {
  play(() => {
    Shop { ann, bo, cy, .. } = open_shop()
    _ = (order(ann, "Grille", 1), order(bo, "Grille", 3), order(cy, "Grille", 1))
    id = ask(cy, 3, ahead_of: 1)
    expect ann.send(Server.requests.open()).map(it => it.standing.needs_answer()) == [true]
    for outsider in [copy bo, joined("di")] {
      expect outsider.send(Server.requests.open()).is_empty()
      expect outsider.send(Server.requests.show(id)) fails e and e.kind is :not_found
      expect outsider.send(Server.answers.withhold_consent(id, "")) fails e and e.kind is :not_found
    }

    agree(ann, id)
    expect bo.send(Server.requests.ended()).is_empty()
      and ann.send(Server.requests.ended()).size == 1
  })
}

test "two people who agree at the same time move the job once" {
  play(() => {
    simulate(only: [], () => {
      shop = open_shop()
      id = rush_request(shop)
      people = [copy shop.ann, copy shop.bo]
      _ = tasks.map_index(2, i => agree(people[i], id))
      expect numbers(shop.cy) == [4, 1, 2, 3] and put_backs(shop.ann, 1) == [("cy", 4, 1, 2)]
    })
  })
}

test "if the last consent races with the lead's Start, nothing passes the started job" {
  play(() => {
    simulate(only: [], () => {
      shop = open_shop()
      id = rush_request(shop)
      agree(shop.bo, id)
      agreeing = Server.answers.agree(id, Seen.of(own_setbacks(shop.ann, id)), "")
      statuses = tasks.map_index(2, i => {
        if i == 0 {
          shop.ann.post_call(agreeing).status()
        } else {
          shop.lead.post_call(Server.bench.start(1)).status()
        }
      })

      // Once job 1 has started, Bo's consent is enough for job 4 to go next.
      expect (statuses, numbers(shop.cy)) == ([200, 403], [4, 1, 2, 3])
        or (statuses, numbers(shop.cy)) == ([403, 200], [1, 4, 2, 3])
      expect put_backs(shop.ann, 1).size == if statuses[0] == 200 { 1 } else { 0 }
      expect put_backs(shop.bo, 2) == [("cy", 4, 2, 3)]
    })
  })
}

test "consent outlasts a restart, and is saved once even if the server crashes" {
  play(() => {
    shop = open_shop()
    id = rush_request(shop)
    agree(shop.bo, id)
    kill()
    start([])

    same_call = shop.ann.with_header("idempotency-key", "k1")
    agreeing = Server.answers.agree(id, Seen.of(own_setbacks(shop.ann, id)), "")
    _ = simulate(() => same_call.post_call(agreeing))
    same_call.send(agreeing)
    expect numbers(shop.cy) == [4, 1, 2, 3]
    kinds = shop.cy.send(Server.requests.show(id)).conversation.map(said => said.kind)
    expect kinds == [:asked, :agreed, :agreed, :moved]
    expect put_backs(shop.ann, 1) == [("cy", 4, 1, 2)]
  })
}

// ## Through the page

test "colleagues read a request and agree, while the asker watches" with test_tabs {
  play(() => {
    shop = open_shop()
    address = "/requests/{rush_request(shop)}"
    (ann, bo, cy) =
      (shop.ann.open_tab(address), shop.bo.open_tab(address), shop.cy.open_tab(address))
    expect date_changes(bo) == [
      "Grille", "Thu, Mar 4", "3 days late", "Mon, Mar 1", "On time",
      "Your Grille", "Tue, Mar 2", "On time", "Wed, Mar 3", "1 day late",
      "ann's Grille", "Mon, Mar 1", "On time", "Tue, Mar 2", "1 day late",
    ]
    expect not cy.is_visible("Yes, go ahead") and not bo.is_visible("Withdraw")

    bo.type("Add a word (optional)", "Good luck!")
    bo.click("Yes, go ahead")
    expect becomes_true(3s, () => cy.texts(css(".answer")) == ["Waiting", "Agreed"])
    expect cy.is_visible("Good luck!") and bo.is_visible("You've agreed")

    wait(1s)
    ann.click("Yes, go ahead")
    expect becomes_true(3s, () => cy.is_visible("The job has moved up."))
    expect cy.texts(css(".said"))
      == ["cy asked to go ahead.", "bo agreed.", "ann agreed.", "cy's job moved up."]
  })
}

test "someone whose delay has grown sees what they had agreed to, and says no" with test_tabs {
  play(() => {
    shop = open_shop()
    id = rush_request(shop)
    agree(shop.bo, id)
    estimate(shop.lead, 4, 16)
    tab = shop.bo.open_tab("/requests/{id}")
    expect tab.texts(css(".answer")) == ["Asked again", "Waiting"]
    expect tab.texts(css(".earlier"))
      == ["The earlier consent was for Tue, Mar 2 → Wed, Mar 3, 1 day late. It no longer counts."]
    tab.click("No, I can't wait")
    expect tab.texts(css(".answer")) == ["Said no", "No answer"]
  })
}

test "Yes is stopped once if the dates changed under the person's eyes" with test_tabs {
  play(() => {
    shop = open_shop()
    id = rush_request(shop)
    tab = shop.bo.open_tab("/requests/{id}")
    estimate(shop.lead, 4, 24)
    wait(2s)
    tab.click("Yes, go ahead")
    expect tab.has_text(css("body"), "has changed since")
      and summary(shop.cy, id).waiting_for == ["ann", "bo"]
    tab.click("Yes, go ahead")
    expect summary(shop.cy, id).waiting_for == ["ann"]
  })
}

test "an asker whose own delay has grown is asked, and goes ahead" with test_tabs {
  play(() => {
    Shop { lead, ann, cy, .. } = open_shop()
    _ = (order(ann, "Grille", 1), order(cy, "Grille", 2), order(cy, "Grille", 1))
    id = ask(cy, 3, ahead_of: 1)
    expect summary(cy, id).waiting_for == ["ann"]
    estimate(lead, 3, 16)
    agree(ann, id)
    expect cy.send(Server.answers.withhold_consent(id, "")) fails e and e.kind is :forbidden

    tab = cy.open_tab("/")
    expect tab.is_visible("Moving up your Grille would now cost your other parts more.")
    tab.click("See what it costs you")
    expect tab.texts(css(".answer")) == ["Asked again", "Agreed"]
    expect tab.is_visible("Withdraw") and not tab.is_visible("No, I can't wait")
    tab.click("Yes, go ahead")
    expect tab.is_visible("The job has moved up.") and numbers(cy) == [3, 1, 2]
  })
}

test "the asker withdraws a request" with test_tabs {
  play(() => {
    shop = open_shop()
    tab = shop.cy.open_tab("/requests/{rush_request(shop)}")
    tab.click("Withdraw")
    tab.click("Withdraw it")
    expect tab.is_visible("The request was withdrawn.")
  })
}
