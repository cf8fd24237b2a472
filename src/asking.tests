import random
import test_tabs { BrowserTab, css }
import server/scenarios { TestClient, anonymous, becomes_true, wait }
import ./bench
import ./main { play }
import ./requests
import ./shop {
  Shop, agree, ask, date_changes, finishes, numbers, open_shop, order, proposal, set_need_by,
  stuck_grille, summary,
}

with scenarios

test "a move that makes nobody late happens at once" {
  play(() => {
    Shop { ann, bo, cy, .. } = open_shop()
    _ = (order(ann, "Grille", 1), order(bo, "Grille", 3), order(cy, "Grille", 2))
    _ = ask(cy, 3, ahead_of: 2, reason: "")
    expect numbers(cy) == [1, 3, 2] and finishes(cy) == [1, 2, 3]
  })
}

test "a move that only makes the asker's own part late happens at once" {
  play(() => {
    Shop { ann, .. } = open_shop()
    _ = (order(ann, "Grille", 1), order(ann, "Grille", 1))
    _ = ask(ann, 2, ahead_of: 1)
    expect numbers(ann) == [2, 1]
  })
}

test "a move that would make a colleague late waits, and needs a reason" {
  play(() => {
    Shop { ann, bo, .. } = open_shop()
    _ = (order(ann, "Grille", 1), order(bo, "Grille", 1))
    expect ask(bo, 2, ahead_of: 1, reason: " ") fails e and e.message.contains("why it can't wait")
    _ = ask(bo, 2, ahead_of: 1)
    expect numbers(bo) == [1, 2]
    expect ask(bo, 2, ahead_of: 1) fails e and e.message.contains("already asked")
  })
}

test "a waiting request goes through once it would no longer make anyone late" {
  play(() => {
    Shop { ann, bo, .. } = open_shop()
    _ = (order(ann, "Grille", 1), order(bo, "Grille", 1))
    _ = ask(bo, 2, ahead_of: 1)
    set_need_by(ann, 1, 2)
    expect numbers(bo) == [2, 1]
  })
}

test "nothing goes ahead of a started job, even from a screen that's out of date" {
  play(() => {
    Shop { lead, ann, bo, .. } = open_shop()
    _ = (order(ann, "Grille", 31), order(ann, "Grille", 31), order(bo, "Grille", 1))
    to_front = proposal(bo, 3, ahead_of: 1)
    lead.send(Server.bench.start(1))
    expect bo.send(Server.asking.ask(Seen.of(to_front), "Rush")) fails e
      and e.message == "That job has been started, so nothing can go ahead of it."
    expect bo.send(Server.asking.plan(3)).places.map(place => place.passed.number) == [2]
  })
}

test "a request that was made on dates that have since changed is refused" {
  play(() => {
    Shop { ann, bo, .. } = open_shop()
    _ = (order(ann, "Grille", 9), order(bo, "Grille", 1))
    harmless = proposal(bo, 2, ahead_of: 1)
    set_need_by(ann, 1, 1)
    expect bo.send(Server.asking.ask(Seen.of(harmless), "Rush")) fails e
      and e.message.contains("The queue has changed")
    expect numbers(bo) == [1, 2]
  })
}

test "only its owner asks for a job to move, and only upward" {
  play(() => {
    Shop { lead, ann, bo, .. } = open_shop()
    _ = (order(ann, "Grille", 9), order(bo, "Grille", 9), order(ann, "Grille", 9))
    upward = proposal(bo, 2, ahead_of: 1)
    for other in [ann, lead] {
      expect other.send(Server.asking.ask(Seen.of(upward), "Rush")) fails e
        and e.message == "That isn't your order."
    }

    expect anonymous().send(Server.asking.ask(Seen.of(upward), "Rush")) fails e
      and e.kind is :signed_out
    for ahead_of in [2, 3] {
      expect bo.send(Server.asking.ask(Seen.of(Proposal { ..upward, ahead_of }), "Rush")) fails e
        and e.message == "That job isn't ahead of yours."
    }
  })
}

test "a move that takes the wait before a blocked job needs the consent of one that's behind" {
  play(() => {
    Shop { lead, ann, bo, cy } = stuck_grille()
    id = ask(cy, 3, ahead_of: 1)
    expect summary(cy, id).waiting_for == ["ann", "bo", "Admin"]
    for person in each([ann, bo, lead], [lead, ann, bo], [bo, lead, ann]) {
      expect numbers(cy) == [1, 2, 3, 4]
      agree(person, id)
    }

    expect numbers(cy) == [3, 1, 2, 4] and finishes(cy) == [2, 3, 5, 8]
  })
}

test "the next job to start can ask to pass a blocked one" {
  play(() => {
    Shop { lead, .. } = stuck_grille()
    _ = ask(lead, 4, ahead_of: 1, reason: "")
    expect numbers(lead) == [4, 1, 2, 3] and finishes(lead) == [1, 2, 4, 8]
  })
}

// ## Through the page

test "a designer sees whom each move would hurt, and asks them" with test_tabs {
  play(() => {
    Shop { lead, ann, bo, cy } = open_shop()
    _ = (order(lead, "Grille", 1), order(ann, "Grille", 1), order(bo, "Grille", 3))
    _ = (order(ann, "Grille", 31), order(cy, "Grille", 3))
    lead.send(Server.bench.start(1))
    tab = cy.open_tab("/")
    expect not tab.is_visible("Move up job 4")
    tab.click("Move up job 5")

    // The shortest move that's in time is suggested.
    expect tab.is_checked("Ahead of job 3") and not tab.is_visible("Ahead of job 1")
    expect tab.texts(css(".your-finish"))
      == ["Yours: Tue, Mar 2", "Yours: Wed, Mar 3", "Yours: Thu, Mar 4"]
    expect tab.texts(css(".verdict")) == ["Would be 1 day late", "Stays on time"]
    expect tab.texts(css(".consent")) == ["This needs consent from bo."]

    tab.click("Ahead of job 2")
    expect tab.texts(css(".consent")) == ["This needs consent from ann and bo."]
    expect date_changes(tab) == [
      "Your Grille", "Fri, Mar 5", "2 days late", "Tue, Mar 2", "On time",
      "ann's Grille", "Tue, Mar 2", "1 day late", "Wed, Mar 3", "2 days late",
      "bo's Grille", "Wed, Mar 3", "On time", "Thu, Mar 4", "1 day late",
    ]

    tab.click("Ask to go ahead")
    expect tab.is_visible("Tell your colleagues why it can't wait.")
    tab.type("Why can't it wait?", "The noise lab is booked.")
    tab.click("Ask to go ahead")
    expect tab.is_visible("Waiting for ann and bo.") and tab.is_visible("The noise lab is booked.")
  })
}

test "behind a blocked job, each place shows its own cost" with test_tabs {
  play(() => {
    tab = stuck_grille().cy.open_tab("/jobs/3/move")
    expect tab.texts(css(".your-finish")) == ["Yours: Tue, Mar 2", "Yours: Thu, Mar 4"]
    expect tab.texts(css(".parts-hurt")) == ["Sets back 3 parts", "Sets back 1 part"]

    tab.click("Ahead of job 2")
    expect tab.texts(css(".verdict")) == ["Would be 4 days late"]
    expect date_changes(tab) == [
      "Your Housing", "Mon, Mar 8", "6 days late", "Thu, Mar 4", "2 days late",
      "bo's Housing", "Thu, Mar 4", "On time", "Mon, Mar 8", "4 days late",
    ]

    // The reason stays when another place is chosen.
    tab.type("Why can't it wait?", "The noise lab is booked.")
    tab.click("Ahead of job 1")
    expect tab.texts(css(".verdict")) == ["Would be 1 day late", "Would be 1 day late"]
    expect date_changes(tab) == [
      "Your Housing", "Mon, Mar 8", "6 days late", "Tue, Mar 2", "On time",
      "ann's Grille", "Tue, Mar 2", "On time", "Wed, Mar 3", "1 day late",
      "bo's Housing", "Thu, Mar 4", "On time", "Fri, Mar 5", "1 day late",
      "Admin's Grille", "Mon, Mar 1", "On time", "Mon, Mar 8", "7 days late",
    ]

    tab.click("Ask to go ahead")
    expect tab.is_visible("Waiting for ann, bo, and Admin.")
    expect tab.is_visible("The noise lab is booked.")
  })
}

test "asking is stopped once if the cost changed under the person's eyes" with test_tabs {
  play(() => {
    Shop { lead, bo, cy, .. } = stuck_grille()
    tab = cy.open_tab("/jobs/3/move")
    tab.type("Why can't it wait?", "The noise lab is booked.")
    set_need_by(bo, 2, 31)
    expect becomes_true(3s, () => tab.is_visible("This needs consent from ann and Admin."))
    tab.click("Ask to go ahead")
    expect tab.has_text(css("body"), "has changed since")
    expect lead.send(Server.requests.open()).is_empty()
    tab.click("Ask to go ahead")
    expect tab.is_visible("Waiting for ann and Admin.")
  })
}

test "a harmless move takes one press, even if its reply is lost" with test_tabs {
  play(() => {
    Shop { ann, bo, .. } = open_shop()
    _ = (order(ann, "Grille", 31), order(bo, "Grille", 1))
    tab = bo.open_tab("/jobs/2/move")
    tab.set_network(each(:ok, :lost_reply(1)))
    tab.click("Move up now")
    expect becomes_true(45s, () => tab.is_visible("The job has moved up."))
    expect numbers(bo) == [2, 1] and bo.send(Server.requests.ended()).size == 1
    tab.click("Job 2")
    expect tab.is_visible("bo moved it up from place 2 to place 1.")
  })
}

test "a move that would make the asker's own part late says so, but asks nobody" with test_tabs {
  play(() => {
    Shop { ann, .. } = open_shop()
    _ = (order(ann, "Grille", 1), order(ann, "Housing", 2))
    tab = ann.open_tab("/jobs/2/move")
    expect date_changes(tab)[5..]
      == ["Your Grille", "Mon, Mar 1", "On time", "Wed, Mar 3", "2 days late"]
    expect tab.is_visible("Move up now") and not tab.is_visible("Why can't it wait?")
  })
}

// ## A reason that's typed, and then not needed

const why = "Why can't it wait?"

// Cy's job 3 needs Ann's consent to pass job 1, and nobody's to pass Bo's job 2.
fn two_places() -> Shop {
  shop = open_shop()
  _ = (order(shop.ann, "Grille", 1), order(shop.bo, "Grille", 31), order(shop.cy, "Grille", 1))
  shop
}

// What the lead can read on the only request that there is.
fn words_said(lead: TestClient) -> List<Text> {
  listed = lead.send(Server.requests.open()) + lead.send(Server.requests.ended())
  said = lead.send(Server.requests.show(listed[0].id)).conversation
  said.map(it => it.words).filter(words => words != "")
}

test "Move up now sends no reason, and is never refused over one" with test_tabs {
  play(() => {
    Shop { lead, cy, .. } = two_places()
    tab = cy.open_tab("/jobs/3/move")
    tab.type(why, each("I broke the first one.", "x".repeat(501)))
    tab.click("Ahead of job 2")
    tab.click("Move up now")
    expect numbers(cy) == [1, 3, 2] and words_said(lead).is_empty()
    expect lead.open_tab("/jobs/2").texts(css(".history .written"))[0]
      == "cy went ahead with job 3 (Grille), putting this one back from Tue, Mar 2 to Wed, Mar 3."
  })
}

test "a reason that was too long is no longer complained of once nobody has to be asked"
    with test_tabs {
  play(() => {
    Shop { ann, cy, .. } = two_places()
    tab = cy.open_tab("/jobs/3/move")
    tab.type(why, "x".repeat(501))
    tab.click("Ask to go ahead")
    expect tab.is_visible("Keep it to 500 characters.")
    set_need_by(ann, 1, 31)
    expect becomes_true(3s, () => tab.is_visible("Move up now"))
    expect not tab.has_text(css("body"), "500 characters")
  })
}

test "a reason is still there when a place that needs it is chosen again" with test_tabs {
  play(() => {
    Shop { ann, cy, .. } = two_places()
    tab = cy.open_tab("/jobs/3/move")
    tab.type(why, "I broke the first one.")
    for place in ["Ahead of job 2", "Ahead of job 1"] { tab.click(place) }
    expect tab.value(why) == "I broke the first one."
    tab.click("Ask to go ahead")
    expect ann.open_tab(tab.address()).is_visible("I broke the first one.")
  })
}

type Doing =
  | type_a_reason
  | type_too_much
  | choose_job_1
  | choose_job_2
  | press_if_too_long
  | reload
  | leave_and_return
  | ann_changes_her_date

// Each run takes some seconds in Chromium, so there are only this many.
type Seed = Int where 0 <= it < 24

test "whatever was done on the move screen, it sends just the words that it shows" (seed: Seed)
    with test_tabs {
  set_time_limit(120s)
  play(() => {
    Shop { lead, ann, cy, .. } = two_places()
    tab = cy.open_tab("/jobs/3/move")
    tab.type(why, each("I broke the first one.", "x".repeat(501)))
    var anns_day = 1, rng = random.new(seed)
    for _ in 0..=seed % 6 {
      match Doing.all[rng.below(Doing.all.size)] {
        :type_a_reason => if tab.is_visible(why) { tab.type(why, "The lab is booked.") }
        :type_too_much => if tab.is_visible(why) { tab.type(why, "y".repeat(501)) }
        :choose_job_1 => tab.click("Ahead of job 1")
        :choose_job_2 => tab.click("Ahead of job 2")
        :press_if_too_long => if shown_words(tab).size > 500 { tab.click("Ask to go ahead") }
        :reload => tab.reload()
        :leave_and_return => for link in ["Queue", "Move up job 3"] { tab.click(link) }
        :ann_changes_her_date => {
          anns_day = if anns_day == 1 { 31 } else { 1 }
          set_need_by(ann, 1, anns_day)
        }
      }

      wait(2s)
    }

    (shown, is_asking) = (shown_words(tab), tab.is_visible("Ask to go ahead"))
    expect tab.is_visible(why) == is_asking
    button = if is_asking { "Ask to go ahead" } else { "Move up now" }
    tab.click(button)
    if tab.has_text(css("body"), "has changed since") { tab.click(button) }
    if is_asking and (shown == "" or shown.size > 500) {
      expect lead.send(Server.requests.open()).is_empty() and tab.is_visible(why)
    } else {
      expect tab.address().starts_with("/requests/") and words_said(lead).join("") == shown
    }
  })
}

fn shown_words(tab: BrowserTab) -> Text {
  if tab.is_visible(why) { tab.value(why) } else { "" }
}
