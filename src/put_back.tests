// The lines that a move leaves in the histories of the jobs that it puts back.
import calls { Seen }
import test_tabs { css }
import server/scenarios { TestClient, checkpoint, kill, start, wait }
import ./answers
import ./bench
import ./jobs
import ./main { play }
import ./people { invited }
import ./requests
import ./shop {
  Shop, agree, ask, block, cancel, estimate, finishes, half_agreed, news, numbers, open_shop, order,
  own_setbacks, put_backs, set_need_by, short_rush_request, stuck_grille,
}

with scenarios

fn reasons(reader: TestClient, number: Int) -> List<Text> {
  reader.send(Server.jobs.show(number)).history.reversed().filter_map(line => copy line.reason)
}

test "each job that a move puts back gets a line, late or not" {
  play(() => {
    (Shop { lead, ann, bo, cy }, id) = half_agreed(by: :ann)
    for number in 1..=4 { expect put_backs(lead, number).is_empty() }
    agree(bo, id)
    expect numbers(lead) == [4, 1, 2, 3]
    expect put_backs(ann, 1) == [("cy", 4, 1, 2)]
    expect put_backs(bo, 2) == [("cy", 4, 2, 3)]
    expect put_backs(lead, 3) == [("cy", 4, 3, 4)]
    for (reader, number) in [(copy ann, 1), (copy bo, 2), (copy lead, 3), (copy cy, 1)] {
      expect reasons(reader, number) == ["The lab is booked."]
    }

    expect cy.send(Server.jobs.show(4)).history.map(line => line.what)
      == [:moved_up(from: 4, to: 1), :ordered]
  })
}

test "the line and its link outlast both jobs, and a restart" with test_tabs {
  play(() => {
    (Shop { lead, ann, bo, cy }, id) = half_agreed(by: :ann)
    agree(bo, id)
    cancel(cy, 4)
    lead.send(Server.bench.start(1))
    lead.send(Server.bench.finish(1))
    kill()
    start([])

    tab = ann.open_tab("/jobs/1")
    expect tab.texts(css(".history div")) == [
      "Admin marked it done.",
      "Admin started it.",
      "cy went ahead with job 4 (Grille), putting this one back from Mon, Mar 1 to Tue, Mar 2: “The lab is booked.”",
      "ann ordered it.",
    ]
    tab.click("job 4 (Grille)")
    expect tab.address() == "/jobs/4" and tab.has_text(css("hgroup"), "Job 4, for cy")
  })
}

test "a refusal, an estimate, a block and a start leave no such line" {
  play(() => {
    (Shop { lead, bo, .. }, id) = half_agreed(by: :ann)
    bo.send(Server.answers.withhold_consent(id, ""))
    estimate(lead, 1, 16)
    block(lead, 1, 8)
    lead.send(Server.bench.start(2))
    expect numbers(lead) == [2, 1, 3, 4]
    for number in 1..=4 { expect put_backs(lead, number).is_empty() }
  })
}

test "a move that needs no consent and has no reason leaves a line, and sends no mail"
    with test_tabs {
  play(() => {
    Shop { ann, bo, .. } = open_shop()
    _ = (order(ann, "Grille", 31), order(bo, "Housing", 31))
    since = checkpoint()
    _ = ask(bo, 2, ahead_of: 1, reason: each("", " "))
    expect ann.open_tab("/jobs/1").texts(css(".history div")) == [
      "bo went ahead with job 2 (Housing), putting this one back from Mon, Mar 1 to Wed, Mar 3.",
      "ann ordered it.",
    ]
    expect news("ann", since).is_empty()
  })
}

test "a job that's passed but finishes on the same day gets no line" {
  play(() => {
    Shop { ann, bo, cy, .. } = open_shop()
    _ = (order(ann, "Bracket", 31), order(bo, "Bracket", 31), order(cy, "Bracket", 31))
    expect finishes(ann) == [1, 1, 2]
    _ = ask(cy, 3, ahead_of: 1, reason: "")
    expect put_backs(bo, 2) == [("cy", 3, 1, 2)] and put_backs(ann, 1).is_empty()
  })
}

test "a job that a move brings sooner gets no line" {
  play(() => {
    Shop { lead, ann, bo, cy } = open_shop()
    _ = (order(ann, "Housing", 31), order(bo, "Grille", 31), order(cy, "Housing", 31))
    _ = order(ann, "Grille", 31)
    block(lead, 1, 3)
    expect finishes(lead) == [4, 1, 8, 2]

    // Cy's Housing takes the wait, so the Grilles go after Ann's Housing.
    _ = ask(cy, 3, ahead_of: 2)
    expect numbers(lead) == [1, 3, 2, 4] and finishes(lead) == [4, 2, 5, 8]

    // Bo's takes half of it back, which leaves the other half for Ann's.
    _ = ask(bo, 2, ahead_of: 3)
    expect finishes(lead) == [4, 1, 8, 2]
    expect put_backs(ann, 4) == [("cy", 3, 2, 8)] and put_backs(cy, 3) == [("bo", 2, 2, 8)]
    expect put_backs(ann, 1).is_empty()
  })
}

test "moves that go through together each have their own lines, in order" {
  play(() => {
    Shop { lead, ann, bo, cy } = open_shop()
    _ = (order(ann, "Grille", 1), order(bo, "Grille", 31), order(cy, "Grille", 31))
    _ = (
      ask(bo, 2, ahead_of: 1, reason: "Fit check"),
      ask(cy, 3, ahead_of: 1, reason: "Noise test"),
    )
    set_need_by(ann, 1, 31)
    expect numbers(lead) == [3, 2, 1]
    expect put_backs(lead, 1) == [("bo", 2, 1, 2), ("cy", 3, 2, 3)]
    expect put_backs(lead, 2) == [("cy", 3, 1, 2)] and put_backs(lead, 3).is_empty()
    expect reasons(lead, 1) == ["Fit check", "Noise test"] and reasons(lead, 2) == ["Noise test"]

    // Cy's request was never put to Bo.
    expect reasons(bo, 1) == ["Fit check"] and reasons(ann, 1) == ["Fit check", "Noise test"]
  })
}

test "a job that isn't passed gets a line if the move takes the wait that it was filling" {
  play(() => {
    Shop { lead, ann, bo, cy } = stuck_grille()
    id = ask(cy, 3, ahead_of: 1)
    for person in [copy ann, copy bo, copy lead] { agree(person, id) }
    expect put_backs(lead, 1) == [("cy", 3, 2, 3)]
    expect put_backs(lead, 2) == [("cy", 3, 4, 5)]
    expect put_backs(lead, 4) == [("cy", 3, 1, 8)]
  })
}

test "the asker's own other job gets a line" {
  play(() => {
    Shop { ann, .. } = open_shop()
    _ = (order(ann, "Grille", 1), order(ann, "Grille", 1))
    _ = ask(ann, 2, ahead_of: 1)
    expect put_backs(ann, 1) == [("ann", 2, 1, 2)]
  })
}

test "someone who wasn't asked reads who put their job back, but not why" with test_tabs {
  play(() => {
    Shop { ann, bo, cy, .. } = open_shop()
    _ = (order(ann, "Grille", 1), order(bo, "Grille", 31), order(cy, "Grille", 1))
    id = ask(cy, 3, ahead_of: 1, reason: "I broke the first one.")
    ann.send(Server.answers.agree(id, Seen.of(own_setbacks(ann, id)), "Go on."))
    expect reasons(ann, 2) == ["I broke the first one."]

    tab = bo.open_tab("/jobs/2")
    expect tab.texts(css(".history div"))[0]
      == "cy went ahead with job 3 (Grille), putting this one back from Tue, Mar 2 to Wed, Mar 3."
    sent = tab.received_text()
    expect sent.contains("put_back") and not sent.contains("broke") and not sent.contains(id)
  })
}

test "the line has the days at the move, and not those at the asking" {
  play(() => {
    Shop { ann, bo, cy, .. } = open_shop()
    _ = (order(ann, "Grille", 1), order(bo, "Grille", 31), order(cy, "Grille", 1))
    id = ask(cy, 3, ahead_of: 1)
    wait(48h)
    agree(ann, id)
    expect put_backs(bo, 2) == [("cy", 3, 4, 5)]
  })
}

test "a lead who is made a designer still reads the line, but no longer its reason or its request" {
  play(() => {
    (Shop { lead, ann, .. }, id) = half_agreed(by: :bo, asking: short_rush_request)
    agree(ann, id)
    (di, dis_id) = invited("di", :lead)
    expect reasons(di, 1) == ["The lab is booked."]

    lead.send(Server.people.set_role(dis_id, :designer))
    expect put_backs(di, 1) == [("cy", 3, 1, 2)] and reasons(di, 1).is_empty()
    expect di.send(Server.requests.open()).is_empty()
      and di.send(Server.requests.ended()).is_empty()
    for wanted in [id, "no-such-request"] {
      expect di.send(Server.requests.show(wanted)) fails e
        and e.kind is :not_found
        and e.message == "There's no such request, or it doesn't involve you."
    }
  })
}
