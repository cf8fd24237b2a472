// Setting, changing and lifting a block, and the dates that follow.
import tasks
import test_tabs { css }
import server/scenarios { TestClient, becomes_true, kill, start, wait }
import ./bench
import ./jobs
import ./main { march, play }
import ./orders
import ./queue
import ./shop {
  Shop, block, block_change, cancel, estimate, finishes, lift, numbers, open_shop, order, part_id,
  rush_request, set_need_by, stuck_grille, stuck_housing,
}

with scenarios

fn quote(client: TestClient, part: Str) -> Date? {
  client.send(Server.orders.quote(part_id(client, part), 1))?.finish
}

test "the jobs behind a blocked one fill its wait, and so do new orders that fit" {
  play(() => {
    Shop { cy, .. } = stuck_housing()
    expect numbers(cy) == [1, 2, 3, 4] and finishes(cy) == [9, 1, 2, 3]
    expect quote(cy, "Housing") == march(5)

    _ = order(cy, "Grille", 31)
    for _ in 0..2 {
      expect finishes(cy) == [9, 1, 2, 3, 4]
      expect quote(cy, "Housing") == march(11) and quote(cy, "Bracket") == march(5)
      kill()
      start([])
    }
  })
}

test "hours that nothing fits stay unused" {
  play(() => {
    Shop { cy, .. } = stuck_grille()
    expect numbers(cy) == [1, 2, 3, 4] and finishes(cy) == [2, 4, 8, 1]
    cancel(cy, 3)
    _ = order(cy, "Bracket", 31)
    expect finishes(cy) == [2, 4, 1, 5]
  })
}

test "a job's history has each block, change and lift" {
  play(() => {
    Shop { lead, bo, .. } = stuck_housing()
    expect bo.send(Server.jobs.show(1)).block == Block { until: march(8), reason: "No resin" }
    for _ in 0..2 { block(lead, 1, 3, reason: "It's on its way") }
    expect finishes(bo) == [4, 1, 2, 5]
    lift(lead, 1)
    expect finishes(bo) == [2, 3, 4, 5] and bo.send(Server.jobs.show(1)).block is none
    expect bo.send(Server.jobs.show(1)).history.map(line => line.what) == [
      :block_lifted,
      :block_changed(Block { until: march(3), reason: "It's on its way" }),
      :blocked(Block { until: march(8), reason: "No resin" }),
      :ordered,
    ]
  })
}

test "a blocked job can still be changed, estimated and cancelled" {
  play(() => {
    Shop { lead, ann, .. } = stuck_housing()
    set_need_by(ann, 1, 20)
    estimate(lead, 1, 24)
    expect finishes(ann) == [10, 1, 2, 3]
    cancel(ann, 1)
    expect ann.send(Server.jobs.show(1)).block is none
    expect lift(lead, 1) fails e and e.message == "That job has been cancelled."
  })
}

test "only a lead blocks a job, only while it waits, and only with a day to come and a reason" {
  play(() => {
    Shop { lead, ann, .. } = open_shop()
    _ = (order(ann, "Grille", 9), order(ann, "Grille", 9), order(ann, "Grille", 9))
    lead.send(Server.bench.start(1))
    block(lead, 3, 8)
    shown = [1, 2, 3].map(number => ann.send(Server.jobs.show(number)))

    expect block(ann, 2, 8) fails e and e.message == "Only the shop lead can do that."
    expect lift(ann, 3) fails e and e.message == "Only the shop lead can do that."
    expect block(lead, 1, 8) fails e and e.message == "That job has already been started."
    expect lift(lead, 2) fails e and e.message == "That job isn't blocked."
    for number in [2, 3] {
      expect block(lead, number, 1) fails e and e.message == "Choose a day after today."
      expect lead.send(block_change(lead, number, none)) fails e
        and e.message == "Choose its earliest day."
      expect lead.send(block_change(lead, number, Date.of(2029, 4, 1))) fails e
        and e.message == "Choose a day within the next two years."
      expect block(lead, number, 8, reason: " ") fails e
        and e.message == "Say what the job is waiting for."
    }

    expect [1, 2, 3].map(number => ann.send(Server.jobs.show(number))) == shown
  })
}

test "a job that's blocked until a Saturday finishes on the Monday, even two years ahead" {
  play(() => {
    Shop { lead, ann, .. } = open_shop()
    block(lead, order(ann, "Grille", 9), 6)
    expect finishes(ann) == [8]
    _ = lead.send(block_change(lead, 1, Date.of(2029, 2, 24), reason: "é".repeat(500)))
    expect ann.send(Server.queue.list())[0].finish == Date.of(2029, 2, 26)
  })
}

test "a block that has run out can't be lifted, and the next is a new one" {
  play(() => {
    Shop { lead, ann, .. } = stuck_grille()
    wait(24h)
    expect lift(lead, 1) fails e and e.message == "That job isn't blocked."
    block(lead, 1, 3)
    expect ann.send(Server.jobs.show(1)).history[0].what is :blocked(_)
  })
}

test "if a change to a block races with its lift, whichever comes second is refused" {
  play(() => {
    Shop { lead, ann, .. } = stuck_housing()
    longer = block_change(lead, 1, march(15))
    lifting = Server.blocks.lift(1, Seen.of(lead.send(Server.jobs.show(1)).block))
    statuses = simulate(only: [], () => tasks.map_index(2, i => {
      if i == 0 { lead.post_call(longer).status() } else { lead.post_call(lifting).status() }
    }))

    outcome = (statuses, finishes(ann)[0])
    expect outcome == ([200, 400], 16) or outcome == ([400, 200], 2)
  })
}

// ## Through the page

test "the lead blocks a job, changes the block and lifts it, and everyone can see why"
    with test_tabs {
  play(() => {
    Shop { lead, ann, bo, .. } = open_shop()
    _ = order(ann, "Housing", 12)
    (tab, bos) = (lead.open_tab("/jobs/1"), bo.open_tab("/jobs/1"))
    expect not tab.is_visible("Lift block") and not ann.open_tab("/jobs/1").is_visible("Block job")
    tab.type("Earliest day", "2027-03-01")
    tab.type("Reason", "No resin")
    tab.click("Block job")
    expect tab.is_visible("Choose a day after today.")
    tab.type("Earliest day", "2027-03-08")
    tab.click("Block job")
    expect becomes_true(3s, () => bos.is_visible("Blocked until Mon, Mar 8: “No resin”"))
    expect bos.texts(css(".stats dd")) == ["Fri, Mar 12", "Tue, Mar 9", "On time", "1", "16 h"]

    tab.type("Earliest day", "2027-03-04")
    tab.click("Save block")
    expect tab.texts(css(".block")) == ["Blocked until Thu, Mar 4: “No resin”"]
    tab.click("Lift block")
    expect tab.count(css(".block")) == 0 and tab.value("Reason") == ""
    expect tab.texts(css(".history div")) == [
      "Admin lifted its block.",
      "Admin changed its block, which is now until Thu, Mar 4: “No resin”",
      "Admin blocked it until Mon, Mar 8: “No resin”",
      "ann ordered it.",
    ]
  })
}

test "the asker's screens say why a blocked job can't move up" with test_tabs {
  play(() => {
    shop = open_shop()
    id = rush_request(shop)
    block(shop.lead, 4, 3)
    tab = shop.cy.open_tab("/requests/{id}")
    expect tab.texts(css(".standing"))
      == ["The request ended when its job was blocked, since a blocked job can't move up."]
    expect tab.is_visible("cy's request ended, as the job was blocked.")
    tab.visit("/")
    expect not tab.is_visible("Move up job 4")
    tab.visit("/jobs/4/move")
    expect tab.is_visible("This job is blocked until Wed, Mar 3, so it can't move up.")
  })
}
