import calls { Edit, Seen }
import test_tabs { css }
import server/scenarios { wait }
import ./bench
import ./main { march, play }
import ./shop {
  Shop, cancel, estimate, finishes, numbers, open_shop, order, set_need_by, set_part_hours,
}

with scenarios

test "a designer changes the day they need a part, and then cancels it" with test_tabs {
  play(() => {
    Shop { ann, bo, .. } = open_shop()
    _ = (order(bo, "Housing", 9), order(ann, "Grille", 2))
    tab = ann.open_tab("/")
    tab.click("Grille")
    expect tab.texts(css(".stats dd")) == ["Tue, Mar 2", "Wed, Mar 3", "1 day late", "2", "8 h"]
    tab.type("Needed by", "2027-03-05")
    tab.click("Save order")
    expect tab.is_visible("On time")

    tab.click("Cancel job")
    tab.click("Cancel it")
    expect tab.texts(css(".history div")) == [
      "ann cancelled it.",
      "ann changed the day it's needed from Tue, Mar 2 to Fri, Mar 5.",
      "ann ordered it.",
    ]
    expect numbers(ann) == [1] and not tab.is_visible("Save order")
  })
}

test "the lead corrects the hours left on a job that has overrun" with test_tabs {
  play(() => {
    Shop { lead, ann, bo, .. } = open_shop()
    _ = (order(ann, "Housing", 9), order(bo, "Grille", 9))
    lead.send(Server.bench.start(1))
    wait(48h)
    tab = lead.open_tab("/jobs/1")
    tab.type("Hours left, as of this morning", "10")
    tab.click("Save hours")
    expect tab.texts(css(".stats dd"))
      == ["Tue, Mar 9", "Thu, Mar 4", "On time", "1", "26 h", "10 h left"]
    expect finishes(ann) == [4, 5]
  })
}

test "a job keeps the lead's own estimate when its part's hours change" {
  play(() => {
    Shop { lead, ann, .. } = open_shop()
    _ = (order(ann, "Grille", 9), order(ann, "Grille", 9))
    estimate(lead, 1, 2)
    set_part_hours(lead, "Grille", 9)
    expect ann.send(Server.queue.list()).map(job => job.hours_left.units) == [200, 900]
    expect estimate(lead, 2, 0) fails e and e.message.contains("more than 0 hours")
  })
}

test "nobody changes a colleague's order, and only the lead cancels one or sets hours"
    with test_tabs {
  play(() => {
    Shop { lead, ann, bo, .. } = open_shop()
    _ = order(ann, "Grille", 9)
    tab = bo.open_tab("/jobs/1")
    for button in ["Save order", "Save hours", "Cancel job"] { expect not tab.is_visible(button) }
    for other in [copy bo, copy lead] {
      expect set_need_by(other, 1, 31) fails e and e.message == "That isn't your order."
    }

    expect cancel(bo, 1) fails e and e.message == "That isn't your order."
    expect estimate(ann, 1, 1) fails e and e.message == "Only the shop lead can do that."
    expect cancel(lead, 1, reason: " ") fails e and e.message == "Tell the designer why."
    cancel(lead, 1)
    expect set_need_by(ann, 1, 31) fails e and e.message == "That job has been cancelled."
  })
}

test "once a job is started, only a lead who knows that can cancel it" {
  play(() => {
    Shop { lead, ann, .. } = open_shop()
    _ = order(ann, "Grille", 9)
    lead.send(Server.bench.start(1))
    expect cancel(ann, 1) fails e and e.message.contains("ask the shop lead")
    expect lead.send(Server.orders.cancel(1, Seen.of(Stage.waiting), "No stock")) fails e
      and e.code == "changed_elsewhere"
    cancel(lead, 1)
    expect numbers(ann).is_empty()
  })
}

test "an overdue job's note can be changed, but no date can be put in the past" {
  play(() => {
    Shop { ann, .. } = open_shop()
    _ = order(ann, "Grille", 1)
    wait(48h)
    terms = Terms { need_by: march(1), note: "" }
    _ = ann.send(Server.orders.change(1, Edit.of(terms, Terms { ..terms, note: "In ABS" })))
    expect set_need_by(ann, 1, 2) fails e and e.message == "That day has already passed."
  })
}
