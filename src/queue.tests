import test_tabs { css }
import server/scenarios { becomes_true, wait }
import ./account { joined, signed_in }
import ./main { play }
import ./shop {
  Shop, add_part, agree, ask, block, idle_shop, open_shop, order, rush_request, stuck_grille,
  stuck_housing,
}

with scenarios, test_tabs

test "a designer sees a quote, and orders a part" {
  play(() => {
    Shop { ann, bo, .. } = open_shop()
    tab = ann.open_tab("/")
    expect tab.has_text(css("main"), "The queue is empty")
    _ = order(bo, "Housing", 9)

    tab.click("Order a part")
    tab.type("Part", "Bracket (4 h)")
    tab.type("How many", "3")
    tab.type("Needed by", "2027-03-04")
    expect tab.texts(css(".quote")) == ["That's 12 h of work, and would be ready on Thu, Mar 4."]
    tab.type("Needed by", "2027-03-03")
    expect tab.has_text(css(".quote"), "It would be 1 day late")
    tab.click("Place order")
    expect tab.texts(css(".job-title")) == ["Housing", "Bracket × 3"]
  })
}

test "the queue shows each job's dates, and the totals" {
  play(() => {
    Shop { ann, bo, .. } = open_shop()
    _ = (order(ann, "Housing", 2), order(bo, "Bracket", 5, quantity: 7))
    tab = ann.open_tab("/")
    _ = order(ann, "Grille", 8)
    expect becomes_true(3s, () => tab.count(css(".job")) == 3)

    expect tab.texts(css(".job small"))
      == ["Job 1 · You · 16 h", "Job 2 · bo · 28 h", "Job 3 · You · 8 h"]
    expect tab.texts(css(".need-by")) == ["Tue, Mar 2", "Fri, Mar 5", "Mon, Mar 8"]
    expect tab.texts(css(".finish")) == ["Tue, Mar 2", "Mon, Mar 8", "Tue, Mar 9"]
    expect tab.texts(css(".lateness")) == ["On time", "3 days late", "1 day late"]
    expect tab.texts(css(".stats dd")) == ["3", "52 h", "Tue, Mar 9", "2", "1 of yours"]

    tab.click("Only mine")
    expect tab.texts(css(".place")) == ["1", "3"]
  })
}

test "a row shows its job's number as well as its place" {
  play(() => {
    Shop { ann, bo, .. } = open_shop()
    _ = (order(ann, "Housing", 31), order(bo, "Grille", 1))
    _ = ask(bo, 2, ahead_of: 1)
    tab = ann.open_tab("/")
    expect tab.texts(css(".place, .job small"))
      == ["1", "Job 2 · bo · 8 h", "2", "Job 1 · You · 16 h"]
  })
}

test "a job's bar runs from its first day to its last, and turns red after the day it's needed" {
  play(() => {
    Shop { ann, bo, .. } = open_shop()

    // The last job ends on the 18th, so 20 days are drawn, and each is 5% wide.
    _ = (order(ann, "Housing", 3), order(bo, "Housing", 10, quantity: 6))
    tab = ann.open_tab("/")
    expect tab.texts(css(".legend span")) == ["Scheduled work", "Past its date", "Needed"]
    expect tab.texts(css(".ruler span")) == ["Mar 1", "Mar 8", "Mar 15"]
    expect extent(tab, ".job-1 .work") == "left: 0%; width: 10%;"
    expect extent(tab, ".job-1 .due") == "left: 15%;"
    expect extent(tab, ".job-2 .work") == "left: 10%; width: 40%;"
    expect extent(tab, ".job-2 .overdue") == "left: 50%; width: 40%;"
    expect tab.count(css(".job-1 .overdue")) == 0 and tab.count(css(".job-1 .closed")) == 5
  })
}

test "a job that can't even begin in time has a dotted line from the day it's needed" {
  play(() => {
    Shop { ann, bo, .. } = open_shop()
    _ = (order(ann, "Housing", 31, quantity: 5), order(bo, "Housing", 2, quantity: 2))
    tab = ann.open_tab("/")
    expect extent(tab, ".job-2 .gap") == "left: 10%; width: 60%;"
    expect extent(tab, ".job-2 .overdue") == "left: 70%; width: 20%;"
    expect tab.count(css(".job-2 .work, .job-1 .gap")) == 0
  })
}

test "a blocked job's row has its day, and the totals and the timeline reach its finish" {
  play(() => {
    Shop { lead, bo, .. } = stuck_housing()
    tab = bo.open_tab("/")
    expect tab.texts(css(".blocked")) == ["Blocked until Mon, Mar 8"]
    expect tab.texts(css(".finish")) == ["Tue, Mar 9", "Mon, Mar 1", "Tue, Mar 2", "Wed, Mar 3"]
    expect tab.texts(css(".stats dd")) == ["4", "40 h", "Tue, Mar 9", "0"]
    expect tab.count(css(".waiting-for")) == 0

    // It then ends on the 18th, so 20 days are drawn.
    block(lead, 1, 17)
    expect becomes_true(3s, () => tab.is_visible("Blocked until Wed, Mar 17"))
    expect extent(tab, ".job-1 .overdue") == "left: 80%; width: 10%;"
    expect extent(tab, ".job-4 .work") == "left: 10%; width: 5%;"
  })
}

test "the queue says which job the shop is waiting for, until that day begins" {
  play(() => {
    tab = idle_shop().lead.open_tab("/")
    expect tab.texts(css(".waiting-for"))
      == ["Nothing can be started. The shop is waiting for job 1 (Grille) until Tue, Mar 2."]
    expect not tab.is_visible("Start job 1") and not tab.is_visible("Start job 2")

    wait(15h + 1m)
    expect tab.count(css(".waiting-for, .blocked")) == 0
    expect tab.texts(css(".finish")) == ["Tue, Mar 2", "Thu, Mar 4"]
    tab.click("Start job 1")
    tab.click("Start it")
    expect tab.is_visible("Start job 2")
  })
}

test "both buttons are whole in the row of the lead's own job that fills a wait" {
  play(() => {
    tab = stuck_grille().lead.open_tab("/")
    tab.resize(each(1280, 800, 390, 320), 1200)
    expect are_whole(tab, ["Move up job 4", "Start job 4"])
  })
}

// A cell cuts off whatever spills out of it.
fn are_whole(tab: test_tabs.BrowserTab, buttons: [Str]) -> Bool {
  cell = tab.bounding_box(css("tr:has(.mine) td:has(.row-buttons)"))
  not tab.overflows_horizontally(css("html")) and buttons.all(button => {
    box = tab.bounding_box(button)
    cell.x <= box.x
      and box.x + box.width <= cell.x + cell.width
      and cell.y <= box.y
      and box.y + box.height <= cell.y + cell.height
      and not tab.overflows_horizontally(button)
  })
}

fn extent(tab: test_tabs.BrowserTab, selector: Str) -> Text {
  tab.attribute(css(selector), "style") else ""
}

test "a request is put in front of those who have to answer it, and nobody else" {
  play(() => {
    shop = open_shop()
    (bo, di) = (shop.bo.open_tab("/"), joined("di").open_tab("/"))
    id = rush_request(shop)
    expect becomes_true(3s, () => bo.is_visible("cy asks to go ahead with Grille."))
    expect bo.texts(css("nav .badge")) == ["1"] and bo.is_visible("Request for job 4")
    expect di.count(css(".job")) == 4 and di.count(css(".asking, .badge")) == 0

    bo.visit("/requests")
    expect bo.texts(css("h2, .list a")) == ["For you to answer", "cy asked to move up Grille"]
    agree(shop.bo, id)
    expect becomes_true(3s, () => bo.texts(css("h2")) == ["Waiting for others"])
    expect bo.count(css("nav .badge")) == 0
    agree(shop.ann, id)
    expect becomes_true(
      3s,
      () => bo.texts(css("h2, .list .badge")) == ["Recently ended", "Moved up"],
    )

    di.visit("/requests")
    expect di.has_text(css("main"), "None yet.")
    di.visit("/requests/{id}")
    expect di.is_visible("There's no such request, or it doesn't involve you.")
  })
}

test "a day that's far off is shown with its year, so that a slip is noticed" {
  play(() => {
    Shop { ann, .. } = open_shop()
    tab = ann.open_tab("/")
    tab.click("Order a part")
    tab.type("Part", "Grille (8 h)")
    tab.type("Needed by", "2028-03-04")
    tab.click("Place order")
    expect tab.texts(css(".need-by")) == ["Mar 4, 2028"]
  })
}

test "a new shop's lead is shown what's left to set up" {
  play(() => {
    lead = signed_in("admin")
    tab = lead.open_tab("/")
    expect tab.count(css(`[aria-label="To do"]`)) == 3
    add_part(lead, "Bracket", 4)
    expect becomes_true(3s, () => tab.count(css(`[aria-label="To do"]`)) == 2)
    _ = joined("ann")
    tab.reload()
    expect not tab.is_visible("Set up the shop")
  })
}
