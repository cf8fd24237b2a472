// Names and days are whole in a window of any width from 360 to 1,280 pixels.
import test_tabs { BrowserTab, css }
import server/scenarios
import ./main { play }
import ./parts { PartDetails }
import ./shop { Shop, block, open_shop, order }

with scenarios, test_tabs

// What holds text. Any of these cuts off, or spills, whatever is too wide for it.
const holders: List<Text> = [
  "html", "header", "dialog", "form", "h1", "h2", "p", "li", "tbody td", "dd", "label", "button",
  ".card", ".alert", ".badge", ".two-lines", ".ruler",
]

fn expect_whole(tab: BrowserTab) {
  shown = holders.filter(holder => tab.is_visible(css(holder)))
  expect shown.filter(holder => tab.overflows_horizontally(css(holder))).is_empty()
  if tab.is_visible(css(".ruler span")) {
    labels = tab.bounding_boxes(css(".ruler span"))
    for at in 1..labels.size { expect not labels[at].overlaps(labels[at - 1]) }
  }
}

test "a drawing's name, a blocked job's day and the timeline's labels are whole" {
  set_time_limit(120s)
  play(() => {
    Shop { lead, ann, bo, cy } = open_shop()
    names = ["LH", "RH"].map(hand => "AC2207_OUTDOOR_FAN_HOUSING_{hand}_REV3_PA6GF30_SLS")
    for name in names {
      _ = lead.send(Server.parts.add(PartDetails { name, hours: 8 }))
    }

    _ = (order(ann, names[0], 1), order(cy, names[1], 1), order(bo, "Grille", 31))
    block(lead, 3, 15)
    width = each(360, 800, 820, 1024, 1280)

    cys = cy.open_tab("/jobs/2/move")
    cys.resize(width, 900)
    expect_whole(cys)
    cys.type("Why can't it wait?", "The lab is booked.")
    cys.click("Ask to go ahead")
    expect_whole(cys)

    anns = ann.open_tab("/")
    anns.resize(width, 900)
    expect anns.texts(css(".job-title")) == names + ["Grille"]
    expect anns.texts(css(".blocked")) == ["Blocked until Mon, Mar 15"]
    expect_whole(anns)
    anns.click(names[0])
    expect_whole(anns)
  })
}
