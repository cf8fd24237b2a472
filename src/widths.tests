// Names and days are whole in a window of any width from 360 to 1,280 pixels.
import calls { Edit }
import test_tabs { BrowserTab, css }
import server/scenarios { TestClient }
import ./account { UserName }
import ./bench
import ./people
import ./main { march, play }
import ./shop { Shop, add_part, agree, ask, block, block_change, closing, open_shop, order }

with scenarios, test_tabs

// What holds text. Any of these cuts off, or spills, whatever is too wide for it.
const holders: List<Text> = [
  "html", "header", "dialog", "form", "h1", "h2", "p", "li", "tbody td", "dd", "label", "button",
  "small", "nav", "div:has(> table)", ".card", ".alert", ".badge", ".two-lines", ".ruler",
]

fn expect_whole(tab: BrowserTab) {
  shown = holders.filter(holder => tab.is_visible(css(holder)))
  expect shown.filter(holder => tab.overflows_horizontally(css(holder))).is_empty()
  if tab.is_visible(css(".ruler span")) {
    labels = tab.bounding_boxes(css(".ruler span"))
    for at in 1..labels.size { expect not labels[at].overlaps(labels[at - 1]) }
  }
}

test "a drawing's name, a blocked job's day and the timeline's labels are whole" {
  set_time_limit(120s)
  play(() => {
    Shop { lead, ann, bo, cy } = open_shop()
    names = ["LH", "RH"].map(hand => "AC2207_OUTDOOR_FAN_HOUSING_{hand}_REV3_PA6GF30_SLS")
    for name in names { add_part(lead, name, 8) }
    _ = (order(ann, names[0], 1), order(cy, names[1], 1), order(bo, "Grille", 31))
    block(lead, 3, 15)
    width = each(360, 800, 820, 1024, 1280)

    cys = cy.open_tab("/jobs/2/move")
    cys.resize(width, 900)
    expect_whole(cys)
    cys.type("Why can't it wait?", "The lab is booked.")
    cys.click("Ask to go ahead")
    expect_whole(cys)

    anns = ann.open_tab("/")
    anns.resize(width, 900)
    expect anns.texts(css(".job-title")) == names + ["Grille"]
    expect anns.texts(css(".blocked")) == ["Blocked until Mon, Mar 15"]
    expect_whole(anns)
    anns.click(names[0])
    expect_whole(anns)
  })
}

const long_part: Text = "W".repeat(80)

// The names are as long and as wide as is allowed, with nowhere to break. Returns a request's id.
fn fill_with_long_names(shop: Shop) -> Text {
  Shop { lead, ann, bo, cy } = shop
  add_part(lead, long_part, 8)
  lead.send(Server.people.invite("W".repeat(100), "{"w".repeat(60)}@example.com", :designer))
  for (person, name) in [(lead, "Admin"), (ann, "ann"), (bo, "bo"), (cy, "cy")] {
    _ = person.send(Server.account.rename(Edit.of<UserName>(name, name.pad_end(100, fill: 'W'))))
  }

  for owner in [ann, ann, ann, bo, cy, cy, cy, lead] {
    _ = order(owner, long_part, 1, quantity: 10)
  }

  for number in [1, 2] { lead.send(Server.bench.start(number)) }
  lead.send(Server.bench.finish(1))
  _ = lead.send(block_change(lead, 8, march(1).plus_days(700), reason: "W".repeat(500)))
  block(lead, 4, 31)
  _ = lead.send(closing(march(31), march(31)))
  id = ask(cy, 5, ahead_of: 3)
  for person in [ann, bo] { agree(person, id) }
  ask(cy, 6, ahead_of: 3, reason: "W".repeat(500))
}

fn expect_whole_everywhere(widths: [Int]) {
  shop = open_shop()
  request = "/requests/{fill_with_long_names(shop)}"
  tours: List<(TestClient, List<Text>)> = [
    (shop.ann, ["/", "/requests", request, "/jobs/3", "/finished", "/account"]),
    (shop.cy, [request, "/jobs/7/move"]),
    (shop.lead, ["/", "/jobs/8", "/parts", "/hours", "/people"]),
  ]

  for (person, addresses) in tours {
    for address in addresses {
      tab = person.open_tab(address)
      expect_whole_at(tab, widths)
      tab.close()
    }
  }

  dialogs: List<(Text, Text)> = [
    ("/", "Start job 5"),
    ("/jobs/3", "Cancel job"),
    ("/parts", "Edit {long_part}"),
    ("/hours", "Wed, Mar 31: Closed"),
    ("/", "Order a part"),
  ]

  for (address, button) in dialogs {
    tab = shop.lead.open_tab(address)
    tab.click(button)
    if button == "Order a part" {
      tab.type("Part", "{long_part} (8 h)")
      expect tab.texts(css(".chosen-part")) == [long_part]
    }

    expect_whole_at(tab, widths)
    tab.close()
  }
}

fn expect_whole_at(tab: BrowserTab, widths: [Int]) {
  for width in widths {
    tab.resize(width, 900)
    expect_whole(tab)
  }
}

// The layout changes at 640, 768, 960 and 1,024 pixels, and is tightest just past each.
test "the longest names are whole on every screen and in every dialog" {
  set_time_limit(5m)
  play(() => expect_whole_everywhere([360, 640, 769, 960, 1024, 1280]))
}
