import test_tabs { css }
import server/scenarios { wait }
import ./bench
import ./main { play }
import ./shop { Shop, cancel, open_shop, order }

test "finished jobs are listed latest first, with how late each was" with scenarios, test_tabs {
  play(() => {
    Shop { lead, ann, bo, cy } = open_shop()
    _ = (order(ann, "Housing", 1), order(bo, "Grille", 1), order(cy, "Bracket", 9))
    _ = order(cy, "Grille", 9)
    lead.send(Server.bench.start(1))
    lead.send(Server.bench.start(2))
    lead.send(Server.bench.finish(2))
    wait(24h)
    cancel(cy, 3)
    wait(24h)
    lead.send(Server.bench.finish(1))

    tab = bo.open_tab("/")
    tab.click("Finished jobs")
    expect tab.texts(css("tbody td")) == [
      "Housing", "ann", "Mar 1, 2027", "Mar 3, 2027", "2 days late",
      "Bracket", "cy", "Mar 9, 2027", "Mar 2, 2027", "Cancelled",
      "Grille", "bo", "Mar 1, 2027", "Mar 1, 2027", "On time",
    ]

    tab.type("Search parts and people", "cy")
    wait(2s)
    expect tab.texts(css(".job-title")) == ["Bracket"]
  })
}
