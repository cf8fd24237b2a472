import test_tabs { css }
import server/scenarios { anonymous }
import ./account { joined, signed_in }
import ./main { play }

test "the lead adds, changes and retires parts" with scenarios, test_tabs {
  play(() => {
    tab = signed_in("admin").open_tab("/parts")
    expect tab.is_visible("There are no parts on the list yet.")
    for (name, hours) in [("Fan housing", "12"), ("Bracket", "1.5")] {
      tab.click("Add a part")
      tab.type("Name", name)
      tab.type("Hours for one", hours)
      tab.click("Save")
    }

    expect tab.texts(css(".part-name")) == ["Bracket", "Fan housing"]
    expect tab.texts(css(".part-hours")) == ["1.5 h", "12 h"]

    tab.click("Edit Bracket")
    tab.type("Hours for one", "0")
    tab.click("Save")
    expect tab.is_visible("Enter more than 0 hours, and at most 500.")
    tab.type("Hours for one", "2.25")
    tab.click("Save")
    tab.click("Retire Fan housing")
    expect tab.texts(css(".part-hours")) == ["2.25 h", "12 h"]
    expect tab.is_visible("Retired") and tab.is_visible("Offer Fan housing again")
  })
}

test "two parts can't have the same name" with scenarios {
  play(() => {
    lead = signed_in("admin")
    _ = lead.send(Server.parts.add(PartDetails { name: "Bracket", hours: 2 }))
    expect lead.send(Server.parts.add(PartDetails { name: " bracket", hours: 3 })) fails e
      and e.message == "There's already a part with that name."
  })
}

test "a designer can read the list but not change it, and a visitor can do neither"
    with scenarios, test_tabs {
  play(() => {
    (ann, bracket) = (joined("ann"), PartDetails { name: "Bracket", hours: 2 })
    id = signed_in("admin").send(Server.parts.add(bracket))
    tab = ann.open_tab("/parts")
    expect tab.is_visible("Bracket")
    expect not tab.is_visible("Add a part") and not tab.is_visible("Edit Bracket")

    expect ann.send(Server.parts.add(bracket)) fails e and e.kind is :forbidden
    expect ann.send(Server.parts.change(id, Edit.of(bracket, bracket))) fails e
      and e.kind is :forbidden
    expect ann.send(Server.parts.set_retired(id, true)) fails e and e.kind is :forbidden
    expect anonymous().send(Server.parts.list()) fails e and e.kind is :signed_out
  })
}
