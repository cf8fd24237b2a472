// Follows the example in README.md through the screens, on each day of the week.
import test_tabs { BrowserTab, css, open_tab }
import server/scenarios { checkpoint, wait }
import ./account { mailed_code, sign_in_by_form }
import ./main { march, play }

with scenarios, test_tabs

fn accept_invitation(tab: BrowserTab, name: Str, code: Str) {
  tab.visit("/reset#{code}")
  tab.type("Password", "a-password")
  tab.click("Set password")
  tab.click("Sign in with it")
  sign_in_by_form(tab, name, "a-password")
}

fn order_a_grille(tab: BrowserTab, need_by: Int) {
  tab.click("Order a part")
  tab.type("Part", "Grille (8 h)")
  tab.type("Needed by", "{march(need_by)}")
  tab.click("Place order")
}

test "the example in README.md works on any day of the week" {
  set_time_limit(5m)
  play(() => {
    (today, first, second): (Int, Text, Text) = each(
      (1, "Mon, Mar 1", "Tue, Mar 2"),
      (2, "Tue, Mar 2", "Wed, Mar 3"),
      (3, "Wed, Mar 3", "Thu, Mar 4"),
      (4, "Thu, Mar 4", "Fri, Mar 5"),
      (5, "Fri, Mar 5", "Mon, Mar 8"),
      (6, "Mon, Mar 8", "Tue, Mar 9"),
      (7, "Mon, Mar 8", "Tue, Mar 9"),
    )
    wait(24h * (today - 1))
    (tab, since) = (open_tab("/"), checkpoint())
    sign_in_by_form(tab, "admin", "a-password")
    tab.click("Parts")
    tab.click("Add a part")
    tab.type("Name", "Grille")
    tab.type("Hours for one", "8")
    tab.click("Save")
    tab.click("People")
    for name in ["Ann", "Bo"] {
      tab.type("Their name", name)
      tab.type("Their email", "{name.lower_ascii()}@example.com")
      tab.click("Invite")
    }

    for name in ["ann", "bo"] {
      accept_invitation(tab, name, mailed_code(name, since))
      order_a_grille(tab, need_by: today)
    }

    expect tab.texts(css(".job small")) == ["Job 1 · Ann · 8 h", "Job 2 · You · 8 h"]
    expect tab.texts(css(".finish")) == [first, second]
    tab.click("Move up job 2")
    expect tab.is_visible("This needs consent from Ann.")
    tab.type("Why can't it wait?", "The lab is booked.")
    tab.click("Ask to go ahead")
    expect tab.is_visible("Waiting for Ann.")

    tab.click("Sign out")
    sign_in_by_form(tab, "ann", "a-password")
    expect tab.is_visible("Bo asks to go ahead with Grille.")
    tab.click("See what it costs you")
    tab.click("Yes, go ahead")
    expect tab.is_visible("The job has moved up.")
    tab.click("Queue")
    expect tab.texts(css(".job small")) == ["Job 2 · Bo · 8 h", "Job 1 · You · 8 h"]
    expect tab.texts(css(".finish")) == [first, second]
  })
}
