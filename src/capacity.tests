import test_tabs { css }
import server/scenarios { TestClient, wait }
import ../share/calendar { Workdays }
import ../share/hours { Hours }
import ./account { joined, signed_in }
import ./main { march, play }
import ./shop {
  Shop, calendar_of, closing, finishes, open_shop, order, set_daily_hours, set_hours_on,
  set_workdays, set_zone,
}

test "the lead sets the week, closes for a holiday and takes a day of that back"
    with scenarios, test_tabs {
  play(() => {
    tab = signed_in("admin").open_tab("/hours")
    tab.type("Hours a day", "7.5")
    tab.click("Fri")
    tab.click("Save the week")
    expect tab.is_visible("Usually 7.5 h a day, on Mon, Tue, Wed, Thu.")
    expect tab.is_visible("Thu, Mar 4: 7.5 h") and tab.is_visible("Fri, Mar 5: Closed")

    tab.click("Tue, Mar 9: 7.5 h")
    tab.type("Hours each day, or 0 if closed", "0")
    tab.type("Last day", "2027-03-10")
    tab.type("Why", "Stocktaking")
    tab.click("Save")
    expect tab.is_visible("Tue, Mar 9: Closed") and tab.is_visible("Thu, Mar 11: 7.5 h")
    tab.click("Wed, Mar 10: Closed")
    tab.click("Use the usual hours")
    expect tab.is_visible("Tue, Mar 9: Closed") and tab.is_visible("Wed, Mar 10: 7.5 h")
  })
}

test "the usual hours come back on every day up to the last day" with scenarios, test_tabs {
  play(() => {
    Shop { lead, ann, .. } = open_shop()
    _ = order(ann, "Grille", 31, quantity: 10)
    _ = lead.send(closing(march(8), march(19)))
    expect finishes(ann) == [26]

    tab = lead.open_tab("/hours")
    tab.click("Mon, Mar 8: Closed")
    tab.type("Last day", "2027-03-10")
    tab.click("Use the usual hours")
    expect finishes(ann) == [23]

    tab.click("Thu, Mar 11: Closed")
    tab.type("Last day", "2027-03-09")
    tab.click("Use the usual hours")
    expect tab.is_visible("The last day is before the first.")
    expect finishes(ann) == [23]

    tab.type("Last day", "2027-03-19")
    tab.type("Hours each day, or 0 if closed", "")
    tab.click("Use the usual hours")
    expect finishes(ann) == [12] and tab.is_visible("Sat, Mar 13: Closed")
    expect tab.count(css(".special")) == 0
  })
}

test "a run of short days leaves the weekend closed, but overtime can open it" with scenarios {
  play(() => {
    lead = signed_in("admin")
    set_hours_on(lead, 5, 4, last: 8)
    set_hours_on(lead, 13, 4, last: 14)
    saved = calendar_of(lead)
    expect [5, 6, 7, 8, 13, 14].map(day => saved.hours_on(march(day)).units / 100)
      == [4, 0, 0, 4, 4, 4]
  })
}

test "closing the shop for a fortnight closes it on a Saturday that had overtime" with scenarios {
  play(() => {
    lead = signed_in("admin")
    set_hours_on(lead, 6, 8)
    _ = lead.send(closing(march(1), march(12)))
    expect calendar_of(lead).hours_on(march(6)) == 0
  })
}

type MarchDay = Int where 1 <= it <= 15
type DayCount = Int where 1 <= it <= 14
type WholeHours = Int where 0 <= it <= 12
data Run { first: MarchDay, days: DayCount, hours: WholeHours }
type Runs = List<Run> where it.size <= 4

fn set_run(lead: TestClient, run: Run) {
  hours = Hours.units(run.hours * 100)
  set_hours_on(lead, run.first, hours, last: run.first + run.days - 1, note: "Noted")
}

test "a closure shuts just its own days, whatever they had and however the week then changes" (
  earlier: Runs,
  first: MarchDay,
  days: DayCount,
  workdays: Workdays,
) with scenarios {
  play(() => {
    lead = signed_in("admin")
    for run in earlier { set_run(lead, run) }
    var before = calendar_of(lead)
    set_run(lead, Run { first, days, hours: 0 })
    set_workdays(lead, workdays)
    before.week.workdays = workdays

    after = calendar_of(lead)
    for day in 1..=31 {
      is_closed = first <= day < first + days
      expect after.hours_on(march(day)) == if is_closed { 0 } else { before.hours_on(march(day)) }
    }
  })
}

type Offset = Int where -2 <= it <= 14
type LastDay = after_first(Offset) | blank | horizon | past_horizon

test "both of the dialog's buttons act on the run that it shows, or refuse it and change nothing" (
  earlier: Runs,
  first: MarchDay,
  choice: LastDay,
) with scenarios, test_tabs {
  set_time_limit(120s)
  play(() => {
    lead = signed_in("admin")
    for run in earlier + [Run { first, days: 3, hours: 0 }] { set_run(lead, run) }
    var expected = calendar_of(lead).special_days
    last = match choice {
      :after_first(days) => march(first).plus_days(days)
      :blank => none
      :horizon => march(1).plus_days(728)
      :past_horizon => march(1).plus_days(729)
    }

    tab = lead.open_tab("/hours")
    tab.click("{calendar.weekday_of(march(first)).title}, Mar {first}: Closed")
    tab.type("Last day", last.map(day => "{day}") else "")
    button = each("Save", "Use the usual hours")
    tab.click(button)

    is_valid = last is some(day) and day >= march(first) and choice is not :past_horizon
    refusal = css(if button == "Save" { ".field-error" } else { "#notices button" })
    expect tab.is_visible("Last day") != is_valid and tab.is_visible(refusal) != is_valid
    if is_valid {
      for day in march(first).through(last else never) {
        if button == "Save" {
          expected[day] = SpecialDay { hours: 0, note: "Noted" }
        } else {
          _ = expected.swap_remove(day)
        }
      }
    }

    expect calendar_of(lead).special_days == expected
  })
}

test "a month's first day is under its weekday" with scenarios, test_tabs {
  play(() => {
    tab = signed_in("admin").open_tab("/hours")
    tab.click("Next month")
    expect tab.is_visible("April 2027")
    expect tab.attribute("Thu, Apr 1: 8 h", "style") == "grid-column-start: 4;"
  })
}

test "the shop needs a working day" with scenarios, test_tabs {
  play(() => {
    tab = signed_in("admin").open_tab("/hours")
    for day in ["Mon", "Tue", "Wed", "Thu", "Fri"] { tab.click(day) }
    tab.click("Save the week")
    expect tab.is_visible("Choose at least one working day.")
  })
}

test "the shop's day begins at midnight in its own time zone" with scenarios, test_tabs {
  play(() => {
    lead = signed_in("admin")
    tab = lead.open_tab("/hours")
    tab.type("Time zone", "Asia/Tokyo")
    tab.click("Save the zone")
    tab.close()
    wait(5h)
    expect lead.send(Server.capacity.show()).today == march(1)
    wait(1h)
    expect lead.send(Server.capacity.show()).today == march(2)
    expect set_zone(lead, "Mars/Olympus") fails e and e.kind is :invalid
  })
}

test "days that have passed, or are out of order, can't be set" with scenarios {
  play(() => {
    lead = signed_in("admin")
    wait(24h)
    expect lead.send(closing(march(1), march(3))) fails e
      and e.message == "That day has already passed."
    expect lead.send(closing(march(4), march(3))) fails e
      and e.message == "The last day is before the first."
    far_off = Date { year: 9999, month: 12, day: 31 }
    expect lead.send(closing(march(4), far_off)) fails e
      and e.message == "Choose a day within the next two years."
  })
}

test "a designer can see the hours but not change them" with scenarios, test_tabs {
  play(() => {
    ann = joined("ann")
    tab = ann.open_tab("/hours")
    expect tab.is_disabled("Tue, Mar 2: 8 h") and not tab.is_visible("Save the week")
    expect set_daily_hours(ann, 99) fails e and e.kind is :forbidden
    expect ann.send(closing(march(2), march(2))) fails e and e.kind is :forbidden
    expect ann.send(Server.capacity.reset_days(march(2), march(2))) fails e and e.kind is :forbidden
  })
}
