// Someone who has agreed changes their mind, while the move may or may not hurt them.
import calls { Edit }
import tasks
import test_tabs { css }
import server/scenarios { checkpoint, kill, start }
import ../share/calendar { Week }
import ./answers
import ./capacity
import ./main { play }
import ./requests
import ./shop {
  Shop, agree, ask, checkpoint_after_mail, estimate, finishes, half_agreed, news, numbers,
  open_shop, order, set_daily_hours, set_need_by, short_rush_request, summary,
}

with scenarios

test "a yes that's taken back during a slip doesn't count once that's corrected" with test_tabs {
  play(() => {
    (Shop { lead, ann, bo, cy }, id) = half_agreed(by: :bo, asking: short_rush_request)
    set_daily_hours(lead, 12)
    tab = bo.open_tab("/requests/{id}")
    tab.type("Add a word (optional)", "The rig is free after all.")
    tab.click("Take back my yes")
    expect tab.texts(css(".said"))
      == ["cy asked to go ahead.", "bo agreed.", "bo took back their yes."]
    expect tab.is_visible("The rig is free after all.") and tab.count(css(".answer-form")) == 0
    expect summary(cy, id).outcome is :open and summary(cy, id).waiting_for == ["ann"]

    since = checkpoint()
    set_daily_hours(lead, 8)
    expect summary(cy, id).waiting_for == ["ann", "bo"]
    expect news("bo", since) == ["cy (cy@example.com) asks to go ahead with Grille."]
    agree(ann, id)
    expect numbers(cy) == [1, 2, 3]
    agree(bo, id)
    expect numbers(cy) == [3, 1, 2] and finishes(cy) == [1, 2, 3]
  })
}

test "taking back a yes only stops a move that would hurt" {
  play(() => {
    (Shop { ann, bo, cy, .. }, id) = half_agreed(by: :bo, asking: short_rush_request)
    is_hurt = each(false, true)
    if not is_hurt { set_need_by(bo, 2, 31) }
    bo.send(Server.answers.withhold_consent(id, ""))
    if is_hurt {
      expect summary(cy, id).outcome is :declined and numbers(cy) == [1, 2, 3]
    } else {
      agree(ann, id)
      expect summary(cy, id).outcome is :moved and numbers(cy) == [3, 1, 2]
    }
  })
}

test "only Bo takes back his yes to a held request, which stays held through a restart" {
  play(() => {
    (Shop { lead, ann, bo, cy }, id) = half_agreed(by: :bo, asking: short_rush_request)
    set_daily_hours(lead, 80)
    for other in [copy ann, copy cy, copy lead] {
      expect other.send(Server.answers.withhold_consent(id, "")) fails e and e.kind is :forbidden
    }

    bo.send(Server.answers.withhold_consent(id, ""))
    kill()
    start([])
    expect summary(cy, id).standing is :held and numbers(cy) == [1, 2, 3]
    set_daily_hours(lead, 8)
    expect summary(cy, id).waiting_for == ["ann", "bo"]
  })
}

test "someone who took back their yes isn't told that an older one was outgrown" {
  play(() => {
    (Shop { lead, bo, .. }, id) = half_agreed(by: :bo, asking: short_rush_request)
    estimate(lead, 3, 16)
    agree(bo, id)
    set_need_by(bo, 2, 31)
    bo.send(Server.answers.withhold_consent(id, ""))
    expect bo.send(Server.answers.withhold_consent(id, "")) fails e and e.kind is :forbidden

    since = checkpoint_after_mail()
    set_need_by(bo, 2, 2)
    expect news("bo", since) == ["cy (cy@example.com) asks to go ahead with Grille."]
    expect not bo.send(Server.requests.show(id)).affected.any(it => it.is_asked_again)
  })
}

test "if taking back a yes races with the correction, that yes doesn't count either way" {
  play(() => {
    (Shop { lead, ann, bo, cy }, id) = half_agreed(by: :bo, asking: short_rush_request)
    set_daily_hours(lead, 12)
    correction = Server.capacity.set_week(Edit.of(Week { daily_hours: 12 }, Week {}))
    _ = simulate(only: [], () => tasks.map_index(2, i => {
      if i == 0 {
        bo.send(Server.answers.withhold_consent(id, ""))
      } else {
        _ = lead.send(correction)
      }
    }))

    standing = (summary(cy, id).outcome, summary(cy, id).waiting_for)
    expect standing == (:open, ["ann", "bo"]) or standing == (:declined, [])
    if standing.0 is :open { agree(ann, id) }
    expect numbers(cy) == [1, 2, 3]
  })
}

test "someone who took back a yes for two parts is asked afresh when one of them is hurt again" {
  play(() => {
    Shop { ann, bo, cy, .. } = open_shop()
    _ = (order(ann, "Grille", 1), order(bo, "Grille", 2), order(bo, "Grille", 3))
    id = ask(cy, order(cy, "Grille", 1), ahead_of: 1)
    agree(bo, id)
    for number in [2, 3] { set_need_by(bo, number, 31) }
    since = checkpoint_after_mail()
    bo.send(Server.answers.withhold_consent(id, ""))
    for name in ["admin", "ann", "bo", "cy"] { expect news(name, since).is_empty() }

    set_need_by(bo, 3, 3)
    expect news("bo", since) == ["cy (cy@example.com) asks to go ahead with Grille."]
    agree(ann, id)
    expect numbers(cy) == [1, 2, 3, 4]
    agree(bo, id)
    expect numbers(cy) == [4, 1, 2, 3] and finishes(cy) == [1, 2, 3, 4]
  })
}
