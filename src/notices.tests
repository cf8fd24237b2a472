import calls { Edit }
import test_tabs { css }
import server/scenarios { anonymous, checkpoint }
import ./account
import ./answers
import ./bench
import ./main { play }
import ./people { id_of }
import ./queue
import ./requests
import ./reset
import ./shop {
  Shop, agree, ask, cancel, checkpoint_after_mail, estimate, news, open_shop, order, rush_request,
  stuck_grille,
}

with scenarios

test "those who have to answer are mailed, and again if their consent lapses" {
  play(() => {
    shop = open_shop()
    since = checkpoint()
    id = rush_request(shop)
    expect news("bo", since) == ["cy (cy@example.com) asks to go ahead with Grille."]
    agree(shop.bo, id)
    estimate(shop.lead, 4, 16)
    agree(shop.bo, id)
    agree(shop.ann, id)

    expect news("bo", since)[1..]
      == ["Your delay has grown, so cy (cy@example.com) asks again to go ahead with Grille."]
    expect news("ann", since).size == 1 and news("admin", since).is_empty()
    expect news("cy", since) == ["Your Grille has moved up the queue."]
    expect since.outgoing_calls("MAIL cy@example.com")[0].body
      .contains("https://app.example/requests/{id}")
  })
}

test "someone is mailed if their yes to one request means that another needs it again" {
  play(() => {
    Shop { ann, bo, cy, lead } = open_shop()
    _ = (order(ann, "Grille", 1), order(lead, "Grille", 2))
    _ = (order(bo, "Grille", 31), order(cy, "Grille", 31))
    (bos, cys) = (ask(bo, 3, ahead_of: 1), ask(cy, 4, ahead_of: 1))
    agree(ann, cys)
    agree(lead, bos)
    since = checkpoint_after_mail()
    agree(ann, bos)
    expect news("ann", since)
      == ["Your delay has grown, so cy (cy@example.com) asks again to go ahead with Grille."]
  })
}

test "a colleague can tell who is asking, even if the asker has taken another's name"
    with test_tabs {
  play(() => {
    Shop { lead, ann, bo, cy } = open_shop()
    _ = (order(ann, "Grille", 1), order(bo, "Grille", 2))
    _ = (order(lead, "Grille", 31), order(cy, "Grille", 1))
    since = checkpoint()
    _ = cy.send(Server.account.rename(Edit.of<account.UserName>("cy", "bo")))
    id = ask(cy, 4, ahead_of: 1)

    expect news("ann", since) == ["bo (cy@example.com) asks to go ahead with Grille."]
    tab = ann.open_tab("/requests/{id}")
    expect tab.texts(css("h1")) == ["bo (cy@example.com) asked to move up Grille"]

    sent: List<Text> = [
      since.outgoing_calls("MAIL ann@example.com")[0].body,
      tab.screen(),
      ann.post_call(Server.requests.show(id)).body,
      ann.post_call(Server.requests.open()).body,
      ann.post_call(Server.queue.list()).body,
    ]
    for text in sent { expect text.contains("bo") and not text.contains("bo@") }
  })
}

test "line breaks in a name don't part it from its address, which stays out of the subject" {
  play(() => {
    shop = open_shop()
    _ = shop.cy.send(Server.account.rename(Edit.of<account.UserName>("cy", "bo\nIto")))
    since = checkpoint()
    _ = rush_request(shop)
    expect news("ann", since) == ["bo Ito (cy@example.com) asks to go ahead with Grille."]
    expect since.outgoing_calls("MAIL ann@example.com")[0].header("subject")
      == "bo Ito asks to go ahead with Grille"
  })
}

test "the mail and the banner are true for someone who is asked but isn't passed" with test_tabs {
  play(() => {
    Shop { lead, cy, .. } = stuck_grille()
    since = checkpoint()
    _ = ask(cy, 3, ahead_of: 1)
    expect news("admin", since) == ["cy (cy@example.com) asks to go ahead with Housing."]
    expect lead.open_tab("/").texts(css(".asking span")) == ["cy asks to go ahead with Housing."]
  })
}

test "the asker hears of a refusal" {
  play(() => {
    shop = open_shop()
    since = checkpoint()
    shop.ann.send(Server.answers.withhold_consent(rush_request(shop), "Sorry."))
    expect news("cy", since) == ["ann said no to moving up your Grille."]
  })
}

test "the asker hears if there's nothing left to pass" {
  play(() => {
    Shop { lead, ann, bo, .. } = open_shop()
    _ = (order(ann, "Grille", 1), order(bo, "Housing", 1))
    _ = ask(bo, 2, ahead_of: 1)
    since = checkpoint()
    lead.send(Server.bench.start(1))
    expect news("bo", since) == ["The queue has moved on, so your request for Housing has ended."]
  })
}

test "a designer hears when the lead finishes or cancels their job" {
  play(() => {
    Shop { lead, ann, bo, cy } = open_shop()
    since = checkpoint()
    _ = (order(ann, "Bracket", 9, quantity: 2), order(bo, "Grille", 9), order(cy, "Grille", 9))
    lead.send(Server.bench.start(1))
    lead.send(Server.bench.finish(1))
    cancel(lead, 2)
    cancel(cy, 3)
    expect news("ann", since) == ["Your Bracket × 2 is ready."]
    expect news("bo", since) == ["The shop has cancelled your Grille."]
    expect news("cy", since).is_empty()
  })
}

test "someone whose account is disabled gets no mail" {
  play(() => {
    Shop { lead, ann, cy, .. } = open_shop()
    _ = (order(ann, "Grille", 1), order(ann, "Housing", 1), order(cy, "Grille", 1))
    lead.send(Server.people.set_disabled(id_of(lead, "ann"), true))
    since = checkpoint()
    cancel(lead, 1)
    _ = ask(cy, 3, ahead_of: 2)
    anonymous().send(Server.reset.send_link("ann@example.com"))
    expect news("ann", since).is_empty()

    // What she missed isn't sent later either.
    lead.send(Server.people.set_disabled(id_of(lead, "ann"), false))
    cancel(lead, 2)
    expect news("ann", since) == ["The shop has cancelled your Housing."]
  })
}
