// Each place where someone can stand with a request: what their screens say, and what they may do.
import calls { CallError }
import test_tabs { css }
import server/scenarios { TestClient }
import ../share/standing { Standing }
import ./answers
import ./main { play }
import ./shop {
  Shop, agree, ask, estimate, half_agreed, open_shop, order, set_daily_hours, set_need_by,
}

with scenarios

// Returns someone who stands there, and the request's id.
fn someone_who_is(standing: Standing) -> (TestClient, Text) {
  if standing is :costs_more {
    Shop { lead, ann, cy, .. } = open_shop()
    _ = (order(ann, "Grille", 1), order(cy, "Grille", 2), order(cy, "Grille", 1))
    id = ask(cy, 3, ahead_of: 1)
    estimate(lead, 3, 16)
    return (cy, id)
  }

  (Shop { lead, ann, bo, cy }, id) = half_agreed(by: :bo)
  if standing is :held { set_daily_hours(lead, 80) }
  if standing is :agreed_but_unhurt { set_need_by(bo, 2, 31) }
  if standing is :ended { agree(ann, id) }
  person = match standing {
    :asking | :held | :costs_more => cy
    :asked => ann
    :agreed | :agreed_but_unhurt | :ended => bo
    :unaffected => lead
  }

  (person, id)
}

// The request's status, its buttons, and the words on its answer form.
fn request_screen(standing: Standing) -> List<Text> {
  match standing {
    :asking => ["Waiting for ann.", "Withdraw"]
    :held => [
      "The shop's figures have changed, and nobody is left to ask. Waiting for your answer.",
      "Withdraw",
      "Do you still want to go ahead?",
      "Your job stays put until you say yes. A move can't be undone, so if these dates look wrong, ask the shop lead first.",
      "Yes, go ahead",
    ]
    :costs_more => [
      "Waiting for your answer.",
      "Withdraw",
      "Do you still want to go ahead?",
      "The move would now cost your other parts more than you were shown. If that's too much, withdraw the request.",
      "Yes, go ahead",
    ]
    :asked => [
      "Waiting for your answer.",
      "May cy go ahead?",
      "You'd only be agreeing to these dates. If your delay grows before the job moves, you'll be asked again.",
      "Yes, go ahead",
      "No, I can't wait",
    ]
    :agreed => [
      "Waiting for ann.",
      "You've agreed",
      "You can change your mind until the job has moved.",
      "No, I can't wait",
    ]
    :agreed_but_unhurt => [
      "Waiting for ann.",
      "You've agreed",
      "The move wouldn't make any part of yours late now, but your yes would count if that changed. You can change your mind until the job has moved.",
      "Take back my yes",
    ]
    :unaffected => ["Waiting for ann."]
    :ended => ["The job has moved up."]
  }
}

fn queue_banner(standing: Standing) -> List<Text> {
  match standing {
    :held => [
      "The shop's figures have changed, and nobody is left to ask. Do you still want to move up your Grille?",
      "See the new dates",
    ]
    :costs_more => [
      "Moving up your Grille would now cost your other parts more.",
      "See what it costs you",
    ]
    :asked => ["cy asks to go ahead with Grille.", "See what it costs you"]
    else => []
  }
}

test "the screens follow where someone stands" with test_tabs {
  set_time_limit(120s)
  play(() => {
    standing = each(Standing.all)
    (person, id) = someone_who_is(standing)
    tab = person.open_tab("/requests/{id}")
    expect tab.texts(css(".standing, main button, .answer-form > h2, .answer-form > p"))
      == request_screen(standing)
    tab.visit("/")
    expect tab.texts(css(".asking > *")) == queue_banner(standing)
    expect tab.count(css("nav .badge")) == tab.count(css(".asking"))
  })
}

type Reply = yes | no | withdraw

table refusal(standing: Standing, reply: Reply) -> Str {
  :ended                          | _         => "This request has already ended."
  :asking                         | :yes      => "You can't answer your own request while it's waiting for a colleague."
  :asking or :held or :costs_more | :no       => "You can't answer your own request."
  :asking or :held or :costs_more | _         => ""
  _                               | :withdraw => "That isn't your request."
  :unaffected                     | _         => "This move wouldn't make any part of yours late, so it doesn't need your answer."
  :agreed or :agreed_but_unhurt   | :yes      => "You've already agreed."
  _                               | _         => ""
}

fn refusal_of(call: fn() fails CallError) -> Text {
  call() catch e { return "{e.message}" }
  ""
}

test "each answer is accepted or refused by where someone stands" {
  set_time_limit(120s)
  play(() => {
    (standing, reply) = (each(Standing.all), each(Reply.all))
    (person, id) = someone_who_is(standing)
    expect refusal(standing, reply) == refusal_of(() => match reply {
      :yes => agree(person, id)
      :no => person.send(Server.answers.withhold_consent(id, ""))
      :withdraw => person.send(Server.answers.withdraw(id))
    })
  })
}
