// The wording of each mail about a request to move up.
import server/saved_state { Tx }
import ./account
import ./notices
import ./records { Request }
import ./state { State }

// Anyone can take any name, so the mail's body gives the asker's address beside it.
pub fn ask_for_answer(db: State, edit tx: Tx, id: Str, request: Request, person_id: Str) {
  (name, title) = (account.name_of(db, request.asker_id), db.title_of(request.job))
  address = account.address_of(tx.members, request.asker_id)
  subject = question(request, person_id, name, title)
  body = question(request, person_id, "{name} ({address})", title)
  notices.ask_for_answer(edit tx, person_id, subject, body, id)
}

fn question(request: Request, person_id: Str, asker: Str, title: Str) -> Text {
  if request.is_held {
    "The shop's figures have changed and nobody is left to ask, so moving up your {title} needs your answer"
  } else if person_id == request.asker_id {
    "Moving up your {title} would now cost your other parts more, so it needs your answer"
  } else if request.lapsed.any(earlier => earlier.owner_id == person_id) {
    "Your delay has grown, so {asker} asks again to go ahead with {title}"
  } else {
    "{asker} asks to go ahead with {title}"
  }
}

// Tells the asker how their request has ended.
pub fn tell_outcome(db: State, edit tx: Tx, id: Str, ended: Request) {
  title = db.title_of(ended.job)
  news = match ended.status {
    :moved => "Your {title} has moved up the queue"
    :declined(by_id) => "{account.name_of(db, by_id)} said no to moving up your {title}"
    :blocked => "A blocked job can't move up, so your request for {title} has ended"
    :overtaken if db.job(ended.job).stage.is_in_queue() =>
      "The queue has moved on, so your request for {title} has ended"

    // The asker did this themselves, or is told that their job is done or cancelled.
    :overtaken | :withdrawn => return
    :open => panic("an open request has no outcome")
  }

  notices.tell(edit tx, ended.asker_id, news, :request(id))
}
