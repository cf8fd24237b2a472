// Saying yes or no to a request to move up, taking back a yes, and withdrawing the request.
// review.stet then moves the job if it may.
import calls { CallError, Seen }
import server/backend { Tx, User }
import ../share/setback { Setback }
import ./access { is_involved, unknown_request }
import ./records { Note, Remark, Request }
import ./request_mail
import ./state { State }

// `seen` is what the person was told that the move would do to their parts.
export mutation agree(
  user: User,
  edit db: State,
  edit tx: Tx,
  id: Text,
  seen: Seen<List<Setback>>,
  words: Note,
) {
  claim if not is_involved(old db, user, id) {
    fails CallError(refusal) and refusal == unknown_request
  }

  // The consent that's saved is for just what they saw.
  claim if succeeds {
    (old db).requests.row(id) is some(was)
      and db.requests.row(id) is some(now)
      and now.consents == was.consents + seen.value
      and every consent in was.consents { now.consents.has(consent) }
  }

  var request = access.request(db, user, id, :agree)
  own_setbacks = request.setbacks_for(user.id)
  seen.check_unchanged(
    own_setbacks,
    message: "Your dates have changed since you saw them. Look again, and then answer.",
  )
  request.consents.extend(own_setbacks)
  request.is_held = false  // Only its asker may say yes to one that's held.
  db.requests.put(id, request)
  db.add_remark(id, Remark { at: tx.now, person_id: user.id, kind: :agreed, words })
}

// Declines the request, or just takes back the caller's yes if the move wouldn't hurt them. It's
// one call, since which of those it is may have changed since their screen was drawn.
export mutation withhold_consent(user: User, edit db: State, edit tx: Tx, id: Text, words: Note) {
  claim if not is_involved(old db, user, id) {
    fails CallError(refusal) and refusal == unknown_request
  }

  // A colleague can always stop a yes of theirs that's saved, whatever the move would do to them
  // now.
  claim if is_involved(old db, user, id) and (old db).requests.row(id) is some(was) {
    has_agreed = any consent in was.consents { consent.owner_id == user.id }
    if was.is_open() and has_agreed and was.asker_id != user.id { succeeds }
  }

  // That ends the request if the move would hurt them. Otherwise it drops their consents alone.
  claim if succeeds {
    (old db).requests.row(id) is some(was)
      and db.requests.row(id) is some(now)
      and if any setback in was.setbacks { setback.owner_id == user.id } {
        now.status == :declined(user.id)
      } else {
        now.is_open() and every consent: Setback {
          now.consents.has(consent) == (was.consents.has(consent) and consent.owner_id != user.id)
        }
      }
  }

  request = access.request(db, user, id, :withhold_consent)
  if access.standing(user, request) is :agreed_but_unhurt {
    take_back_yes(edit db, tx, id, request, user.id, words)
  } else {
    decline(edit db, edit tx, id, request, user.id, words)
  }
}

fn decline(edit db: State, edit tx: Tx, id: Str, request: Request, person_id: Str, words: Str) {
  declined = Request { ..request, status: :declined(person_id) }
  db.requests.put(id, declined)
  db.add_remark(id, Remark { at: tx.now, person_id, kind: :declined, words })
  request_mail.tell_outcome(db, edit tx, id, declined)
}

// Their lapsed consents go too: if they're asked again, it won't be because their delay has grown.
fn take_back_yes(edit db: State, tx: Tx, id: Str, request: Request, person_id: Str, words: Str) {
  consents = request.consents.filter(consent => consent.owner_id != person_id)
  lapsed = request.lapsed.filter(consent => consent.owner_id != person_id)
  db.requests.put(id, Request { ..request, consents, lapsed })
  db.add_remark(id, Remark { at: tx.now, person_id, kind: :took_back, words })
}

export mutation withdraw(user: User, edit db: State, edit tx: Tx, id: Text) {
  claim if not is_involved(old db, user, id) {
    fails CallError(refusal) and refusal == unknown_request
  }

  // This is how the asker stops their own yes.
  claim if (old db).requests.row(id) is some(was) and was.is_open() and was.asker_id == user.id {
    succeeds and db.requests.row(id)?.status == :withdrawn
  }

  request = access.request(db, user, id, :withdraw)
  db.requests.put(id, Request { ..request, status: :withdrawn })
  db.add_remark(id, Remark { at: tx.now, person_id: user.id, kind: :withdrawn })
}
