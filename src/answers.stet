// Answering a request to move up, or taking one back. review.stet then moves the job if it may.
import calls { CallError, Seen }
import server/backend { Tx, User }
import ../share/setback { Setback }
import ./access { is_involved, unknown_request }
import ./account
import ./notices
import ./records { Note, Remark, Request }
import ./state { State }

// `seen` is what the person was told that the move would do to their parts.
export mutation agree(
  user: User,
  edit db: State,
  edit tx: Tx,
  id: Text,
  seen: Seen<List<Setback>>,
  words: Note,
) {
  claim if not is_involved(old db, user, id) {
    fails CallError(refusal) and refusal == unknown_request
  }

  // The consent that's saved is for just what they saw.
  claim if succeeds {
    (old db).requests.row(id) is some(was)
      and db.requests.row(id) is some(now)
      and now.consents == was.consents + seen.value
      and every consent in was.consents { now.consents.has(consent) }
  }

  var request = access.request(db, user, id, :agree)
  own_setbacks = request.setbacks_for(user.id)
  seen.check_unchanged(
    own_setbacks,
    message: "Your dates have changed since you saw them. Look again, and then answer.",
  )
  request.consents.extend(own_setbacks)
  request.is_held = false  // Only its asker may say yes to one that's held.
  db.requests.put(id, request)
  db.add_remark(id, Remark { at: tx.now, person_id: user.id, kind: :agreed, words })
}

// Someone who has agreed can still do this, until the job has moved. If the move wouldn't hurt them
// now, it only takes back their yes.
export mutation decline(user: User, edit db: State, edit tx: Tx, id: Text, words: Note) {
  claim if not is_involved(old db, user, id) {
    fails CallError(refusal) and refusal == unknown_request
  }

  // A colleague can always stop a yes of theirs that's saved, whatever the move would do to them
  // now.
  claim if is_involved(old db, user, id) and (old db).requests.row(id) is some(was) {
    has_agreed = any consent in was.consents { consent.owner_id == user.id }
    if was.is_open() and has_agreed and was.asker_id != user.id { succeeds }
  }

  // That ends the request if the move would hurt them. Otherwise it drops their consents alone.
  claim if succeeds {
    (old db).requests.row(id) is some(was)
      and db.requests.row(id) is some(now)
      and if any setback in was.setbacks { setback.owner_id == user.id } {
        now.status == :declined(user.id)
      } else {
        now.is_open() and every consent: Setback {
          now.consents.has(consent) == (was.consents.has(consent) and consent.owner_id != user.id)
        }
      }
  }

  var request = access.request(db, user, id, :decline)
  if not request.would_hurt(user.id) {
    request.consents.retain(consent => consent.owner_id != user.id)

    // If they're asked again, it won't be because their delay has grown.
    request.lapsed.retain(consent => consent.owner_id != user.id)
    db.requests.put(id, request)
    db.add_remark(id, Remark { at: tx.now, person_id: user.id, kind: :took_back, words })
    return
  }

  db.requests.put(id, Request { ..request, status: :declined(user.id) })
  db.add_remark(id, Remark { at: tx.now, person_id: user.id, kind: :declined, words })

  news = "{account.name_of(db, user.id)} said no to moving up your {db.title_of(request.job)}"
  notices.tell(edit tx, request.asker_id, news, :request(id))
}

export mutation withdraw(user: User, edit db: State, edit tx: Tx, id: Text) {
  claim if not is_involved(old db, user, id) {
    fails CallError(refusal) and refusal == unknown_request
  }

  // This is how the asker stops their own yes.
  claim if (old db).requests.row(id) is some(was) and was.is_open() and was.asker_id == user.id {
    succeeds and db.requests.row(id)?.status == :withdrawn
  }

  request = access.request(db, user, id, :withdraw)
  db.requests.put(id, Request { ..request, status: :withdrawn })
  db.add_remark(id, Remark { at: tx.now, person_id: user.id, kind: :withdrawn })
}
