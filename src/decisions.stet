// What a review decides about one request. These are plain functions of the request and the
// outlook, and review.stet saves what they return.
import ../share/setback { Setback }
import ./moves { Move }
import ./outlook { Outlook }
import ./queue_claims { has_dates, is_asked_for }
import ./records { Request, owners_of }
import ./request_claims { is_followed_up, matches_outlook }
import ./request_rules { has_no_outgrown_consent, keeps_standing_consents, waits_just_for_consent }
import ./review_proof { is_reviewed, started_lead }

// The move that a request asks for as the queue stands, if there's still one to make.
pub fn move_for(request: Request, outlook: Outlook) -> Move? {
  claim if result is some(move) { is_asked_for(move, request, outlook.slots) }
  claim every move: Move {
    if is_asked_for(move, request, outlook.slots) { result == move }
  }

  from = try outlook.slots.find_where(
    slot => slot.job == request.job and slot.owner_id == request.asker_id
  )
  to = try outlook.slots.find_where(slot => not slot.is_started and request.passing.has(slot.job))
  if to < from { Move { from, to } } else { none }
}

// Whether it can be granted now.
pub fn is_ready(request: Request, outlook: Outlook) -> Bool {
  move = move_for(request, outlook) else return false
  not request.is_held and move.is_allowed(outlook.slots, outlook.runway, request.consents)
}

// The request as it's saved once its move is made.
pub fn as_moved(saved: Request, move: Move, outlook: Outlook) -> Request {
  proved require saved.is_open() and move_for(saved, outlook) == move and is_ready(saved, outlook)
  claim identical(result, Request {
    ..saved,
    status: :moved,
    gain: result.gain,
    setbacks: result.setbacks,
  })

  claim has_dates(result, move, outlook)
  claim is_followed_up(saved, result)
  claim waits_just_for_consent(result)

  Request { ..with_dates(saved, move, outlook), status: :moved }
}

// The request as it's saved while it goes on waiting.
pub fn as_still_open(saved: Request, move: Move, outlook: Outlook, review_at: Moment) -> Request {
  proved require saved.is_open() and move_for(saved, outlook) == move
  proved require outlook.slots[move.from].blocked_until is none
  claim result.is_open() and is_reviewed(saved, result)
  claim is_followed_up(saved, result)
  claim matches_outlook(result, outlook)
  claim waits_just_for_consent(result)
  claim if started_lead(outlook.slots) and result.is_held {
    saved.is_held or is_ready(saved, outlook)
  }

  var request = with_dates(saved, move, outlook)
  drop_outgrown_consents(edit request)
  request.shown_to = audience(saved, request.setbacks)
  request.review_at = review_at
  request.is_held = moves.unagreed(request.setbacks, request.consents).is_empty()
  proof review_proof.is_held_just_if_agreed(saved, request, move, outlook)
  request
}

// A consent that's dropped is gone for good, even if the delay shrinks back.
fn drop_outgrown_consents(edit request: Request) {
  spec was = old request
  claim identical(request, Request { ..was, consents: request.consents, lapsed: request.lapsed })
  claim request.consents.size <= was.consents.size
  claim every consent in request.consents { was.consents.has(consent) }
  claim has_no_outgrown_consent(request) and keeps_standing_consents(request, was.consents)

  kept = moves.standing_consents(request.consents, request.setbacks)
  outgrown = request.consents.filter(consent => not kept.has(consent))
  asked_again = owners_of(outgrown)
  request.lapsed =
    request.lapsed.filter(earlier => not asked_again.has(earlier.owner_id)) + outgrown
  request.consents = kept
}

// Those that it has been put to before, and any other colleague who has one of the setbacks.
fn audience(saved: Request, setbacks: [Setback]) -> List<Text> {
  claim every setback in setbacks {
    setback.owner_id == saved.asker_id or result.has(setback.owner_id)
  }

  claim every id in result {
    saved.shown_to.has(id) or any setback in setbacks { setback.owner_id == id }
  }

  saved.shown_to
    + owners_of(setbacks).filter(id => id != saved.asker_id and not saved.shown_to.has(id))
}

fn with_dates(request: Request, move: Move, outlook: Outlook) -> Request {
  claim has_dates(result, move, outlook)

  Request {
    ..request,
    gain: move.effect(outlook.slots, outlook.runway, move.from),
    setbacks: move.setbacks(outlook.slots, outlook.runway),
  }
}
