// What a review decides about one request. These are plain functions of the request and the
// outlook, and review.stet saves what they return.
import ./moves { Move }
import ./outlook { Outlook }
import ./queue_claims { has_dates, is_asked_for }
import ./records { Request, owners_of }
import ./request_claims { fits, is_followed_up }
import ./request_rules { waits_just_for_consent }
import ./review_proof { is_reviewed, started_lead }

// The move that a request asks for as the queue stands, if there's still one to make.
pub fn move_for(request: Request, outlook: Outlook) -> Move? {
  claim if result is some(move) { is_asked_for(move, request, outlook.slots) }
  claim every move: Move {
    if is_asked_for(move, request, outlook.slots) { result == move }
  }

  from = try outlook.slots.find_where(
    slot => slot.job == request.job and slot.owner_id == request.asker_id
  )
  to = try outlook.slots.find_where(slot => not slot.is_started and request.passing.has(slot.job))
  if to < from { Move { from, to } } else { none }
}

// Whether it can be granted now.
pub fn is_ready(request: Request, outlook: Outlook) -> Bool {
  move = move_for(request, outlook) else return false
  not request.is_held and move.is_allowed(outlook.slots, outlook.runway, request.consents)
}

// The request as it's saved once its move is made.
pub fn as_moved(saved: Request, move: Move, outlook: Outlook) -> Request {
  proved require saved.is_open() and move_for(saved, outlook) == move and is_ready(saved, outlook)
  claim identical(result, Request {
    ..saved,
    status: :moved,
    gain: result.gain,
    setbacks: result.setbacks,
  })

  claim has_dates(result, move, outlook)
  claim is_followed_up(saved, result)
  claim waits_just_for_consent(result)

  request = Request { ..with_dates(saved, move, outlook), status: :moved }
  prove moves.unagreed(request.setbacks, saved.consents).size == 0
  prove every setback in request.setbacks { moves.is_covered(setback, saved.consents) }

  request
}

// The request as it's saved while it goes on waiting. A consent that's dropped is gone for good,
// even if the delay shrinks back.
pub fn as_still_open(saved: Request, move: Move, outlook: Outlook, review_at: Moment) -> Request {
  proved require saved.is_open() and move_for(saved, outlook) == move
  proved require outlook.slots[move.from].blocked_until is none
  claim result.is_open() and is_reviewed(saved, result)
  claim is_followed_up(saved, result)
  claim fits(result, outlook)
  claim waits_just_for_consent(result)
  claim if started_lead(outlook.slots) and result.is_held {
    saved.is_held or is_ready(saved, outlook)
  }

  var request = with_dates(saved, move, outlook)
  request.consents = moves.standing_consents(saved.consents, request.setbacks)
  outgrown = saved.consents.filter(consent => not request.consents.has(consent))
  asked_again = owners_of(outgrown)
  request.lapsed = saved.lapsed.filter(earlier => not asked_again.has(earlier.owner_id)) + outgrown
  request.shown_to += owners_of(request.setbacks)
    .filter(id => id != saved.asker_id and not saved.shown_to.has(id))
  request.review_at = review_at
  request.is_held = moves.unagreed(request.setbacks, request.consents).is_empty()

  prove is_asked_for(move, request, outlook.slots) and has_dates(request, move, outlook)
  prove every setback in request.setbacks {
    setback.owner_id == saved.asker_id or request.shown_to.has(setback.owner_id)
  }

  prove every id in request.shown_to {
    saved.shown_to.has(id) or any setback in request.setbacks { setback.owner_id == id }
  }

  prove if started_lead(outlook.slots) and not saved.is_held and not is_ready(saved, outlook) {
    not request.is_held
  } by {
    prove every place in move.to..=move.from { not outlook.slots[place].is_started }
    prove not move.is_allowed(outlook.slots, outlook.runway, saved.consents)
    unagreed = moves.unagreed(request.setbacks, saved.consents)
    prove unagreed.size > 0
    prove request.setbacks.has(unagreed[0])
    prove not moves.is_covered(unagreed[0], request.consents)
  }

  request
}

fn with_dates(request: Request, move: Move, outlook: Outlook) -> Request {
  claim has_dates(result, move, outlook)

  Request {
    ..request,
    gain: move.effect(outlook.slots, outlook.runway, move.from),
    setbacks: move.setbacks(outlook.slots, outlook.runway),
  }
}
