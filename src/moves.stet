// Who a move up the queue would hurt, and whether it may go ahead. These are plain functions of the
// queue, so what they claim is proved for every queue and every calendar.
import ../share/setback { Setback }
import ./forecast { Runway, Slot }
import ./stretches { Stretch }

// The job at `from` goes to `to`, and those in between each drop one place. Places count from 0.
pub data Move { from: Size, to: Size } where to < from

pub fn Move.apply<T: Copy + Owned>(self, items: [T]) -> List<T> {
  require @from < items.size
  claim result.size == items.size
  claim every place in 0..items.size { identical(result[@new_place(place)], items[place]) }
  claim identical(result, @applied_to(items))

  var moved = List<T>()
  moved.extend(items[..@to])
  moved.push(items[@from])
  moved.extend(items[@to..@from])
  moved.extend(items[@from + 1..])
  moved
}

pub spec fn Move.applied_to<T: Copy + Owned>(self, items: [T]) -> [T] {
  require @from < items.size

  items[..@to] + [items[@from]] + items[@to..@from] + items[@from + 1..]
}

pub fn Move.new_place(self, place: Int) -> Int {
  if place == @from { @to } else if @to <= place < @from { place + 1 } else { place }
}

// What the move would do to the job at `place`, whether or not that's any harm.
pub fn Move.effect(self, slots: [Slot], runway: Runway, place: Int) -> Setback {
  require @from < slots.size and 0 <= place < slots.size

  (before, after) = (runway.stretches(slots), runway.stretches(@apply(slots)))
  compare(slots[place], runway, before[place], after[@new_place(place)])
}

// The same for each job, in the order of `slots`.
pub fn Move.effects(self, slots: [Slot], runway: Runway) -> List<Setback> {
  require @from < slots.size
  claim result.size == slots.size
  claim every place in 0..slots.size { result[place] == @effect(slots, runway, place) }

  (before, after) = (runway.stretches(slots), runway.stretches(@apply(slots)))
  List.filled_by(
    slots.size,
    place => compare(slots[place], runway, before[place], after[@new_place(place)]),
  )
}

fn compare(slot: Slot, runway: Runway, before: Stretch, after: Stretch) -> Setback {
  Slot { job, owner_id, need_by, .. } = slot
  Setback { job, owner_id, need_by, was: runway.last_day(before), becomes: runway.last_day(after) }
}

// The brief's words: the part would become late, or would be later than it already is.
spec fn Move.hurts(self, slots: [Slot], runway: Runway, place: Int) -> Bool {
  becomes = runway.finish(@apply(slots), @new_place(place)).day_number()
  becomes > slots[place].need_by.day_number() and becomes > runway.finish(slots, place).day_number()
}

// The jobs that the move would make late or later, including any of the mover's own. One that's
// behind the mover is hurt if the move takes the wait that it was filling.
pub fn Move.setbacks(self, slots: [Slot], runway: Runway) -> List<Setback> {
  require @from < slots.size
  claim every place in 0..slots.size {
    if @hurts(slots, runway, place) { result.has(@effect(slots, runway, place)) }
  }

  claim every setback in result {
    any place in 0..slots.size {
      @hurts(slots, runway, place) and setback == @effect(slots, runway, place)
    }
  }

  @effects(slots, runway).filter(effect => effect.is_harmful())
}

pub spec fn is_covered(setback: Setback, consents: [Setback]) -> Bool {
  any consent in consents { consent.covers(setback) }
}

// The setbacks that still need their owners' consent.
pub fn unagreed(setbacks: [Setback], consents: [Setback]) -> List<Setback> {
  claim every setback in result { setbacks.has(setback) }
  claim every setback in setbacks { result.has(setback) == (not is_covered(setback, consents)) }

  setbacks.filter(setback => not consents.any(consent => consent.covers(setback)))
}

// A consent is the setback that someone was shown when they agreed, or when they asked.
pub fn Move.is_allowed(self, slots: [Slot], runway: Runway, consents: [Setback]) -> Bool {
  require @from < slots.size
  spec passes_nothing_started = every place in @to..=@from { not slots[place].is_started }
  spec is_blocked = slots[@from].blocked_until is not none
  spec has_every_consent = every place in 0..slots.size {
    if @hurts(slots, runway, place) {
      any consent in consents { consent.covers(@effect(slots, runway, place)) }
    }
  }

  // It needs consent from exactly the people that it hurts, and passes nothing that's started.
  claim if result { passes_nothing_started }
  claim if result { has_every_consent }
  claim if passes_nothing_started and has_every_consent and not is_blocked { result }

  // A blocked job could pass everyone for nothing, and then be released early.
  claim if is_blocked { not result }

  // Nobody ends up waiting past a day that they had either asked for, been told or accepted.
  claim every place in 0..slots.size {
    slot = slots[place]
    finish = runway.finish(@apply(slots), @new_place(place)).day_number()
    if result {
      finish <= slot.need_by.day_number()
        or finish <= runway.finish(slots, place).day_number()
        or any consent in consents {
          consent.job == slot.job
            and consent.owner_id == slot.owner_id
            and finish <= consent.becomes.day_number()
        }
    }
  }

  if slots[@to..@from + 1].any(slot => slot.is_started) { return false }
  if slots[@from].blocked_until is not none { return false }
  missing = unagreed(@setbacks(slots, runway), consents)
  prove if missing.size > 0 { not has_every_consent } by {
    prove not is_covered(missing[0], consents)
    prove any place in 0..slots.size {
      @hurts(slots, runway, place) and missing[0] == @effect(slots, runway, place)
    }
  }

  missing.is_empty()
}

// Drops everything that a person agreed to if any part of their delay has grown past it.
pub fn standing_consents(consents: [Setback], setbacks: [Setback]) -> List<Setback> {
  claim every kept in result { consents.has(kept) }
  claim every consent in consents {
    result.has(consent) == every setback in setbacks {
      if setback.owner_id == consent.owner_id {
        any given in consents { given.covers(setback) }
      }
    }
  }

  uncovered = unagreed(setbacks, consents)
  consents.filter(consent => uncovered.all(setback => setback.owner_id != consent.owner_id))
}
