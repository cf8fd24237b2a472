// What follows from the way that forecast.stet hands out the shop's hours. None of this runs.
import time { Date }
import ../share/hours { Hours }
import ./forecast { Runway, Slot }
import ./moves { Move }
import ./stretches { Stretch, has_room }
import ./turns { is_next }

// No job is worked on or finished before its earliest day.
pub proof fn waits_for_its_day(
  runway: Runway,
  slots: [Slot],
  stretches: [Stretch],
  place: Int,
  earliest: Date,
) {
  require runway.allots(slots, stretches) and 0 <= place < slots.size
  require slots[place].blocked_until == earliest and slots[place].hours_left > 0
  claim if runway.first_day(stretches[place]) returns day {
    day.day_number() >= earliest.day_number()
  }

  claim if runway.last_day(stretches[place]) returns day {
    day.day_number() >= earliest.day_number()
  }
}

// With nothing blocked, each of the first `count` jobs follows on from those ahead of it.
pub proof fn follows_on(runway: Runway, slots: [Slot], stretches: [Stretch], count: Int) {
  require runway.allots(slots, stretches) and 0 <= count <= slots.size
  require every slot in slots { slot.blocked_until is none }

  spec booked = slots[..count].sum(slot => slot.hours_left)
  claim count == 0 or stretches[count - 1].to == booked
  claim every from: Hours, hours: Hours {
    if from >= 0 {
      has_room(stretches[..count], from, hours) == (from >= booked)
    }
  }

  if count > 0 {
    follows_on(runway, slots, stretches, count - 1)
    (last, ahead) = (stretches[count - 1], stretches[..count - 1])
    before = slots[..count - 1].sum(slot => slot.hours_left)
    prove last.is_first_fit(ahead, 0, slots[count - 1].hours_left)
    prove last.from >= before >= 0
    prove has_room(ahead, before, slots[count - 1].hours_left)
    prove last.from == before and last.to == booked
    prove stretches[..count] == ahead + [last]
  }
}

// ## Starting a job

// Putting the next job just behind those that are started leaves every job the hours that it had.
pub proof fn start_keeps_stretches(
  runway: Runway,
  slots: [Slot],
  move: Move,
  was: [Stretch],
  now: [Stretch],
) {
  require move.from < slots.size and is_next(slots, was, move.from)
  require every place in move.to..=move.from {
    not slots[place].is_started and slots[place].hours_left > 0
  }

  require runway.allots(slots, was) and runway.allots(move.applied_to(slots), now)
  claim every place in 0..slots.size { now[move.new_place(place)] == was[place] }

  (moved, kept) = (move.applied_to(slots), move.applied_to(was))
  prove every place in 0..slots.size { runway.has_first_fit(moved, kept, place) } by {
    still_fits_first(runway, slots, move, was, place)
  }

  is_unique(runway, moved, kept, now, slots.size)
}

proof fn still_fits_first(runway: Runway, slots: [Slot], move: Move, was: [Stretch], place: Int) {
  require move.from < slots.size and is_next(slots, was, move.from)
  require every at in move.to..=move.from { not slots[at].is_started and slots[at].hours_left > 0 }
  require runway.allots(slots, was) and 0 <= place < slots.size
  claim runway.has_first_fit(move.applied_to(slots), move.applied_to(was), place)

  Move { from, to } = move
  (moved, kept) = (move.applied_to(slots), move.applied_to(was))
  prove runway.has_first_fit(slots, was, from)
  if place < to {
    prove runway.has_first_fit(slots, was, place)
    prove kept[..place] == was[..place]
      and kept[place] == was[place]
      and moved[place] == slots[place]
  } else if place == to {
    // The jobs that it passes all begin after it ends, so they were never in its way.
    prove every at in to..from { was[at].from >= was[from].to } by {
      prove runway.has_first_fit(slots, was, at)
      prove not was[..from][at].is_in_way(was[from].from, slots[from].hours_left)
    }

    prove kept[..place] == was[..to] and kept[place] == was[from] and moved[place] == slots[from]
  } else if place <= from {
    // A job that it passes has one more stretch to keep clear of, and already did.
    prove runway.has_first_fit(slots, was, place - 1)
    prove not was[..from][place - 1].is_in_way(was[from].from, slots[from].hours_left)
    prove kept[place] == was[place - 1] and moved[place] == slots[place - 1]
    prove every other: Stretch {
      kept[..place].has(other) == (was[..place - 1].has(other) or other == was[from])
    }
  } else {
    prove runway.has_first_fit(slots, was, place)
    prove kept[place] == was[place] and moved[place] == slots[place]
    prove every other: Stretch { kept[..place].has(other) == was[..place].has(other) }
  }
}

// The rule leaves no choice.
proof fn is_unique(runway: Runway, slots: [Slot], one: [Stretch], other: [Stretch], count: Int) {
  require runway.allots(slots, one) and runway.allots(slots, other) and 0 <= count <= slots.size
  claim one[..count] == other[..count]

  if count > 0 {
    is_unique(runway, slots, one, other, count - 1)
    prove runway.has_first_fit(slots, one, count - 1)
      and runway.has_first_fit(slots, other, count - 1)
    prove one[count - 1] == other[count - 1]
  }
}
