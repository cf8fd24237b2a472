// Which job is next to start. `State.start_job` then moves it in the queue.
import ./forecast { Slot }
import ./stretches { Stretch }

// The place of the waiting job whose stretch comes first, even if it's still blocked.
pub fn next_to_start(slots: [Slot], stretches: [Stretch]) -> Size? {
  require stretches.size == slots.size
  claim if result is some(next) { is_next(slots, stretches, next) }
  claim (result is none) == every slot in slots { slot.is_started }

  var next: Size? = none
  for place, slot in slots {
    if slot.is_started { continue }
    if next is some(best) and stretches[best].from <= stretches[place].from { continue }
    next = place
  }

  next
}

pub spec fn is_next(slots: [Slot], stretches: [Stretch], next: Int) -> Bool {
  0 <= next < slots.size
    and stretches.size == slots.size
    and not slots[next].is_started
    and every place in 0..slots.size {
      slots[place].is_started or stretches[next].from <= stretches[place].from
    }
}

// The place of the first job that hasn't been started, which has nothing to pass.
pub fn first_waiting(slots: [Slot]) -> Size? { slots.find_where(slot => not slot.is_started) }
