import ../share/calendar { Calendar }
import ./forecast { blocked, slot }
import ./main { march }

fn runway_for(slots: [Slot]) -> Runway { Runway(Calendar {}, march(1), 0, slots) }

fn setback(job: Int, owner_id: Str, need_by: Int, was: Int, becomes: Int) -> Setback {
  Setback { job, owner_id, need_by: march(need_by), was: march(was), becomes: march(becomes) }
}

// A day's work each, so they finish from Monday the 1st to Friday the 5th.
const week_of_jobs = [
  slot(1, "ann", 8, 1),  // just on time
  slot(2, "bo", 8, 3),   // has a day to spare
  slot(3, "cy", 8, 1),   // already late
  slot(4, "di", 8, 4),   // just on time
  slot(5, "di", 8, 1),
]

const to_front = Move { from: 4, to: 0 }

test "a move hurts those it makes late or later, and not those with time to spare" {
  expect to_front.setbacks(week_of_jobs, runway_for(week_of_jobs))
    == [setback(1, "ann", 1, 1, 2), setback(3, "cy", 1, 3, 4), setback(4, "di", 4, 4, 5)]
}

test "with nothing blocked, a move hurts nobody that it doesn't pass" {
  expect Move { from: 2, to: 1 }.setbacks(week_of_jobs, runway_for(week_of_jobs)).is_empty()
}

test "a move past a blocked job can hurt one behind, and costs more or less by how far it goes" {
  // They finish on the 2nd, 4th, 8th and 1st.
  slots = [
    blocked(slot(1, "ann", 8, 2), 2), slot(2, "bo", 16, 4), slot(3, "cy", 16, 2),
    slot(4, "di", 8, 1),
  ]
  runway = runway_for(slots)
  expect Move { from: 2, to: 1 }.setbacks(slots, runway) == [setback(2, "bo", 4, 4, 8)]
  expect Move { from: 2, to: 0 }.setbacks(slots, runway)
    == [setback(1, "ann", 2, 2, 3), setback(2, "bo", 4, 4, 5), setback(4, "di", 1, 1, 8)]
}

test "a late job isn't hurt if it still finishes on the same day" {
  slots = [slot(1, "ann", 10, 1), slot(2, "bo", 6, 1)]
  expect Move { from: 1, to: 0 }.setbacks(slots, runway_for(slots)).is_empty()
}

test "a move needs the consent of everyone it hurts, even the mover" {
  runway = runway_for(week_of_jobs)
  consents = [setback(1, "ann", 1, 1, 2), setback(3, "cy", 1, 3, 4), setback(4, "di", 4, 4, 5)]
  expect to_front.is_allowed(week_of_jobs, runway, consents)
  silent = each("ann", "cy", "di")
  expect not to_front.is_allowed(week_of_jobs, runway, consents.filter(it => it.owner_id != silent))
}

test "no consent lets a job pass one that's started" {
  slots = [Slot { ..slot(1, "ann", 8, 31), is_started: true }, slot(2, "bo", 8, 1)]
  expect not Move { from: 1, to: 0 }.is_allowed(slots, runway_for(slots), [
    setback(1, "ann", 31, 1, 2),
  ])
}

test "a blocked job can't move up, even though that would hurt nobody" {
  slots = [slot(1, "ann", 8, 1), blocked(slot(2, "bo", 8, 1), 8)]
  (move, runway) = (Move { from: 1, to: 0 }, runway_for(slots))
  expect move.setbacks(slots, runway).is_empty() and not move.is_allowed(slots, runway, [])
}

test "consent covers a delay that has shrunk, but none that has grown in any way" {
  agreed = setback(1, "ann", 2, 3, 4)
  expect agreed.covers(setback(1, "ann", 2, 2, 3))
  expect not agreed.covers(setback(1, "ann", 3, 4, 5))  // It finishes later.
  expect not agreed.covers(setback(1, "ann", 1, 3, 4))  // It's more days late.
  expect not agreed.covers(setback(1, "ann", 2, 2, 4))  // The move costs it more days.
  expect not agreed.covers(setback(2, "ann", 2, 3, 4))
}

test "someone loses their whole consent if another of their jobs is drawn in" {
  (anns, cys) = (setback(1, "ann", 1, 1, 2), setback(3, "cy", 1, 3, 4))
  expect standing_consents([anns, cys], [anns, setback(2, "ann", 2, 2, 3), cys]) == [cys]
}
