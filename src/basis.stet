// Says which outlook the saved data gives, so that claims can speak of the real dates. None of this
// runs.
import server/store
import ../share/calendar { Calendar }
import ../share/hours { Hours }
import ./forecast { Slot }
import ./moves { Move }
import ./outlook { Outlook }
import ./progress { Progress, is_worked_off, started_work }
import ./records { Job, Part }
import ./shop_time
import ./state { State }

// All that dates depend on, apart from the queue's order.
pub spec data Basis {
  jobs: store.Table<Int, Job>,
  parts: store.Table<Text, Part>,
  calendar: Calendar,
  progress: Progress,
  now: Moment,
}

pub spec fn basis_of(db: State, now: Moment) -> Basis {
  Basis { jobs: db.jobs, parts: db.parts, calendar: db.calendar, progress: db.progress, now }
}

pub spec fn Basis.gives(self, queue: [Int], outlook: Outlook) -> Bool {
  opaque
  today = @progress.first_uncounted(shop_time.today(@calendar, @now))
  spent = if today == @progress.day { @progress.spent } else { 0 }
  outlook.runway.follows(@calendar, today, spent)
    and @has_slots(queue, outlook.slots, @progress.hours_since(@calendar, today))
    and outlook.runway.allots(outlook.slots, outlook.stretches)
}

// Each started job has had what was left of `hours_since` after the started jobs ahead of it.
pub spec fn Basis.has_slots(self, queue: [Int], slots: [Slot], hours_since: Hours) -> Bool {
  slots.size == queue.size and every place in 0..slots.size {
    @has_slot(queue[place], slots[place], hours_since - @started_hours(queue[..place]))
  }
}

spec fn Basis.has_slot(self, number: Int, slot: Slot, hours_over: Hours) -> Bool {
  job = @jobs.row(number) else return false
  worked = if slot.is_started { max(0, hours_over) } else { 0 }
  (slot.job, slot.owner_id, slot.need_by) == (number, job.owner_id, job.need_by)
    and slot.is_started == (job.stage == :started)
    and slot.blocked_until == job.block_on(shop_time.today(@calendar, @now))?.until
    and slot.hours_left == max(0, @saved_hours(number) - worked)
}

spec fn Basis.started_hours(self, numbers: [Int]) -> Hours {
  numbers.sum(number => if @jobs.row(number)?.stage == :started { @saved_hours(number) } else { 0 })
}

spec fn Basis.saved_hours(self, number: Int) -> Hours {
  job = @jobs.row(number) else return 0
  part_hours = @parts.row(job.part_id)?.hours else 0
  (job.fixed_hours else (part_hours * job.quantity)) - (@progress.worked.get(number) else 0)
}

// The slot is that job as it was when progress was last saved.
pub spec fn Basis.has_saved(self, number: Int, slot: Slot) -> Bool {
  opaque
  @has_slot(number, slot, 0) and slot.hours_left == @saved_hours(number)
}

pub proof fn counts_down(
  basis: Basis,
  queue: [Int],
  saved: [Slot],
  slots: [Slot],
  hours_since: Hours,
) {
  require saved.size == queue.size and is_worked_off(slots, saved, hours_since)
  require every place in 0..queue.size { basis.has_saved(queue[place], saved[place]) }
  claim basis.has_slots(queue, slots, hours_since)

  prove every place in 0..queue.size {
    basis.has_slot(queue[place], slots[place], hours_since - basis.started_hours(queue[..place]))
  } by {
    has_same_started_hours(basis, queue, saved, place)
    prove basis.has_saved(queue[place], saved[place])
  }
}

proof fn has_same_started_hours(basis: Basis, queue: [Int], saved: [Slot], count: Int) {
  require saved.size == queue.size and 0 <= count <= queue.size
  require every place in 0..queue.size { basis.has_saved(queue[place], saved[place]) }
  claim basis.started_hours(queue[..count]) == saved[..count].sum(started_work)

  if count > 0 {
    has_same_started_hours(basis, queue, saved, count - 1)
    prove basis.has_saved(queue[count - 1], saved[count - 1])
  }
}

// A move changes no job's hours, so the dates that it promises are those that the queue then shows.
pub proof fn moves_as_promised(
  basis: Basis,
  queue: [Int],
  slots: [Slot],
  hours_since: Hours,
  move: Move,
) {
  require basis.has_slots(queue, slots, hours_since) and move.from < queue.size
  require every place in move.to..=move.from { not slots[place].is_started }
  claim basis.has_slots(move.applied_to(queue), move.applied_to(slots), hours_since)

  Move { from, to } = move
  (moved, moved_slots) = (move.applied_to(queue), move.applied_to(slots))
  prove every place in 0..queue.size {
    hours_over = hours_since - basis.started_hours(moved[..place])
    basis.has_slot(moved[place], moved_slots[place], hours_over)
  } by {
    if place < to {
      prove moved[..place] == queue[..place]
    } else if place > from {
      (ahead, passed, behind) = (queue[..to], queue[to..from], queue[from + 1..place])
      prove identical(moved[..place], ahead + [queue[from]] + passed + behind)
      prove identical(queue[..place], ahead + passed + [queue[from]] + behind)
      adds_up_in_any_order(basis, ahead, [queue[from]], passed, behind)
    } else {
      was = if place == to { from } else { place - 1 }
      prove moved[place] == queue[was] and moved_slots[place] == slots[was]
    }
  }
}

proof fn adds_up_in_any_order(basis: Basis, a: [Int], b: [Int], c: [Int], d: [Int]) {
  claim basis.started_hours(a + b + c + d) == basis.started_hours(a + c + b + d)
}
