// The queue as it stands at one moment, with what's needed to put dates on it.
import time { Date }
import ../share/hours { Hours }
import ./basis { basis_of }
import ./forecast { Runway, Slot }
import ./shop_time
import ./state { State }
import ./stretches { Stretch }
import ./turns

// `stretches` has the hours that each of the slots gets.
pub data Outlook { slots: List<Slot>, runway: Runway, stretches: List<Stretch> }

// `extra` leaves room on the runway for work that hasn't been ordered yet.
pub fn Outlook.new(db: State, now: Moment, extra: Hours = 0) -> Outlook {
  claim basis_of(db, now).gives(db.queue, result)

  // Hours that have been counted against the started jobs are never offered again.
  claim result.runway.today.day_number() >= db.progress.day.day_number()

  today = db.progress.first_uncounted(shop_time.today(db.calendar, now))
  var slots = saved_slots(db, now)
  spec saved = slots
  db.progress.work_off(edit slots, db.calendar, today)
  spec hours_since = db.progress.hours_since(db.calendar, today)
  proof basis.counts_down(basis_of(db, now), db.queue, saved, slots, hours_since)
  runway = Runway(db.calendar, today, db.progress.spent_on(today), slots, extra: extra)
  Outlook { stretches: runway.stretches(slots), slots, runway }
}

pub fn Outlook.start(self, place: Int) -> Date { @runway.first_day(@stretches[place]) }
pub fn Outlook.finish(self, place: Int) -> Date { @runway.last_day(@stretches[place]) }

pub fn Outlook.next_to_start(self) -> Size? { turns.next_to_start(@slots, @stretches) }

pub fn Outlook.place_of(self, job: Int) -> Size? { @slots.find_where(slot => slot.job == job) }

// Call this before changing what's started or how many hours the shop has, so that the change
// doesn't reach back to days that have passed.
pub fn save_progress(edit db: State, now: Moment) {
  Outlook { slots, runway, .. } = Outlook(db, now)
  if runway.today <= db.progress.day { return }
  worked = Map.of(
    slots.filter(slot => slot.is_started),
    slot => (slot.job, db.hours_for(db.job(slot.job)) - slot.hours_left),
  )
  db.progress.advance_to(runway.today, worked)
  db.calendar.special_days.retain((day, _) => day >= runway.today)
}

fn saved_slots(db: State, now: Moment) -> List<Slot> {
  claim result.size == db.queue.size
  claim every place in 0..result.size {
    basis_of(db, now).has_saved(db.queue[place], result[place])
  }

  today = shop_time.today(db.calendar, now)
  db.queue.map(number => saved_slot(db, number, today))
}

fn saved_slot(db: State, number: Int, today: Date) -> Slot {
  job = db.job(number)
  Slot {
    job: number,
    owner_id: job.owner_id,
    hours_left: db.hours_left(number),
    need_by: job.need_by,
    is_started: job.stage == :started,
    blocked_until: job.block_on(today)?.until,
  }
}
