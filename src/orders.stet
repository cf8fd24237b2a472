// What designers do with their own orders.
import calls
import time { Date }
import server/backend { Now, User }
import ../share/calendar { days_after }
import ../share/hours { Hours }
import ./forecast { total_hours }
import ./outlook { Outlook }
import ./parts
import ./records { Job, Note, Quantity }
import ./shop_time
import ./state { State }

pub data Order { part_id: Text, quantity: Quantity = 1, need_by: Date, note: Note = "" }

pub data Quote { hours: Hours, finish: Date }

// When a new order would be ready, from the back of the queue.
export query quote(_: User, db: State, now: Now, part_id: Text, quantity: Quantity) -> Quote? {
  hours = (try db.parts.get(part_id)).hours * quantity
  if not outlook.fits(db, extra: hours) { return none }
  Outlook { slots, runway } = Outlook(db, now, extra: hours)
  Quote { hours, finish: days_after(runway.today, runway.days_for(total_hours(slots) + hours)) }
}

// Adds a job at the back of the queue, and returns its number.
export mutation place(user: User, edit db: State, now: Now, order: Order) -> Int {
  Order { part_id, quantity, need_by, note } = order
  part = parts.find(db, part_id)
  if part.is_retired {
    fail calls.invalid("The shop no longer makes that part.", field: "part_id")
  }

  shop_time.check_upcoming(need_by, shop_time.today(db.calendar, now), "need_by")
  if db.queue.size >= outlook.max_jobs {
    fail calls.invalid("The queue is full. Please talk to the shop lead.")
  }

  hours = part.hours * quantity
  outlook.check_fits(db, extra: hours)

  number = db.jobs.size() + 1
  db.jobs.insert(number, Job { owner_id: user.id, part_id, quantity, need_by, note, hours })
  db.queue.push(number)
  number
}
