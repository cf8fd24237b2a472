// The rows that the server saves. A form shows the message that follows each `where`.
import time { Date }
import ../share/hours { Hours }

pub type UserName = Text
  where not it.is_blank() and it.char_count() <= 100, "Enter a name of up to 100 characters."

// ## Parts

pub type PartName = Text
  where not it.is_blank() and it.char_count() <= 80, "Enter a name of up to 80 characters."

pub type PartHours = Hours where 0 < it <= 500, "Enter more than 0 hours, and at most 500."

// A part is never removed, since jobs refer to it. One that's retired can't be ordered.
pub data Part { name: PartName, hours: PartHours, is_retired: Bool = false }

// ## Jobs

pub type Quantity = Int where 1 <= it <= 99, "Order from 1 to 99."
pub type Note = Text where it.char_count() <= 500, "Keep it to 500 characters."
pub type Stage = waiting | started | done | cancelled

pub fn Stage.is_in_queue(self) -> Bool { self is :waiting | :started }

pub data Job {
  owner_id: Text,
  part_id: Text,
  quantity: Quantity,
  need_by: Date,
  note: Note,
  // The whole job's hours. Until the lead gives it its own or starts it, it follows its part's.
  fixed_hours: Hours? = none,
  stage: Stage = :waiting,
  ended_at: Moment? = none,
}

// Something that happened to a job. Everyone can read these.
pub data Event { at: Moment, by_id: Text, what: Happening }

pub type Happening =
  | ordered
  | new_date(was: Date, now: Date)
  | new_estimate(hours: Hours)
  | started
  | done
  | cancelled(reason: Text)
