// The rows that the server saves. A form shows the message that follows each `where`.
import ../share/hours { Hours }

pub type UserName = Text
  where not it.is_blank() and it.char_count() <= 100, "Enter a name of up to 100 characters."

// ## Parts

pub type PartName = Text
  where not it.is_blank() and it.char_count() <= 80, "Enter a name of up to 80 characters."

pub type PartHours = Hours where 0 < it <= 500, "Enter more than 0 hours, and at most 500."

// A part is never removed, since jobs refer to it. One that's retired can't be ordered.
pub data Part { name: PartName, hours: PartHours, is_retired: Bool = false }
