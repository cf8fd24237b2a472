// What the rules in state.stet mean. Each function compares the State before a change with the
// State after it.
import server/saved_state { Tx }
import ../share/roles { Role }
import ./state { State }

pub fn is_by_lead(tx: Tx) -> Bool { tx.role >= Role.lead.rank() }

pub fn names_are_own(before: State, after: State, tx: Tx) -> Bool {
  is_by_lead(tx) or after.names.all_changes(before.names, (id, _, _) => id == tx.user_id)
}

pub fn lead_keeps_parts(before: State, after: State, tx: Tx) -> Bool {
  after.parts.all_changes(before.parts, (_, _, part) => is_by_lead(tx) and part is not none)
}

pub fn lead_keeps_calendar(before: State, after: State, tx: Tx) -> Bool {
  is_by_lead(tx) or after.calendar == before.calendar
}
