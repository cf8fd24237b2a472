// These run after every change, whichever mutation or background step made it. If one is broken,
// nothing is saved. A rule that has `proved require` below it is also proved for every change.
import server/saved_state { Tx }
import ../share/roles { Role }
import ./state { State }

// Who may change what the shop offers.
pub fn guard_shop(before: State, after: State, edit tx: Tx) {
  is_lead = tx.role >= Role.lead.rank()

  only_own_name = after.names.all_changes(before.names, (id, _, _) => id == tx.user_id)
  tx.guard_rule("only a lead can set someone else's name", only_own_name or is_lead)

  parts_are_kept =
    after.parts.all_changes(before.parts, (_, _, part) => is_lead and part is not none)
  kept_parts = tx.keeps_rule("only a lead changes a part, and none is removed", parts_are_kept)
  proved require kept_parts

  kept_calendar = tx.keeps_rule(
    "only a lead changes the shop's hours",
    is_lead or after.calendar == before.calendar,
  )
  proved require kept_calendar
}
