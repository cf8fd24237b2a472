// What the server saves. rules.stet says what each of its rules means.
import server/members
import server/saved_state
import server/store
import ../share/calendar { Calendar }
import ./records { Part, UserName }
import ../share/roles { Role }
import ./rules

pub type State {
  // By user id. Show these to others, and not email addresses.
  pub names: store.Table<Text, UserName> = store.Table(),
  pub parts: store.Table<Text, Part> = store.Table(),  // by id
  pub calendar: Calendar = Calendar {},
}

pub State is store.Tables

pub const database = saved_state.Database<State>.new()

// Users sign in with an email address that they've shown is theirs. Their session is in a cookie.
pub const store_options: saved_state.Options = saved_state.Options {
  members: members.Options {
    token_transport: :cookie,
    names: :confirmed_emails,
    top_role: Role.admin.rank(),  // so that an admin who leaves can be removed by another
  },
}

pub State is saved_state.Stored {
  keeps_members = true
  keeps_jobs = true
  staff_role = Role.lead.rank()  // The lowest rank for an export that takes `Staff`.

  // This runs after every change, and if a rule is broken, nothing is saved. One that has `proved
  // require` below it is also proved for every mutation, including any that's added later.
  fn rules(before: State, after: State, edit tx: saved_state.Tx) {
    // A new table won't compile until it's listed here, as a reminder to give it a rule.
    State { names: _, parts: _, calendar: _ } = after

    tx.guard_rule("only a lead can set someone else's name", rules.names_are_own(before, after, tx))

    kept_parts = tx.keeps_rule(
      "only a lead changes a part, and none is removed",
      rules.lead_keeps_parts(before, after, tx),
    )
    proved require kept_parts

    kept_calendar = tx.keeps_rule(
      "only a lead changes the shop's hours",
      rules.lead_keeps_calendar(before, after, tx),
    )
    proved require kept_calendar
  }
}
