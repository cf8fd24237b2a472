// The shop's list of parts, which designers order from and the lead keeps.
import calls { Edit }
import fields
import unicode
import server/backend { Staff, Tx, User }
import ./queue_limits
import ./records { Part, PartHours, PartName }
import ./state { State }

pub data PartDetails { name: PartName, hours: PartHours }
pub data ListedPart { key id: Text, details: PartDetails, is_retired: Bool }
pub ListedPart is fields.Fields

fn details_of(part: Part) -> PartDetails { PartDetails { name: part.name, hours: part.hours } }

export query list(_: User, db: State) -> List<ListedPart> {
  var parts = List<ListedPart>()
  for row in db.parts.all() {
    part = row.value()
    parts.push(ListedPart { id: row.key(), details: details_of(part), is_retired: part.is_retired })
  }

  parts.sort_by(part => unicode.lower(part.details.name))
  parts
}

export mutation add(_: Staff, edit db: State, edit tx: Tx, details: PartDetails) -> Text {
  id = tx.new_id()
  check_name_is_free(db, details.name, id)
  db.parts.insert(id, Part { name: details.name, hours: details.hours })
  id
}

export mutation change(
  _: Staff,
  edit db: State,
  id: Text,
  change: Edit<PartDetails>,
) -> PartDetails {
  part = find(db, id)
  details = change.over(details_of(part))
  check_name_is_free(db, details.name, id)
  db.parts.put(id, Part { ..part, name: details.name, hours: details.hours })
  queue_limits.check_room(db)
  details
}

export mutation set_retired(_: Staff, edit db: State, id: Text, is_retired: Bool) {
  db.parts.put(id, Part { ..find(db, id), is_retired })
}

pub fn find(db: State, id: Str) -> Part {
  db.parts.get(id) else fail calls.not_found("That part isn't on the shop's list.")
}

fn check_name_is_free(db: State, name: Str, own_id: Str) {
  wanted = unicode.name_key(name)
  for row in db.parts.all() {
    if row.key() != own_id and unicode.name_key(row.value().name) == wanted {
      fail calls.invalid("There's already a part with that name.", field: "name")
    }
  }
}
