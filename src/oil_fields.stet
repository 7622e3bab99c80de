// The company's fields, which an admin keeps. One can be renamed, but never removed, since its
// listings are kept for good.
import calls { Edit }
import fields
import unicode
import server/backend { Staff, Tx }
import ../share/posts { Name }
import ./state { OilField, State }
import ./words

pub data FieldDetails { name: Name, division: Name }
pub data ListedField { key id: Text, field: FieldDetails }
pub ListedField is fields.Fields

fn FieldDetails.new(saved: OilField) -> FieldDetails {
  FieldDetails { name: saved.name, division: saved.division }
}

export query list(_: Staff, db: State) -> List<ListedField> {
  listed =
    db.oil_fields.all().map(row => ListedField { id: row.key(), field: FieldDetails(row.value()) })
  listed.sorted_by(it => (unicode.name_key(it.field.division), unicode.name_key(it.field.name)))
}

export mutation add(_: Staff, edit db: State, edit tx: Tx, field: FieldDetails) -> Text {
  id = tx.new_id()
  save(edit db, id, field)
  id
}

export mutation update(
  _: Staff,
  edit db: State,
  id: Text,
  change: Edit<FieldDetails>,
) -> FieldDetails {
  saved = db.oil_fields.get(id) else fail calls.not_found()
  field = change.over(FieldDetails(saved))
  save(edit db, id, field)
  field
}

fn save(edit db: State, id: Str, field: FieldDetails) {
  words.check_given(field.name, "Enter a name.")
  words.check_given(field.division, "Enter the division's name.")
  for row in db.oil_fields.all() {
    if row.key() != id and unicode.name_key(row.value().name) == unicode.name_key(field.name) {
      fail calls.invalid("There's already a field with that name.", field: "name")
    }
  }

  db.oil_fields.put(id, OilField { name: field.name, division: field.division })
}
