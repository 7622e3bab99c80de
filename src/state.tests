// These tests break each rule in `State.rules` on purpose. The mutations never do, so nothing else
// would notice if a rule were weakened or removed.

const mesa = OilField { name: "Red Mesa", division: "Permian" }

fn is_allowed(user_id: Str, role: Int = 0, make_edit: fn(edit State)) -> Bool {
  var before = State {}
  before.oil_fields.insert("mesa", mesa)
  var after = copy before, tx = saved_state.fake_tx(user_id, Moment.epoch(), role)
  make_edit(edit after)
  saved_state.run_rules(before, after, edit tx)
  tx.broken_rule is none
}

const admin = Role.admin.rank()

test "only an admin gives out posts" {
  (newcomer, engineer) =
    (Person { name: "Bo", post: :unplaced }, Person { name: "Bo", post: :engineer("mesa") })
  expect is_allowed("bo", current => current.people.put("bo", newcomer))
  expect not is_allowed("cy", current => current.people.put("bo", newcomer))
  expect not is_allowed("bo", current => current.people.put("bo", engineer))
  expect is_allowed("cy", admin, current => current.people.put("bo", engineer))
}

test "only an admin edits the fields, and none is removed" {
  expect is_allowed("ann", admin, current => current.oil_fields.put("new", mesa))
  expect not is_allowed("ann", current => current.oil_fields.put("new", mesa))
  expect not is_allowed("ann", admin, current => current.oil_fields.remove("mesa"))
}
