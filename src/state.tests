// These tests break each rule in `State.rules` on purpose. The mutations never do, so nothing else
// would notice if a rule were weakened or removed.

import ../share/circles { Schedule }
import ./cast { pump }

const mesa = OilField { name: "Red Mesa", division: "Permian" }

fn day(number: Int) -> Moment { Moment.epoch() + 24h * number }

// It reaches the company on day 10, and dealers on day 20.
fn new_listing() -> Listing {
  schedule = Schedule { listed_at: day(0), field_days: 10, company_days: 10 }
  Listing { field_id: "mesa", listed_by: "sam", schedule, item: pump() }
}

fn sample_state() -> State {
  var sample = State {}
  sample.oil_fields.insert("mesa", mesa)
  sample.people.insert("sam", Person { name: "Sam", post: :storekeeper("mesa") })
  sample.people.insert("kit", Person { name: "Kit", post: :storekeeper("gannet") })
  sample.people.insert("eve", Person { name: "Eve", post: :engineer("mesa") })
  sample.people.insert("gus", Person { name: "Gus", post: :engineer("gannet") })
  sample.people.insert("dee", Person { name: "Dee", post: :dealer("Dee Salvage") })
  sample
}

// Returns the name of the rule that the change breaks, or "" if it's allowed.
fn broken_rule(before: State, after: State, user_id: Str, now: Moment, role: Int = 0) -> Text {
  var tx = saved_state.fake_tx(user_id, now, role)
  saved_state.run_rules(before, after, edit tx)
  if tx.broken_rule is some(broken) { "{broken.text()}" } else { "" }
}

fn is_allowed(user_id: Str, role: Int = 0, make_edit: fn(edit State)) -> Bool {
  var after = sample_state()
  make_edit(edit after)
  broken_rule(sample_state(), after, user_id, day(0), role).is_empty()
}

// The same for an edit of one listing, made on that day.
fn rule_against(user_id: Str, on_day: Int, was: Listing, make_edit: fn(edit Listing)) -> Text {
  var before = sample_state(), after = sample_state(), edited = copy was
  make_edit(edit edited)
  before.save_listing("1", was)
  after.save_listing("1", edited)
  broken_rule(before, after, user_id, day(on_day))
}

const admin = Role.admin.rank()

test "only an admin gives out posts" {
  (newcomer, engineer) =
    (Person { name: "Bo", post: :unplaced }, Person { name: "Bo", post: :engineer("mesa") })
  expect is_allowed("bo", current => current.people.put("bo", newcomer))
  expect not is_allowed("cy", current => current.people.put("bo", newcomer))
  expect not is_allowed("bo", current => current.people.put("bo", engineer))
  expect is_allowed("cy", admin, current => current.people.put("bo", engineer))
}

test "only an admin edits the fields, and none is removed" {
  expect is_allowed("ann", admin, current => current.oil_fields.put("new", mesa))
  expect not is_allowed("ann", current => current.oil_fields.put("new", mesa))
  expect not is_allowed("ann", admin, current => current.oil_fields.remove("mesa"))
}

test "a listing is started today by its storekeeper, and never removed" {
  expect is_allowed("sam", current => current.save_listing("1", new_listing()))
  someone = each("kit", "eve", "dee")
  expect not is_allowed(someone, admin, current => current.save_listing("1", Listing {
    ..new_listing(),
    listed_by: someone,
  }))

  expect not is_allowed("sam", current => current.save_listing("1", Listing {
    ..new_listing(),
    listed_by: "eve",
  }))

  var with_listing = sample_state()
  with_listing.save_listing("1", new_listing())
  expect broken_rule(sample_state(), with_listing, "sam", day(1)).contains("started today")
  expect broken_rule(with_listing, sample_state(), "sam", day(1)).contains("never removed")
}

test "a listing's field and days never change" {
  rule = "a listing's field and days never change"
  expect rule_against("sam", 1, new_listing(), it => it.schedule.field_days = 0) == rule
  expect rule_against("sam", 1, new_listing(), it => it.schedule.company_days = 11) == rule
  expect rule_against("sam", 1, new_listing(), it => it.field_id = "gannet") == rule
}
