import calls { Edit }
import server/access_test { Customer }
import server/request_search
import server/scenarios { TestClient }
import ../share/items { Category, Condition, Item }
import ./account { joined, signed_in }
import ./cast {
  add_photo, ask, casing, decline, exactly, list_item, pump, release, respond, take_back, up_to,
}
import ./listings
import ./main { play }
import ./oil_fields { add_field }
import ./people { account_of, give_post, invited, shut_out }

// This fails if a user can see or change what's another's, or use what's only for staff. It finds
// each export by itself. What the app is meant to share is listed here.
test "each route keeps users apart" with scenarios {
  set_time_limit(5m)
  access_test.run(play, set_up_users, [
    :shared("/_calls/account/join"),
    :shared("/_calls/reset/*"),
  ])
}

// Sends generated requests as each of those people, while it moves the clock and restarts the
// server.
test "no request breaks a rule or crashes" (seed: request_search.Seed) with scenarios {
  set_time_limit(10m)
  request_search.run(play, seed, set_up_users)
}

// This is called for each of two fields, whose listings have yet to reach the other. If the test
// can't make an export work, it prints a line to add here, and a release waits for that.
fn set_up_users(name: Str) -> Customer {
  (field, admin) = (add_field("{name} field", "{name} division"), signed_in("admin"))
  (keeper, engineer) = (invited(name, :storekeeper(field)), invited("eng-{name}", :engineer(field)))
  (leaver, signed_out) =
    (invited("left-{name}", :storekeeper(field)), invited("old-{name}", :head_office))
  expect signed_out.post("/_calls/sign_out", "").status() == 204
  id = list_item(keeper, pump("{name} pump"), days: (30, 30))
  for _ in 0..2 { add_photo(keeper, id) }
  respond(engineer, id, 400, note: "{name} mistake")
  take_back(engineer, id)
  respond(engineer, id, 500, note: "{name} purchase")

  // The test reads as the first of `people`, so give them a request from before their promotion.
  give_post(admin, name, :engineer(field))
  respond(keeper, id, 100, note: "{name} old request")
  give_post(admin, name, :storekeeper(field))

  // This request is marked, since its author is disabled.
  respond(invited("gone-{name}", :engineer(field)), id, 50, note: "{name} last wish")
  shut_out(admin, "gone-{name}")

  gone = list_item(keeper, pump("{name} spare"), days: (30, 30))
  respond(engineer, gone, 300, note: "{name} wish")
  decline(keeper, gone, 0, "{name} reason")
  respond(engineer, gone, 200, note: "{name} need")
  release(keeper, gone, 1, note: "{name} gate")

  // Some of this lot has gone, and someone is waiting for the rest.
  shared = list_item(keeper, Item { ..casing(), title: "{name} casing" }, days: (30, 30))
  ask(engineer, shared, exactly(10), 600, note: "{name} first well")
  release(keeper, shared, 0, quantity: 10, note: "{name} rack")
  ask(engineer, shared, up_to(110), 700, note: "{name} second well")
  edit_to_each_kind(keeper, name)

  // The test only has non-admins try `set_post` if it can repeat the request. These let it give
  // someone the post that they already have.
  _ = joined("new-{name}")
  give_post(admin, "old-{name}", :head_office)

  Customer {
    people: [keeper, engineer],
    staff: [copy admin],
    staff_only: ["/_calls/people/*", "/_calls/oil_fields/*"],
    refused: [(signed_out, "/_calls/account/me")],
    leavers: [
      (
        leaver,
        admin.new_call(Server.people.set_disabled(account_of(admin, "left-{name}").id, true)),
      ),
    ],
  }
}

fn edit_to_each_kind(keeper: TestClient, name: Str) {
  var item = pump("{name} draft")
  id = list_item(keeper, item, days: (30, 30))
  for i, category in Category.all {
    edited = Item { title: "{name} unasked", category, condition: Condition.all[i] }
    item = keeper.send(Server.listings.update(id, Edit.of(item, edited)))
  }
}
