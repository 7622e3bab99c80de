// These tests break each rule in `State.rules` on purpose. The mutations never do, so nothing else
// would notice if a rule were weakened or removed.

import server/attachments
import ../share/circles { Circle, Schedule }
import ../share/items { Quantity }
import ../share/money { Amount }
import ../share/portions { Portion, Want }
import ./cast { casing, exactly, pump, sample_response, up_to }
import ./records { Decision, Release, Response, Stage, Status }

const mesa = OilField { name: "Red Mesa", division: "Permian" }

fn day(number: Int) -> Moment { Moment.epoch() + 24h * number }

// It reaches the company on day 10, and dealers on day 20.
fn new_listing() -> Listing {
  schedule = Schedule { listed_at: day(0), field_days: 10, company_days: 10 }
  Listing { field_id: "mesa", listed_by: "sam", schedule, item: pump() }
}

fn sample_state() -> State {
  var sample = State {}
  sample.oil_fields.insert("mesa", mesa)
  sample.people.insert("sam", Person { name: "Sam", post: :storekeeper("mesa") })
  sample.people.insert("kit", Person { name: "Kit", post: :storekeeper("gannet") })
  sample.people.insert("eve", Person { name: "Eve", post: :engineer("mesa") })
  sample.people.insert("gus", Person { name: "Gus", post: :engineer("gannet") })
  sample.people.insert("dee", Person { name: "Dee", post: :dealer("Dee Salvage") })
  sample
}

fn response(author_id: Str, circle: Circle, on_day: Int, amount: Amount = 100) -> Response {
  Response {
    ..sample_response(circle, amount),
    author_id,
    post: sample_state().post_of(author_id),
    made_at: day(on_day),
    photo_ids: some([]),
  }
}

fn listing_with(responses: [Response]) -> Listing { Listing { ..new_listing(), responses } }

// Returns the name of the rule that the change breaks, or "" if it's allowed.
fn broken_rule(before: State, after: State, user_id: Str, now: Moment, role: Int = 0) -> Text {
  var tx = saved_state.fake_tx(user_id, now, role)
  saved_state.run_rules(before, after, edit tx)
  broken_in(tx)
}

fn broken_in(tx: saved_state.Tx) -> Text {
  if tx.broken_rule is some(broken) { "{broken.text()}" } else { "" }
}

fn is_allowed(user_id: Str, role: Int = 0, make_edit: fn(edit State)) -> Bool {
  var after = sample_state()
  make_edit(edit after)
  broken_rule(sample_state(), after, user_id, day(0), role).is_empty()
}

// The same for an edit of one listing, made on that day.
fn rule_against(user_id: Str, on_day: Int, was: Listing, make_edit: fn(edit Listing)) -> Text {
  var before = sample_state(), after = sample_state(), edited = copy was
  make_edit(edit edited)
  before.save_listing("1", was)
  after.save_listing("1", edited)
  broken_rule(before, after, user_id, day(on_day))
}

const admin = Role.admin.rank()

test "only an admin gives out posts" {
  (newcomer, engineer) =
    (Person { name: "Bo", post: :unplaced }, Person { name: "Bo", post: :engineer("mesa") })
  expect is_allowed("bo", current => current.people.put("bo", newcomer))
  expect not is_allowed("cy", current => current.people.put("bo", newcomer))
  expect not is_allowed("bo", current => current.people.put("bo", engineer))
  expect is_allowed("cy", admin, current => current.people.put("bo", engineer))
  expect not is_allowed("dee", current => current.people.put("dee", each(engineer, newcomer)))
  expect not is_allowed("sam", current => current.people.remove(each("sam", "eve")))
}

test "only an admin edits the fields, and none is removed" {
  expect is_allowed("ann", admin, current => current.oil_fields.put("new", mesa))
  expect not is_allowed("ann", current => current.oil_fields.put("new", mesa))
  expect not is_allowed("ann", admin, current => current.oil_fields.remove("mesa"))
}

test "a listing is started today by its storekeeper, and never removed" {
  expect is_allowed("sam", current => current.save_listing("1", new_listing()))
  someone = each("kit", "eve", "dee")
  expect not is_allowed(someone, admin, current => current.save_listing("1", Listing {
    ..new_listing(),
    listed_by: someone,
  }))

  expect not is_allowed("sam", current => current.save_listing("1", Listing {
    ..new_listing(),
    listed_by: "eve",
  }))

  expect not is_allowed(
    "sam",
    current => current.save_listing("1", each(listing_with([response("eve", :field, 0)]), Listing {
      ..new_listing(),
      stage: :withdrawn(Decision { by: "sam", at: day(0), reason: "No" }),
    })),
  )

  var with_listing = sample_state()
  with_listing.save_listing("1", new_listing())
  expect broken_rule(sample_state(), with_listing, "sam", day(1)).contains("started today")
  expect broken_rule(with_listing, sample_state(), "sam", day(1)).contains("never removed")
}

test "a listing is filed under its own field" {
  var after = sample_state()
  after.listings.put("1", Private("gannet", new_listing()))
  expect broken_rule(sample_state(), after, "sam", day(0))
    == "a listing is filed under its own field"
}

fn fake_photo(name: Str) -> Private<SavedFile> {
  Private("mesa", SavedFile { file: attachments.fake_file(), name, media_type: "image/gif" })
}

// The rules that adding a photo to that listing, and removing it, would break.
fn rules_against_photo(user_id: Str, listing: Listing?) -> List<Text> {
  var bare = sample_state()
  if listing is some(saved) { bare.save_listing("1", saved) }
  var pictured = copy bare
  pictured.photos.put(("1", "a"), fake_photo("a.gif"))
  [broken_rule(bare, pictured, user_id, day(26)), broken_rule(pictured, bare, user_id, day(26))]
}

test "only its storekeeper changes an open listing's photos" {
  rule = "only its storekeeper changes an open listing's photos"
  closed = released_to(listing_with([response("eve", :field, 1)]), 0)
  expect rules_against_photo("sam", new_listing()) == ["", ""]
  for (user_id, listing) in [
    ("kit", some(new_listing())),
    ("eve", some(new_listing())),
    ("sam", some(closed)),
    ("sam", none),
  ] {
    expect rules_against_photo(user_id, listing) == [rule, rule]
  }
}

test "a photo stays if those who had it wait or were accepted" {
  rule = "a photo stays if those who had it wait or were accepted"
  without = response("eve", :field, 1)
  with_it = Response { ..response("gus", :company, 10), photo_ids: some(["a"]) }
  expect rules_against_photo("sam", listing_with([without])) == ["", ""]
  expect rules_against_photo("sam", listing_with([without, with_it])) == ["", rule]
  declined = Response { ..with_it, status: declined_by("sam") }
  expect rules_against_photo("sam", listing_with([declined])) == ["", ""]
  for (taker, broken) in [(copy without, ""), (copy with_it, copy rule)] {
    taken = released_to(Listing { ..listing_with([taker]), item: casing() }, 0)
    expect rules_against_photo("sam", taken) == ["", broken]
  }

  // Nor can another file take its place.
  var before = sample_state()
  before.save_listing("1", listing_with([with_it]))
  before.photos.put(("1", "a"), fake_photo("a.gif"))
  var after = copy before
  after.photos.put(("1", "a"), fake_photo("b.gif"))
  expect broken_rule(before, after, "sam", day(26)) == rule
}

test "a response records the photos that were there" {
  rule = "a response records the photos that were there"
  var before = sample_state()
  before.save_listing("1", new_listing())
  before.photos.put(("1", "a"), fake_photo("a.gif"))
  records: [(List<Text>?, Str)] = [(some(["a"]), ""), (some([]), rule), (none, rule)]
  for (photo_ids, broken) in records {
    var after = copy before
    after.save_listing("1", listing_with([Response { ..response("eve", :field, 1), photo_ids }]))
    expect broken_rule(before, after, "eve", day(1)) == broken
  }
}

test "a listing's field and days never change" {
  rule = "a listing's field and days never change"
  expect rule_against("sam", 1, new_listing(), it => it.schedule.field_days = 0) == rule
  expect rule_against("sam", 1, new_listing(), it => it.schedule.company_days = 11) == rule
  expect rule_against("sam", 1, new_listing(), it => it.field_id = "gannet") == rule
  expect rule_against("sam", 1, new_listing(), it => it.schedule.listed_at = day(-30)) == rule
  expect rule_against("sam", 1, new_listing(), it => it.listed_by = "kit") == rule
}

fn rule_against_adding(user_id: Str, on_day: Int, added: Response) -> Text {
  rule_against(user_id, on_day, new_listing(), it => it.responses.push(added))
}

test "people answer as themselves, once a listing has reached them" {
  rule = "people answer as themselves, once a listing has reached them"
  expect rule_against_adding("gus", 10, response("gus", :company, 10)) == ""
  expect rule_against_adding("dee", 20, response("dee", :dealers, 20)) == ""
  expect rule_against_adding("gus", 9, response("gus", :company, 9)) == rule
  expect rule_against_adding("dee", 19, response("dee", :dealers, 19)) == rule
  expect rule_against_adding("gus", 10, response("gus", :field, 10)) == rule
  expect rule_against_adding("sam", 10, response("eve", :field, 10)) == rule
  expect rule_against_adding("sam", 10, response("sam", :field, 10)) == rule
  expect rule_against_adding("eve", 10, Response { ..response("eve", :field, 10), note: "" })
    == rule

  // Each of these is wrong in just one way.
  request = response("eve", :field, 25)
  expect rule_against_adding("eve", 25, request) == ""
  for forged in [
    Response { ..request, author_id: "gus" },
    Response { ..request, post: :engineer("gannet") },
    Response { ..request, made_at: day(1) },
    Response { ..request, note: "\u{200e}" },
    Response { ..request, status: declined_by("sam") },
  ] {
    expect rule_against_adding("eve", 25, forged) == rule
  }
}

fn declined_by(user_id: Str) -> Status {
  :declined(Decision { by: user_id, at: day(25), reason: "No" })
}

test "a person has one waiting response to a listing" {
  (asked, again) = (listing_with([response("eve", :field, 1)]), response("eve", :field, 12, 200))
  expect rule_against("eve", 12, asked, it => it.responses.push(again))
    == "a person has one waiting response to a listing"
  expect rule_against("gus", 12, asked, it => it.responses.push(response("gus", :company, 12)))
    == ""
  expect rule_against("eve", 12, asked, it => {
    it.responses[0].status = :taken_back(day(12))
    it.responses.push(again)
  }) == ""
}

test "a response is never reworded or removed" {
  (rule, asked) =
    ("a response is never reworded or removed", listing_with([response("eve", :field, 1)]))
  expect rule_against("eve", 2, asked, it => it.responses[0].amount = 900) == rule
  expect rule_against("sam", 2, asked, it => it.responses.clear()) == rule
}

test "a response keeps the item that it answered" {
  (rule, request) = ("a response keeps the item that it answered", response("eve", :field, 1))
  refused = listing_with([Response { ..request, status: declined_by("sam") }])
  edited = Listing {
    ..listing_with([Response { ..refused.responses[0], earlier_item: pump() }]),
    item: casing(),
  }

  expect rule_against("sam", 26, refused, it => it = copy edited) == ""
  expect rule_against("sam", 26, refused, it => it.item = casing()) == rule
  expect rule_against("sam", 26, edited, it => it.item.unit = :feet) == ""
  for forged in [none, some(casing())] {
    expect rule_against("sam", 26, edited, it => it.responses[0].earlier_item = forged) == rule
  }

  expect rule_against_adding("eve", 1, Response { ..request, earlier_item: casing() }) == rule
}

test "only its author or the storekeeper ends a response" {
  (rule, asked) = (
    "only its author or the storekeeper ends a response",
    listing_with([response("eve", :field, 1)]),
  )
  expect rule_against("eve", 2, asked, it => it.responses[0].status = :taken_back(day(2))) == ""
  expect rule_against("sam", 2, asked, it => it.responses[0].status = :taken_back(day(2))) == rule
  expect rule_against("sam", 25, asked, it => it.responses[0].status = declined_by("sam")) == ""
  expect rule_against("kit", 25, asked, it => it.responses[0].status = declined_by("kit")) == rule
  expect rule_against("sam", 25, asked, it => it.responses[0].status = declined_by("kit")) == rule

  // Neither can be dated to another day.
  expect rule_against("eve", 3, asked, it => it.responses[0].status = :taken_back(day(2))) == rule
  expect rule_against("sam", 26, asked, it => it.responses[0].status = declined_by("sam")) == rule

  refused = listing_with([Response { ..response("eve", :field, 1), status: declined_by("kit") }])
  expect rule_against(
    "sam",
    25,
    refused,
    it => it.responses[0].status = each(Status.waiting, declined_by("sam")),
  ) == rule
}

test "a reason has something to read" {
  (rule, asked) = ("a reason has something to read", listing_with([response("eve", :field, 1)]))
  unread = Decision { by: "sam", at: day(25), reason: "\u{200e}" }
  expect rule_against("sam", 25, asked, it => it.responses[0].status = :declined(unread)) == rule
  expect rule_against("sam", 25, asked, it => it.stage = :withdrawn(unread)) == rule

  // One that's already saved doesn't stop the listing from changing.
  refused = listing_with([Response { ..response("eve", :field, 1), status: :declined(unread) }])
  expect rule_against("sam", 26, refused, it => {
    it.responses[0].earlier_item = pump()
    it.item.quantity = 2
  }) == ""
}

// The listing once that response has been given that portion, or else what it asked for.
fn released_to(
  listing: Listing,
  number: Size,
  by: Str = "sam",
  on_day: Int = 25,
  given: Portion? = none,
) -> Listing {
  var edited = copy listing
  chosen = listing.responses[number]
  portion = given else Portion { quantity: chosen.want.quantity, amount: chosen.amount }
  edited.responses[number].status = :accepted(Release { by, at: day(on_day), note: "", portion })
  if edited.left() == 0 { edited.stage = :released(day(on_day)) }
  edited
}

// Only the library can make an account, and it picks the id. So the chosen response is moved to a
// new one, which has `post`, or else the post of its author.
fn rule_against_release(
  responses: [Response],
  number: Size,
  post: Post? = none,
  is_disabled: Bool = false,
  on_day: Int = 25,
  lot: Quantity = 1,
  given: Portion? = none,
) -> Text {
  var tx = saved_state.fake_tx("sam", day(on_day))
  taker = members.add_account(edit tx, "taker@example.com", members.no_password(), database)
  if is_disabled {
    members.disable(edit tx, taker.id, members.allowed_by_app(), database)
  }

  var before = sample_state(), listing = listing_with(responses)
  person = Person { name: "Taker", post: post else before.post_of(responses[number].author_id) }
  before.people.insert(taker.id, person)
  listing.responses[number].author_id = taker.id
  listing.item.quantity = lot
  before.save_listing("1", listing)
  var after = copy before
  after.save_listing("1", released_to(listing, number, on_day: on_day, given: given))
  saved_state.run_rules(before, after, edit tx)
  broken_in(tx)
}

test "no dealer gets what the company is waiting for" {
  (bid, request) = (response("dee", :dealers, 20, 9_000), response("gus", :company, 21, 1))
  expect rule_against_release([bid, request], 0) == "no dealer gets what the company is waiting for"
  expect rule_against_release([bid, request], 0, lot: 120)
    == "no dealer gets what the company is waiting for"
  expect rule_against_release([bid, Response { ..request, status: declined_by("sam") }], 0) == ""
}

test "a dealer only gets an item by a bid" {
  old_request = Response { ..response("eve", :field, 1), author_id: "dee" }
  expect rule_against_release([old_request], 0) == "a dealer only gets an item by a bid"

  // A bid is still good once its author has joined the company.
  old_bid = Response { ..response("dee", :dealers, 20), author_id: "eve" }
  expect rule_against_release([old_bid], 0) == ""
}

test "an item goes to the first in line" {
  rule = "an item goes to the first in line"
  (near, far) = (response("eve", :field, 20, 1), response("gus", :company, 20, 500))
  expect rule_against_release([far, near], 1) == ""
  expect rule_against_release([far, near], 0) == rule
  expect rule_against_release([far, response("gus", :company, 20, 501)], 0) == rule
  expect rule_against_release([far, far], 1) == rule
  bulk = Response { ..far, want: exactly(3), amount: 1_499.99 }
  expect rule_against_release([bulk, far], 0, lot: 3) == rule
  expect rule_against_release([bulk, far], 1, lot: 3) == ""
  expect rule_against_release([Response { ..near, status: declined_by("sam") }], 0)
    == "only its author or the storekeeper ends a response"
  own = listing_with([Response { ..near, author_id: "sam" }])
  expect rule_against("sam", 25, own, it => it = released_to(it, 0)) == rule
}

test "an item goes to someone who can sign in and see it" {
  (rule, asked) =
    ("an item goes to someone who can sign in and see it", [response("eve", :field, 1)])
  expect rule_against_release(asked, 0, on_day: 9) == ""
  expect rule_against_release(asked, 0, is_disabled: true) == rule
  expect rule_against_release(asked, 0, post: :unplaced) == rule
  expect rule_against_release(asked, 0, post: :engineer("gannet"), on_day: 9) == rule
  expect rule_against_release(asked, 0, post: :engineer("gannet"), on_day: 10) == ""

  // This leaves the response with an author who has no account.
  expect rule_against("sam", 25, listing_with(asked), it => it = released_to(it, 0)) == rule
}

test "only its storekeeper makes a release, which is a change of its own" {
  (rule, asked) = (
    "only its author or the storekeeper ends a response",
    listing_with([response("eve", :field, 1)]),
  )
  for (actor, by) in [("kit", "kit"), ("sam", "kit")] {
    expect rule_against(actor, 25, asked, it => it = released_to(it, 0, by: by)) == rule
  }

  // A release can't be dated to another day, or decline someone as it goes.
  expect rule_against("sam", 26, asked, it => it = released_to(it, 0)) == rule
  both = listing_with([response("eve", :field, 1), response("gus", :company, 10)])
  expect rule_against("sam", 25, both, it => {
    it.responses[1].status = declined_by("sam")
    it = released_to(it, 0)
  }) == "a release changes no other response"
}

test "only its storekeeper closes a listing, which then never changes" {
  asked = listing_with([response("eve", :field, 1)])
  withdrawal = Decision { by: "kit", at: day(25), reason: "Scrapped" }
  for (actor, stage) in [
    ("kit", Stage.withdrawn(withdrawal)),
    ("sam", Stage.withdrawn(withdrawal)),
    ("kit", Stage.released(day(25))),
    ("sam", Stage.released(day(24))),
  ] {
    expect rule_against(actor, 25, asked, it => it.stage = stage)
      == "only its storekeeper closes a listing"
  }

  (rule, closed) = ("a closed listing never changes", released_to(asked, 0))
  expect rule_against("sam", 26, closed, it => it.stage = :open) == rule
  expect rule_against("dee", 26, closed, it => it.responses.push(response("dee", :dealers, 26)))
    == rule
}

test "only its storekeeper edits an item, while nobody waits or has had any" {
  (rule, asked) = (
    "only its storekeeper edits an item, while nobody waits or has had any",
    listing_with([response("eve", :field, 1)]),
  )
  expect rule_against("sam", 2, new_listing(), it => it.item.quantity = 2) == ""
  expect rule_against("kit", 2, new_listing(), it => it.item.quantity = 2) == rule
  expect rule_against("sam", 2, asked, it => it.item.quantity = 2) == rule
  taken = Listing { ..released_to(asked, 0), item: casing(), stage: :open }
  expect rule_against("sam", 26, taken, it => it.item.description = "Bent") == rule
}

// ## Sharing a lot

// Of 10 units, 4 have gone, and then a Gannet engineer has asked for $100.
fn shared_lot(want: Want) -> Listing {
  var listing = listing_with([
    Response { ..response("eve", :field, 1), want: exactly(4) },
    Response { ..response("gus", :company, 10), want },
  ])

  listing.item.quantity = 10
  released_to(listing, 0, on_day: 11)
}

fn rule_against_giving(want: Want, quantity: Quantity, amount: Amount) -> Text {
  rule_against_release(shared_lot(want).responses, 1, lot: 10, given: Portion { quantity, amount })
}

test "nobody asks for more than is left" {
  asks: [(Want, Str)] = [(exactly(6), ""), (up_to(7), "nobody asks for more than is left")]
  for (want, broken) in asks {
    bid = Response { ..response("dee", :dealers, 20), want }
    expect rule_against("dee", 20, shared_lot(exactly(1)), it => it.responses.push(bid)) == broken
  }
}

test "no more is released than was listed" {
  expect rule_against_giving(exactly(6), 6, 100) == ""
  expect rule_against_giving(exactly(7), 7, 100) == "no more is released than was listed"
}

test "nobody gets more than they asked for, or fewer unless they agreed" {
  rule = "nobody gets more than they asked for, or fewer unless they agreed"
  expect rule_against_giving(each(exactly(5), up_to(5)), 6, 120) == rule
  expect rule_against_giving(exactly(8), 6, 75) == rule
  expect rule_against_giving(up_to(8), 6, 75) == ""
}

test "a release gives all that it can, for that share of the amount" {
  rule = "a release gives all that it can, for that share of the amount"
  expect rule_against_giving(up_to(7), 6, 85.72) == ""
  expect rule_against_giving(up_to(7), 6, each(85.71, 85.73, 100)) == rule
  expect rule_against_giving(up_to(5), 4, 80) == rule
  expect rule_against_giving(exactly(5), 5, each(99.99, 100.01)) == rule
}

test "a listing is released just when the last of it goes" {
  rule = "a listing is released just when the last of it goes"
  for (want, stage) in [(exactly(6), Stage.open), (exactly(5), Stage.released(day(25)))] {
    expect rule_against("sam", 25, shared_lot(want), it => {
      it = Listing { ..released_to(it, 1), stage }
    }) == rule
  }

  expect rule_against("sam", 25, new_listing(), it => it.stage = :released(day(25))) == rule
}

test "an accepted response is final" {
  rule = "only its author or the storekeeper ends a response"
  lot = shared_lot(exactly(1))
  expect rule_against("eve", 25, lot, it => it.responses[0].status = :taken_back(day(25))) == rule
  for status in [Status.waiting, declined_by("sam"), copy released_to(lot, 0).responses[0].status] {
    expect rule_against("sam", 25, lot, it => it.responses[0].status = status) == rule
  }
}
