// Who may see and do what. Listings and photos are private rows, so no query can show one to
// someone whom it hasn't reached. main.stet lists the functions here that may look inside them.
part access_proofs

import calls
import server/backend { Tx, User }
import server/backend_uploads { SavedFile }
import server/members { Members }
import server/private_rows { Private }
import ../share/circles { Circle, Schedule, circle_of }
import ../share/items { Item }
import ../share/payoffs { Payoff }
import ../share/posts { FieldId, Post }
import ./records { Decision, Listing, Response }
import ./standings { Standing }
import ./state { State, unsealed }

// Who is looking, and when. Only this module can make one, so a query can't ask as someone else.
pub check Viewer { pub readonly id: Text, pub readonly post: Post, pub readonly now: Moment }

pub fn viewer(db: State, user: User, now: Moment) -> Viewer {
  claim result.id == user.id and result.post == db.post_of(user.id) and result.now == now

  Viewer { id: user.id, post: db.post_of(user.id), now }
}

// Who may see a listing, in the spec's terms. Only claims use this.
pub spec fn may_see(listing: Listing, post: Post, now: Moment) -> Bool {
  Schedule { listed_at, field_days, company_days } = listing.schedule
  until = match listing.stage {
    :open => now
    :released(at) => min(now, at)
    :withdrawn(decision) => min(now, decision.at)
  }

  match post {
    :unplaced => false
    :storekeeper(id) | :engineer(id) if id == listing.field_id => true
    :dealer(_) => until >= listed_at + 24h * (field_days + company_days)
    else => until >= listed_at + 24h * field_days
  }
}

pub spec fn may_oversee(listing: Listing, post: Post) -> Bool {
  post == :storekeeper(listing.field_id) or post is :head_office
}

// The widest circle in which anyone may see the listing.
pub spec fn widest_circle(listing: Listing, now: Moment) -> Circle {
  if may_see(listing, :dealer("Any firm"), now) { return :dealers }
  if may_see(listing, :head_office, now) { :company } else { :field }
}

// Returns the post's circle if the listing has reached it.
fn reached_circle(listing: Listing, post: Post, now: Moment) -> Circle? {
  circle = try circle_of(post, listing.field_id)
  if Int(circle) <= Int(listing.reach(now)) { circle } else { none }
}

// Unlike `Schedule.has_reached`, this knows that a listing stops widening when it closes.
pub fn is_shown_to(listing: Listing, post: Post, now: Moment) -> Bool {
  reached_circle(listing, post, now) is not none
}

fn keeps(post: Post, field_id: FieldId) -> Bool { post == :storekeeper(field_id) }

fn oversees(post: Post, field_id: FieldId) -> Bool { keeps(post, field_id) or post is :head_office }

fn answers(post: Post) -> Bool { post is :engineer(_) | :dealer(_) }

// A listing that's hidden gets the same words as one that doesn't exist.
pub fn no_such_listing() -> calls.CallError {
  calls.not_found("There's no such listing, or it hasn't reached you yet.")
}

// ## Looking

// What's shown of a listing to anyone whom it has reached. `circle` is the viewer's own.
pub data Posting {
  field_id: FieldId,
  listed_by: Text,
  schedule: Schedule,
  item: Item,
  left: Int,
  circle: Circle,
  reach: Circle,
  closed_at: Moment?,
}

pub fn posting(viewer: Viewer, stored: Private<Listing>) -> Posting? {
  spec saved = unsealed(stored)
  claim (result is not none) == may_see(saved, viewer.post, viewer.now)
  claim if result is some(it) {
    it.field_id == saved.field_id
      and it.listed_by == saved.listed_by
      and it.schedule == saved.schedule
      and it.item == saved.item
      and it.left == saved.unreleased()
      and it.circle == circle_of(viewer.post, saved.field_id)
      and it.reach == widest_circle(saved, viewer.now)
      and match saved.stage {
        :open => it.closed_at is none
        :released(at) => it.closed_at == at
        :withdrawn(decision) => it.closed_at == decision.at
      }
  }

  listing = unsealed(stored)
  circle = try reached_circle(listing, viewer.post, viewer.now)
  Listing { field_id, listed_by, schedule, item, .. } = listing
  Posting {
    field_id,
    listed_by,
    schedule,
    item,
    left: listing.left(),
    circle,
    reach: listing.reach(viewer.now),
    closed_at: listing.closed_at(),
  }
}

pub fn photo(db: State, viewer: Viewer, id: Str, photo_id: Str) -> SavedFile? {
  claim (result is not none)
    == (db.photos.has((id, photo_id))
      and db.listings.get(id) is some(stored)
      and may_see(unsealed(stored), viewer.post, viewer.now))

  _ = try posting(viewer, try db.listings.get(id))
  unsealed(try db.photos.get((id, photo_id)))
}

// What the viewer is to a listing, which decides what its page offers.
pub type Part = keeper | overseer | responder | onlooker

pub fn part(viewer: Viewer, field_id: FieldId) -> Part {
  if keeps(viewer.post, field_id) { return :keeper }
  if oversees(viewer.post, field_id) { return :overseer }
  if answers(viewer.post) { :responder } else { :onlooker }
}

// The numbers of the responses that the person may see, in order.
pub spec fn visible_numbers(listing: Listing, user_id: Str, post: Post, now: Moment) -> [Int] {
  if not may_see(listing, post, now) { return [] }
  all = range_list(0, listing.responses.size)
  if may_oversee(listing, post) { return all }
  all.filter(number => listing.responses[number].author_id == user_id)
}

pub spec fn visible_place(listing: Listing, post: Post, number: Size) -> Int? {
  if may_oversee(listing, post) { standings.place_of(listing, number) } else { none }
}

// The responses that the viewer may see, which are their own unless they oversee the listing.
pub fn visible_standings(viewer: Viewer, stored: Private<Listing>) -> List<Standing> {
  claim result.is_empty() or may_see(unsealed(stored), viewer.post, viewer.now)
  claim may_oversee(unsealed(stored), viewer.post)
    or every it in result { it.response.author_id == viewer.id and it.place is none }

  // What anyone else gets depends on their own responses alone, as privacy.stet needs.
  claim if may_see(unsealed(stored), viewer.post, viewer.now)
      and not may_oversee(unsealed(stored), viewer.post) {
    result.map(it => it.response)
      == unsealed(stored).responses.filter(it => it.author_id == viewer.id)
  }

  // Nothing that they may see is left out, and what they're shown is true.
  spec shown = visible_numbers(unsealed(stored), viewer.id, viewer.post, viewer.now)
  claim result.size == shown.size
  claim every at, it in result {
    it.number == at
      and standings.is_true_of(unsealed(stored), shown[at], it)
      and it.place == visible_place(unsealed(stored), viewer.post, shown[at])
  }

  listing = unsealed(stored)
  if not is_shown_to(listing, viewer.post, viewer.now) { return [] }
  all = standings.of(listing)
  if oversees(viewer.post, listing.field_id) { return all }

  // A response's number would tell how many others there are, and its place what they offer.
  own = all.filter(it => it.response.author_id == viewer.id)
  proof filters_alike(listing, viewer.id, all)
  prove own.size == shown.size
  prove every at, it in own { identical(it, all[shown[at]]) }
  List.filled_by(own.size, number => Standing { ..own[number], number, place: none })
}

// The fields whose listings the viewer oversees.
pub fn overseen_fields(db: State, viewer: Viewer) -> List<FieldId> {
  match viewer.post {
    :storekeeper(field_id) => [field_id]
    :head_office => db.oil_fields.all().keys()
    else => fail calls.forbidden("That's only for storekeepers and head office.")
  }
}

// Why a listing was withdrawn, for those who oversee it. Anyone who was waiting has that in their
// own standing.
pub fn withdrawal(viewer: Viewer, stored: Private<Listing>) -> Decision? {
  claim if result is not none {
    may_see(unsealed(stored), viewer.post, viewer.now)
      and may_oversee(unsealed(stored), viewer.post)
      and unsealed(stored).stage is :withdrawn(_)
  }

  claim if may_see(unsealed(stored), viewer.post, viewer.now)
      and may_oversee(unsealed(stored), viewer.post)
      and unsealed(stored).stage is :withdrawn(decision) {
    result == decision
  }

  listing = unsealed(stored)
  if not is_shown_to(listing, viewer.post, viewer.now) { return none }
  if oversees(viewer.post, listing.field_id) and listing.stage is :withdrawn(decision) {
    decision
  } else {
    none
  }
}

// A release is worth the money for its portion, and counts from when it was made.
pub spec fn worth_of(response: Response) -> Payoff? {
  :accepted(release) = response.status else return none
  Payoff { at: release.at, circle: response.circle, amount: release.portion.amount }
}

// What each response's release was worth, by its number. Head office gets this even if the listing
// hasn't left its field, since the company's totals need it, and it says nothing of what the item
// was, or how many went.
pub fn payoffs(viewer: Viewer, stored: Private<Listing>) -> List<Payoff?> {
  spec saved = unsealed(stored)
  claim if may_oversee(saved, viewer.post) {
    identical(result, saved.responses.map(worth_of))
  } else {
    result.is_empty()
  }

  // A dealer's money never counts as saved, and nobody else's as recovered.
  claim every number, payoff in result {
    if payoff is some(it) {
      (it.circle is :dealers) == (saved.responses[number].post is :dealer(_))
    }
  }

  listing = unsealed(stored)
  if not oversees(viewer.post, listing.field_id) { return [] }
  listing.responses.map(it => {
    :accepted(release) = it.status else return none
    some(Payoff { at: release.at, circle: it.circle, amount: release.portion.amount })
  })
}

// ## Mail

// Whether someone could sign in just now, and read a mail's news on the listing's page.
pub fn may_be_mailed(
  db: State,
  accounts: Members,
  now: Moment,
  user_id: Str,
  id: Str,
  is_about_another: Bool,
) -> Bool {
  claim result
    == (accounts.get(user_id) is some(account)
      and not account.disabled
      and not account.invited
      and db.listing(id) is some(saved)
      and may_see(saved, db.post_of(user_id), now)
      and (may_oversee(saved, db.post_of(user_id)) or not is_about_another))

  member = accounts.get(user_id) else return false
  if member.disabled or member.invited { return false }
  reader = Viewer { id: user_id, post: db.post_of(user_id), now }
  stored = db.listings.get(id) else return false
  shown = posting(reader, stored) else return false
  not is_about_another or oversees(reader.post, shown.field_id)
}

// ## Changing
// These return a whole listing, with everyone's responses. Each takes a Tx, which no query has.

// Returns the field that the caller may list items for.
pub fn own_field(db: State, tx: Tx) -> FieldId {
  :storekeeper(field_id) =
    db.post_of(tx.user_id) else fail calls.forbidden("Only a storekeeper can list an item.")
  field_id
}

pub fn open_listing(db: State, tx: Tx, id: Str) -> Listing {
  claim if succeeds { may_see(result, db.post_of(tx.user_id), tx.now) }

  stored = db.listings.get(id) else fail no_such_listing()
  listing = unsealed(stored)
  if not is_shown_to(listing, db.post_of(tx.user_id), tx.now) { fail no_such_listing() }
  match listing.stage {
    :open => listing
    :released(_) => fail calls.invalid("This item has already been released.")
    :withdrawn(_) => fail calls.invalid("This listing has been withdrawn.")
  }
}

pub fn listing_to_keep(db: State, tx: Tx, id: Str) -> Listing {
  listing = open_listing(db, tx, id)
  if not keeps(db.post_of(tx.user_id), listing.field_id) {
    fail calls.forbidden("Only a storekeeper of the field that has this item can do that.")
  }

  listing
}

// Also returns the circle that the caller answers from.
pub fn listing_to_answer(db: State, tx: Tx, id: Str) -> (Listing, Circle) {
  (listing, post) = (open_listing(db, tx, id), db.post_of(tx.user_id))
  if not answers(post) {
    fail calls.forbidden("Only engineers and dealers can answer a listing.")
  }

  circle = circle_of(post, listing.field_id) else panic("it has reached them")
  (listing, circle)
}
