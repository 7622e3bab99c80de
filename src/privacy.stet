// Proves that a listing's page gives no secret away, even by a count or a refusal. Each function
// asks for the page, changes the secret, and asks again. Nothing calls them.
import server/backend { Now, User }
import server/private_rows { Private }
import ./access { Viewer }
import ./listings
import ./records { Listing, Response }
import ./state { State, unsealed }

type Outcome<T, E> = replied(T) | refused(E)

fn outcome<T, E>(ask: fn() -> T fails E) -> Outcome<T, E> {
  :replied(ask() catch refusal { return :refused(refusal) })
}

// A listing that hasn't reached someone gets the same reply as one that doesn't exist.
pub fn hidden_listing_seems_absent(
  edit db: State,
  user: User,
  now: Now,
  id: Text,
) -> ProofOnly<Bool> fails nothing {
  claim result

  spec is_hidden = db.listing(id) is some(it) and not access.may_see(it, db.post_of(user.id), now)
  before = outcome(() => listings.one(user, db, now, id))
  db.listings.remove(id)
  after = outcome(() => listings.one(user, db, now, id))
  proof_only(not is_hidden or identical(before, after))
}

// Unless someone oversees an open listing, their page of it is the same whoever else has answered
// it, and whatever has come of that, so long as it leaves as many.
pub fn outsider_learns_nothing_of_others(
  edit db: State,
  user: User,
  now: Now,
  id: Text,
  responses: List<Response>,
) -> ProofOnly<Bool> fails nothing {
  claim result

  stored = db.listings.get(id) else return proof_only(true)
  listing = copy unsealed(stored)
  post = db.post_of(user.id)
  if post is :head_office or post == :storekeeper(listing.field_id) { return proof_only(true) }
  if listing.stage is not :open { return proof_only(true) }
  if responses.filter(it => it.author_id == user.id)
      != listing.responses.filter(it => it.author_id == user.id) {
    return proof_only(true)
  }

  if Listing { ..listing, responses }.left() != listing.left() { return proof_only(true) }

  viewer = access.viewer(db, user, now)
  before = outcome(() => listings.one(user, db, now, id))
  db.save_listing(id, Listing { ..listing, responses })
  edited = db.listings.get(id) else panic("it has just been saved")
  proof same_standings(viewer, stored, edited)
  prove identical(access.posting(viewer, stored), access.posting(viewer, edited))
  prove identical(access.viewer(db, user, now), viewer)
  after = outcome(() => listings.one(user, db, now, id))
  proof_only(identical(before, after))
}

proof fn same_standings(viewer: Viewer, one: Private<Listing>, other: Private<Listing>) {
  require not access.may_oversee(unsealed(one), viewer.post) and unsealed(one).stage is :open
  require unsealed(other) == Listing { ..unsealed(one), responses: unsealed(other).responses }
  require unsealed(one).responses.filter(it => it.author_id == viewer.id)
    == unsealed(other).responses.filter(it => it.author_id == viewer.id)

  claim if access.visible_standings(viewer, one) returns before
      and access.visible_standings(viewer, other) returns after {
    identical(before, after)
  }
}
