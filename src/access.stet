// Who may see and do what. Listings are private rows, and only the functions here can look inside
// one, so no query can show a listing to someone whom it hasn't reached.
import calls
import server/backend { Tx, User }
import server/private_rows { Private }
import ../share/circles { Circle, Schedule, circle_of }
import ../share/items { Item }
import ../share/posts { FieldId, Post }
import ./records { Listing }
import ./state { State, unsealed }

// Who is looking, and when. Only this module can make one, so a query can't ask as someone else.
pub check Viewer { pub readonly id: Text, pub readonly post: Post, pub readonly now: Moment }

pub fn viewer(db: State, user: User, now: Moment) -> Viewer {
  claim result.id == user.id and result.post == db.post_of(user.id) and result.now == now

  Viewer { id: user.id, post: db.post_of(user.id), now }
}

// Returns the post's circle if the listing has reached it.
fn reached_circle(listing: Listing, post: Post, now: Moment) -> Circle? {
  circle = try circle_of(post, listing.field_id)
  if listing.schedule.has_reached(circle, now) { circle } else { none }
}

// A listing that's hidden gets the same words as one that doesn't exist.
pub fn no_such_listing() -> calls.CallError {
  calls.not_found("There's no such listing, or it hasn't reached you yet.")
}

// ## Looking

// What's shown of a listing to anyone whom it has reached. `circle` is the viewer's own.
pub data Posting {
  field_id: FieldId,
  listed_by: Text,
  schedule: Schedule,
  item: Item,
  circle: Circle,
}

pub fn posting(viewer: Viewer, stored: Private<Listing>) -> Posting? {
  listing = unsealed(stored)
  circle = try reached_circle(listing, viewer.post, viewer.now)
  Listing { field_id, listed_by, schedule, item, .. } = listing
  Posting { field_id, listed_by, schedule, item, circle }
}

// ## Changing

// Returns the field that the caller may list items for.
pub fn own_field(db: State, tx: Tx) -> FieldId {
  :storekeeper(field_id) =
    db.post_of(tx.user_id) else fail calls.forbidden("Only a storekeeper can list an item.")
  field_id
}
