// How a listing may change. `State.rules` holds every change to these. They're written apart from
// the mutations' own checks, so that one slip can't be in both.
import ../share/posts { Post }
import ./records { Listing }

// Who is making a change, and when.
pub data Actor { id: Text, post: Post, now: Moment }

fn Actor.keeps(self, listing: Listing) -> Bool { @post == :storekeeper(listing.field_id) }

pub fn starts_properly(listing: Listing, actor: Actor) -> Bool {
  actor.keeps(listing) and listing.listed_by == actor.id and listing.schedule.listed_at == actor.now
}

pub fn keeps_its_terms(was: Listing, now: Listing) -> Bool {
  now.field_id == was.field_id and now.listed_by == was.listed_by and now.schedule == was.schedule
}
