// How a listing may change. `State.rules` holds every change to these. They're written apart from
// the mutations' own checks, so that one slip can't be in both.
import ../share/circles { circle_of }
import ../share/posts { Post }
import ./records { Listing, Response }

// Who is making a change, and when.
pub data Actor { id: Text, post: Post, now: Moment }

fn Actor.keeps(self, listing: Listing) -> Bool { @post == :storekeeper(listing.field_id) }

pub fn starts_properly(listing: Listing, actor: Actor) -> Bool {
  actor.keeps(listing)
    and listing.listed_by == actor.id
    and listing.schedule.listed_at == actor.now
    and listing.responses.is_empty()
}

pub fn keeps_its_terms(was: Listing, now: Listing) -> Bool {
  now.field_id == was.field_id and now.listed_by == was.listed_by and now.schedule == was.schedule
}

// Each new response is the actor's own, and comes from a circle that the listing has reached.
pub fn is_answered_in_turn(was: Listing, now: Listing, actor: Actor) -> Bool {
  every number in was.responses.size..now.responses.size {
    response = now.responses[number]
    response.author_id == actor.id
      and response.post == actor.post
      and response.made_at == actor.now
      and response.status is :waiting
      and actor.post is :engineer(_) | :dealer(_)
      and circle_of(actor.post, was.field_id) == response.circle
      and was.schedule.has_reached(response.circle, actor.now)
      and (response.circle is :dealers or not response.note.is_blank())
  }
}

// A response is never removed or reworded. All that can happen to it is that it stops waiting.
pub fn keeps_responses(was: Listing, now: Listing, actor: Actor) -> Bool {
  now.responses.size >= was.responses.size and every number in 0..was.responses.size {
    (earlier, later) = (was.responses[number], now.responses[number])
    later == earlier
      or (earlier.status is :waiting
        and later == Response { ..earlier, status: later.status }
        and may_end(later, actor))
  }
}

fn may_end(response: Response, actor: Actor) -> Bool {
  match response.status {
    :waiting => true
    :taken_back(at) => response.author_id == actor.id and at == actor.now
  }
}
