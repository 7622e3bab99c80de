// How a listing may change. `State.rules` holds every change to these, in the same groups and
// order. They're written apart from the mutations' own checks, so that one slip can't be in both.
import server/members { Members }
import ../share/circles { circle_of }
import ../share/portions { Portion }
import ../share/posts { Post }
import ./records { Listing, Release, Response }
import ./words { has_words }

// Who is making a change, and when.
pub data Actor { id: Text, post: Post, now: Moment }

fn Actor.keeps(self, listing: Listing) -> Bool { @post == :storekeeper(listing.field_id) }

// ## Listings

pub fn starts_properly(listing: Listing, actor: Actor) -> Bool {
  actor.keeps(listing)
    and listing.listed_by == actor.id
    and listing.schedule.listed_at == actor.now
    and listing.responses.is_empty()
    and listing.stage is :open
}

pub fn keeps_its_terms(was: Listing, edited: Listing) -> Bool {
  edited.field_id == was.field_id
    and edited.listed_by == was.listed_by
    and edited.schedule == was.schedule
}

pub fn is_edited_fairly(was: Listing, edited: Listing, actor: Actor) -> Bool {
  edited.item == was.item or (actor.keeps(was) and not was.responses.any(holds_to_the_listing))
}

// Whether its author is waiting for the item as it was shown, or has been given some.
fn holds_to_the_listing(response: Response) -> Bool { response.status is :waiting | :accepted(_) }

pub fn stays_closed(was: Listing, edited: Listing) -> Bool { was.stage is :open or edited == was }

// ## Responses

// Each new response is the actor's own, and comes from a circle that the listing has reached.
pub fn is_answered_in_turn(was: Listing, edited: Listing, actor: Actor) -> Bool {
  every number in was.responses.size..edited.responses.size {
    response = edited.responses[number]
    response.author_id == actor.id
      and response.post == actor.post
      and response.made_at == actor.now
      and response.status is :waiting
      and actor.post is :engineer(_) | :dealer(_)
      and circle_of(actor.post, was.field_id) == response.circle
      and was.schedule.has_reached(response.circle, actor.now)
      and (response.circle is :dealers or has_words(response.note))
  }
}

pub fn asks_for_what_is_left(was: Listing, edited: Listing) -> Bool {
  every number in was.responses.size..edited.responses.size {
    edited.responses[number].want.quantity <= was.left()
  }
}

// Otherwise, declining or taking back a person's response could leave an older one of theirs in
// line.
pub fn has_one_waiting_each(listing: Listing) -> Bool {
  every later in 0..listing.responses.size {
    response = listing.responses[later]
    response.status is not :waiting or every earlier in 0..later {
      other = listing.responses[earlier]
      other.status is not :waiting or other.author_id != response.author_id
    }
  }
}

// A response is never removed or reworded. Only its status can change, and where its item is kept,
// which `keeps_what_was_answered` covers.
pub fn keeps_responses(was: Listing, edited: Listing) -> Bool {
  edited.responses.size >= was.responses.size and every number in 0..was.responses.size {
    later = edited.responses[number]
    later == Response {
      ..was.responses[number],
      status: later.status,
      earlier_item: later.earlier_item,
    }
  }
}

// A response is for the item as it was described when it was sent, for good.
pub fn keeps_what_was_answered(was: Listing, edited: Listing) -> Bool {
  every number in 0..edited.responses.size {
    if number < was.responses.size {
      edited.responses[number].answered(edited.item) == was.responses[number].answered(was.item)
    } else {
      edited.responses[number].answered(edited.item) == was.item
    }
  }
}

// ## Endings

// A response ends once, so a reason or a release that's been recorded is never replaced.
pub fn ends_responses_fairly(was: Listing, edited: Listing, actor: Actor) -> Bool {
  every number in 0..min(was.responses.size, edited.responses.size) {
    (earlier, later) = (was.responses[number], edited.responses[number])
    if earlier.status is :waiting {
      may_end(was, later, actor)
    } else {
      later.status == earlier.status
    }
  }
}

fn may_end(listing: Listing, response: Response, actor: Actor) -> Bool {
  match response.status {
    :waiting => true
    :taken_back(at) => response.author_id == actor.id and at == actor.now
    :declined(decision) =>
      actor.keeps(listing) and decision.by == actor.id and decision.at == actor.now
    :accepted(release) =>
      actor.keeps(listing) and release.by == actor.id and release.at == actor.now
  }
}

// Whoever is turned down gets a reason that they can read.
pub fn gives_reasons(was: Listing, edited: Listing) -> Bool {
  if (was.stage, edited.stage) is (:open, :withdrawn(decision)) and not has_words(decision.reason) {
    return false
  }

  every number in 0..min(was.responses.size, edited.responses.size) {
    match (was.responses[number].status, edited.responses[number].status) {
      (:waiting, :declined(decision)) => has_words(decision.reason)
      else => true
    }
  }
}

// Withdrawing is a change of its own, so it turns down just those who were waiting.
pub fn is_closed_by_keeper(was: Listing, edited: Listing, actor: Actor) -> Bool {
  if was.stage is not :open { return true }
  match edited.stage {
    :open => true
    :released(at) => actor.keeps(was) and at == actor.now
    :withdrawn(decision) => actor.keeps(was)
      and decision.by == actor.id
      and decision.at == actor.now
      and edited.responses == was.responses
  }
}

// ## Releases

// The first release that a change makes, and its response's number. `releases_alone` allows no
// second.
pub fn release_in(was: Listing, edited: Listing) -> (Size, Release)? {
  spec size = min(was.responses.size, edited.responses.size)
  claim if result is some((number, release)) {
    number < size
      and was.responses[number].status is :waiting
      and identical(edited.responses[number].status, :accepted(release))
  } else {
    every number in 0..size { not accepts(was, edited, number) }
  }

  for number in 0..min(was.responses.size, edited.responses.size) {
    invariant every earlier in 0..number { not accepts(was, edited, earlier) }

    statuses = (was.responses[number].status, edited.responses[number].status)
    if statuses is (:waiting, :accepted(release)) { return (number, release) }
  }

  none
}

spec fn accepts(was: Listing, edited: Listing, number: Size) -> Bool {
  was.responses[number].status is :waiting and edited.responses[number].status is :accepted(_)
}

// A release is a change of its own, so the responses that it's judged by are those that were saved.
pub fn releases_alone(was: Listing, edited: Listing) -> Bool {
  (chosen, _) = release_in(was, edited) else return true
  edited.responses.size == was.responses.size and every number in 0..was.responses.size {
    number == chosen or edited.responses[number] == was.responses[number]
  }
}

// This is a harm that sharing a lot could do, so it's said apart from `gives_its_share`.
// A listing starts with nothing released, so it's enough that no edit is the first to overdraw it.
pub fn stays_within_the_lot(was: Listing, edited: Listing) -> Bool {
  edited.left() >= 0 or was.left() < 0
}

// Like `stays_within_the_lot`, this names a harm, with no mention of how a lot is shared.
pub fn gives_only_what_was_agreed(was: Listing, edited: Listing) -> Bool {
  (number, release) = release_in(was, edited) else return true
  (want, given) = (was.responses[number].want, release.portion.quantity)
  given == want.quantity or (given < want.quantity and want.takes_fewer)
}

// A release gives what was asked, or else all that's left, for that share of the amount rounded up.
pub fn gives_its_share(was: Listing, edited: Listing) -> Bool {
  (number, release) = release_in(was, edited) else return true
  (chosen, Portion { quantity, amount }) = (was.responses[number], release.portion)
  (asked, due) = (chosen.want.quantity, chosen.amount.units * quantity)
  quantity == min(asked, was.left()) and (amount.units - 1) * asked < due <= amount.units * asked
}

// A release leaves a listing open unless it takes the last, and nothing else marks one as released.
pub fn closes_with_the_last(was: Listing, edited: Listing) -> Bool {
  takes_the_last = release_in(was, edited) is not none and edited.left() == 0
  was.stage is not :open or (edited.stage is :released(_)) == takes_the_last
}

// This follows from `goes_to_first_in_line`. It's the harm that matters most, so it's also said by
// itself, with no mention of the ranking.
pub fn puts_the_company_first(was: Listing, edited: Listing) -> Bool {
  (number, _) = release_in(was, edited) else return true
  edited.responses[number].post is not :dealer(_)
    or edited.responses.all(it => it.post is :dealer(_) or it.status is not :waiting)
}

pub fn goes_to_first_in_line(was: Listing, edited: Listing, actor: Actor) -> Bool {
  (first, _) = release_in(was, edited) else return true
  chosen = was.responses[first]
  chosen.author_id != actor.id and every number in 0..was.responses.size {
    other = was.responses[number]

    // These compare as the amounts per unit do.
    chosen_value = chosen.amount.units * other.want.quantity
    other_value = other.amount.units * chosen.want.quantity
    other.status is not :waiting
      or Int(other.circle) > Int(chosen.circle)
      or (other.circle == chosen.circle
        and (other_value < chosen_value or (other_value == chosen_value and number >= first)))
  }
}

// `puts_the_company_first` goes by the post that a response was made from. This goes by the one
// that its author has now, so a dealer can't get an item through a request from their time in the
// company.
pub fn only_sells_to_dealers(was: Listing, edited: Listing, post_of: fn(Str) -> Post) -> Bool {
  (number, _) = release_in(was, edited) else return true
  chosen = edited.responses[number]
  chosen.post is :dealer(_) or post_of(chosen.author_id) is not :dealer(_)
}

// Whoever gets an item has to be able to read how to collect it.
pub fn goes_to_someone_present(
  was: Listing,
  edited: Listing,
  accounts: Members,
  post_of: fn(Str) -> Post,
) -> Bool {
  (number, release) = release_in(was, edited) else return true
  chosen = edited.responses[number]
  account = accounts.get(chosen.author_id) else return false
  circle = circle_of(post_of(chosen.author_id), was.field_id) else return false
  not account.disabled and was.schedule.has_reached(circle, release.at)
}

// ## Photos

pub fn may_change_photos(listing: Listing, actor: Actor) -> Bool {
  actor.keeps(listing) and listing.stage is :open
}

// `may_lose_photo` goes by what this has each response record.
pub fn records_photos(was: Listing, edited: Listing, photo_ids: List<Text>) -> Bool {
  every number in was.responses.size..edited.responses.size {
    edited.responses[number].photo_ids == photo_ids
  }
}

// This goes for replacing a photo as well as removing it.
pub fn may_lose_photo(listing: Listing, photo_id: Str) -> Bool {
  listing.responses.all(it => not holds_to_the_listing(it) or not it.was_sent_with(photo_id))
}

// ## For the mutations' claims

// Each response stays as it was sent, or else is ended fairly and with a reason.
pub spec fn leaves_the_record(was: Listing, edited: Listing, actor: Actor) -> Bool {
  keeps_responses(was, edited)
    and keeps_what_was_answered(was, edited)
    and ends_responses_fairly(was, edited, actor)
    and gives_reasons(was, edited)
}
