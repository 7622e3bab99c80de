// A storekeeper's decisions. What a response says never changes, so its number is enough to name
// what the storekeeper saw. Who else is waiting is looked up here, whatever their screen showed.
import calls { Seen }
import server/backend { Tx }
import ../share/items { Note, Quantity, Reason }
import ../share/posts { Post }
import ./access
import ./notices
import ./obstacles { Availability }
import ./ranking
import ./records { Decision, Listing, Release, Response, Stage }
import ./rules { Actor }
import ./state { State }
import ./words { has_words }

// The rules would all hold if every decision were refused, so each of these claims exactly when it
// succeeds, and what it then saves.

// `quantity` is how many the storekeeper was shown that this would give. `note` tells the taker how
// to collect them.
export mutation release(
  edit db: State,
  edit tx: Tx,
  id: Text,
  number: Size,
  quantity: Quantity,
  note: Note,
) {
  spec found = old db.listing(id)
  claim succeeds
    == (found is some(it)
      and is_theirs_to_decide(it, old db.post_of(tx.user_id))
      and is_first(it.responses, number)
      and it.responses[number].author_id != old tx.user_id
      and obstacles.may_take(old db, old tx.members, it, it.responses[number], old tx.now)
      and quantity == min(it.responses[number].want.quantity, it.unreleased()))
  claim if succeeds and found is some(it) {
    db.listing(id) is some(saved)
      and saved == Listing { ..it, responses: saved.responses, stage: saved.stage }
      and saved.responses.size == it.responses.size
      and saved.unreleased() == it.unreleased() - quantity
      and saved.stage == (if saved.unreleased() == 0 { Stage.released(old tx.now) } else { :open })
      and saved.responses[number].status is :accepted(given)
      and given.by == old tx.user_id
      and given.at == old tx.now
      and given.note == note
      and given.portion.quantity == quantity
  }

  // The proofs of `State.rules` go by what's claimed here.
  spec actor = Actor { id: old tx.user_id, post: old db.post_of(tx.user_id), now: old tx.now }
  claim if succeeds and found is some(it) and db.listing(id) is some(saved) {
    rules.release_in(it, saved) is some((at, given))
      and at == number
      and given.at == actor.now
      and saved.responses[at].post == it.responses[at].post
      and saved.responses[at].author_id == it.responses[at].author_id
      and rules.leaves_the_record(it, saved, actor)
      and (rules.has_one_waiting_each(saved) or not rules.has_one_waiting_each(it))
      and rules.releases_alone(it, saved)
      and rules.gives_its_share(it, saved)
      and rules.gives_only_what_was_agreed(it, saved)
      and rules.puts_the_company_first(it, saved)
      and rules.goes_to_first_in_line(it, saved, actor)
  }

  was = access.listing_to_keep(db, tx, id)
  var listing = copy was
  check_turn(listing.responses, number)
  chosen = was.responses[number]
  if chosen.author_id == tx.user_id {
    fail calls.forbidden("That response is your own, so another storekeeper has to release it.")
  }

  left = was.left()
  lot = Availability { field_id: was.field_id, reach: was.reach(tx.now), left }
  if obstacles.find(db, tx.members, lot, chosen) is some(obstacle) {
    fail calls.invalid(
      "{obstacle.about(db.name_of(chosen.author_id))}, so the item can't go to them. To pass them over, decline them with a reason."
    )
  }

  portion = chosen.want.portion(chosen.amount, left) else panic("it has no obstacle")
  if portion.quantity != quantity {
    fail calls.invalid(
      "This would now give {was.item.unit.count(portion.quantity)}, and not {quantity.with_commas()}, so nothing was released. Look at the line again."
    )
  }

  listing.end_response(number, :accepted(Release { by: tx.user_id, at: tx.now, note, portion }))
  if quantity == left { listing.stage = :released(tx.now) }

  // These steps never run. They prove the claim for `State.rules` one rule at a time, before the
  // listing is saved and the mail is queued. The prover gives up if it has to do all that at once.
  prove rules.release_in(was, listing) is some((at, given))
    and at == number
    and given.portion == portion
    and given.at == tx.now
  prove listing.unreleased() == left - quantity
  prove rules.has_one_waiting_each(listing) or not rules.has_one_waiting_each(was)
  prove rules.keeps_responses(was, listing)
  prove rules.keeps_what_was_answered(was, listing)
  prove rules.ends_responses_fairly(was, listing, actor)
  prove rules.gives_reasons(was, listing)
  prove rules.releases_alone(was, listing)
  prove rules.gives_its_share(was, listing)
  prove rules.puts_the_company_first(was, listing)
  prove rules.goes_to_first_in_line(was, listing, actor)
  db.save_listing(id, listing)
  notices.tell_authors(db, edit tx, id, was, listing)
}

export mutation decline(edit db: State, edit tx: Tx, id: Text, number: Size, reason: Reason) {
  spec found = old db.listing(id)
  claim succeeds
    == (found is some(it)
      and is_theirs_to_decide(it, old db.post_of(tx.user_id))
      and it.responses.get(number)?.status == :waiting
      and has_words(reason))
  claim if succeeds {
    db.listing(id) is some(it)
      and it.responses[number].status
        == :declined(Decision { by: old tx.user_id, at: old tx.now, reason })
  }

  // The proofs of `State.rules` go by what's claimed here.
  spec actor = Actor { id: old tx.user_id, post: old db.post_of(tx.user_id), now: old tx.now }
  claim if succeeds and found is some(it) and db.listing(id) is some(saved) {
    saved == Listing { ..it, responses: saved.responses }
      and saved.responses.size == it.responses.size
      and saved.unreleased() == it.unreleased()
      and rules.release_in(it, saved) is none
      and rules.leaves_the_record(it, saved, actor)
      and (rules.has_one_waiting_each(saved) or not rules.has_one_waiting_each(it))
  }

  was = access.listing_to_keep(db, tx, id)
  var listing = copy was
  check_waiting(listing.responses, number)
  words.check_given(reason, "Give a reason.", field: "reason")
  listing.end_response(number, :declined(Decision { by: tx.user_id, at: tx.now, reason }))

  // As in `release`, these prove the claim for `State.rules` a part at a time.
  prove rules.release_in(was, listing) is none and listing.unreleased() == was.unreleased()
  prove rules.keeps_responses(was, listing)
  prove rules.keeps_what_was_answered(was, listing)
  prove rules.ends_responses_fairly(was, listing, actor)
  prove rules.gives_reasons(was, listing)
  prove rules.has_one_waiting_each(listing) or not rules.has_one_waiting_each(was)
  db.save_listing(id, listing)
  notices.tell_authors(db, edit tx, id, was, listing)
}

// How many responses a listing had when the storekeeper chose to withdraw it.
pub data Tally { key id: Text, responses: Size }

// This turns down everyone who is waiting, so it's refused if there's a response that the
// storekeeper hasn't seen.
export mutation withdraw(edit db: State, edit tx: Tx, seen: Seen<Tally>, reason: Reason) {
  spec found = old db.listing(seen.value.id)
  claim succeeds
    == (found is some(it)
      and is_theirs_to_decide(it, old db.post_of(tx.user_id))
      and it.responses.size == seen.value.responses
      and has_words(reason))
  claim if succeeds and found is some(it) {
    db.listing(seen.value.id) == Listing {
      ..it,
      stage: :withdrawn(Decision { by: old tx.user_id, at: old tx.now, reason }),
    }
  }

  id = seen.value.id
  was = access.listing_to_keep(db, tx, id)
  var listing = copy was
  seen.check_unchanged(
    Tally { id, responses: listing.responses.size },
    message: "A new response has come in. Look at it before you withdraw this listing.",
  )
  words.check_given(reason, "Give a reason.", field: "reason")
  listing.stage = :withdrawn(Decision { by: tx.user_id, at: tx.now, reason })
  db.save_listing(id, listing)
  notices.tell_authors(db, edit tx, id, was, listing)
}

spec fn is_theirs_to_decide(listing: Listing, post: Post) -> Bool {
  listing.stage is :open and post == :storekeeper(listing.field_id)
}

spec fn is_first(responses: [Response], number: Size) -> Bool {
  number < responses.size
    and responses[number].status is :waiting
    and every other in 0..responses.size {
      if other != number and responses[other].status is :waiting {
        ranking.is_ahead(responses, number, other)
      }
    }
}

fn check_turn(responses: [Response], number: Size) {
  claim succeeds == is_first(responses, number)

  check_waiting(responses, number)
  first = ranking.line(responses)[0]
  if first == number { return }
  if responses[number].circle is :dealers and responses[first].circle is not :dealers {
    fail calls.invalid(
      "A company request is waiting, so this can't go to a dealer. Release it to that request, or decline the request with a reason."
    )
  }

  fail calls.invalid(
    "Another response is ahead of this one. Release the item to that one, or decline it with a reason."
  )
}

fn check_waiting(responses: [Response], number: Size) {
  response = responses.get(number) else fail calls.not_found("There's no such response.")
  match response.status {
    :waiting => {}
    :taken_back(_) => fail calls.invalid("That response has been changed or taken back.")
    :declined(_) => fail calls.invalid("That response has already been declined.")
    :accepted(_) => fail calls.invalid("That response has already been accepted.")
  }
}
