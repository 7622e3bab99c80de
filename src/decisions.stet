// A storekeeper's decisions. What a response says never changes, so its number is enough to name
// what the storekeeper saw. Who else is waiting is looked up here, whatever their screen showed.
import calls { Seen }
import server/backend { Tx }
import ../share/items { Note, Reason }
import ./access
import ./notices
import ./ranking
import ./records { Decision, Listing, Release, Response }
import ./state { State }

// `note` tells whoever gets the item how to collect it.
export mutation release(edit db: State, edit tx: Tx, id: Text, number: Size, note: Note) {
  was = access.listing_to_keep(db, tx, id)
  var listing = copy was
  check_turn(listing.responses, number)
  if listing.responses[number].author_id == tx.user_id {
    fail calls.forbidden("That response is your own, so another storekeeper has to release it.")
  }

  listing.stage = :released(Release { number, by: tx.user_id, at: tx.now, note })
  db.save_listing(id, listing)
  notices.tell_authors(db, edit tx, id, was, listing)
}

export mutation decline(edit db: State, edit tx: Tx, id: Text, number: Size, reason: Reason) {
  was = access.listing_to_keep(db, tx, id)
  var listing = copy was
  check_waiting(listing.responses, number)
  listing.end_response(number, :declined(Decision { by: tx.user_id, at: tx.now, reason }))
  db.save_listing(id, listing)
  notices.tell_authors(db, edit tx, id, was, listing)
}

// How many responses a listing had when the storekeeper chose to withdraw it.
pub data Tally { key id: Text, responses: Size }

// This turns down everyone who is waiting, so it's refused if there's a response that the
// storekeeper hasn't seen.
export mutation withdraw(edit db: State, edit tx: Tx, seen: Seen<Tally>, reason: Reason) {
  id = seen.value.id
  was = access.listing_to_keep(db, tx, id)
  var listing = copy was
  seen.check_unchanged(
    Tally { id, responses: listing.responses.size },
    message: "A new response has come in. Look at it before you withdraw this listing.",
  )
  listing.stage = :withdrawn(Decision { by: tx.user_id, at: tx.now, reason })
  db.save_listing(id, listing)
  notices.tell_authors(db, edit tx, id, was, listing)
}

// The rules would all hold if every release were refused, so this claims exactly when one passes.
fn check_turn(responses: [Response], number: Size) {
  claim succeeds
    == (number < responses.size
      and responses[number].status is :waiting
      and every other in 0..responses.size {
        if other != number and responses[other].status is :waiting {
          ranking.is_ahead(responses, number, other)
        }
      })

  check_waiting(responses, number)
  first = ranking.line(responses)[0]
  if first == number { return }
  if responses[number].circle is :dealers and responses[first].circle is not :dealers {
    fail calls.invalid(
      "A company request is waiting, so this can't go to a dealer. Release it to that request, or decline the request with a reason."
    )
  }

  fail calls.invalid(
    "Another response is ahead of this one. Release the item to that one, or decline it with a reason."
  )
}

fn check_waiting(responses: [Response], number: Size) {
  response = responses.get(number) else fail calls.not_found("There's no such response.")
  match response.status {
    :waiting => {}
    :taken_back(_) => fail calls.invalid("That response has been changed or taken back.")
    :declined(_) => fail calls.invalid("That response has already been declined.")
  }
}
