// An engineer's requests and a dealer's bids.
import calls { Seen }
import server/backend { Tx }
import ../share/items { Item, Note }
import ../share/money { Amount }
import ../share/portions { Want }
import ../share/posts { Post }
import ./access
import ./notices
import ./records { Listing, Response }
import ./rules { Actor }
import ./state { State }
import ./words { has_words }

// What a person was looking at when they answered. `post` is their own, which decides whether the
// form was for a request or a bid. `sent` counts their own responses to it, so an old screen can't
// replace or take back one that it hasn't shown. `accepted` counts those that were, so a change
// that comes too late isn't taken as asking for more.
pub data Subject { key id: Text, item: Item, post: Post, sent: Int, accepted: Int }

// This keeps one person from making a listing's row grow without end.
const max_responses_each = 20

// If the caller already has a response waiting, this takes its place. `shown_photos` has the ids of
// those that their screen showed. They aren't in the Subject, since an added one stops nothing.
// Nor is what's left, since a response that still fits is accepted.
export mutation send(
  edit db: State,
  edit tx: Tx,
  seen: Seen<Subject>,
  shown_photos: List<Text>,
  want: Want,
  amount: Amount,
  note: Note,
) {
  spec found = old db.listing(seen.value.id)
  spec caller_post = old db.post_of(tx.user_id)
  claim succeeds
    == (found is some(it)
      and it.stage is :open
      and access.may_see(it, caller_post, old tx.now)
      and (caller_post is :dealer(_) or (caller_post is :engineer(_) and has_words(note)))
      and is_up_to_date(seen.value, it, old tx.user_id, caller_post)
      and shown_photos.all(photo_id => (old db).photos.has((seen.value.id, photo_id)))
      and want.quantity <= it.unreleased()
      and seen.value.sent < 20)
  claim if succeeds and found is some(was) {
    db.listing(seen.value.id) is some(it)
      and it.responses.size == was.responses.size + 1
      and it.responses.last() is some(added)
      and added.want == want
      and added.amount == amount
      and added.note == note
      and added.post == seen.value.post
      and shown_photos.all(photo_id => added.was_sent_with(photo_id))
  }

  // The proofs of `State.rules` go by what's claimed here.
  spec actor = Actor { id: old tx.user_id, post: caller_post, now: old tx.now }
  claim if succeeds and found is some(was) and db.listing(seen.value.id) is some(it) {
    it == Listing { ..was, responses: it.responses }
      and it.unreleased() == was.unreleased()
      and rules.release_in(was, it) is none
      and rules.leaves_the_record(was, it, actor)
      and (rules.has_one_waiting_each(it) or not rules.has_one_waiting_each(was))
      and rules.records_photos(was, it, db.photo_ids(seen.value.id))
  }

  (id, post) = (seen.value.id, db.post_of(tx.user_id))
  (reached, circle) = access.listing_to_answer(db, tx, id)
  spec as_saved = reached
  spec had_one_each = rules.has_one_waiting_each(reached)
  var listing = reached
  check_unchanged(seen, listing, tx.user_id, post)
  check_photos(db, id, shown_photos)
  if seen.value.sent >= max_responses_each {
    fail calls.invalid(
      "You've answered this listing {max_responses_each} times, which is the most that anyone can."
    )
  }

  check_fits(listing, want)
  if circle is not :dealers {
    words.check_given(note, "Say which purchase this would avoid.", field: "note")
  }

  if waiting_response(listing, tx.user_id) is some(number) {
    listing.end_response(number, :taken_back(tx.now))
  } else {
    news = if circle is :dealers { "A dealer has bid" } else { "An engineer has sent a request" }
    notices.tell_keepers(db, edit tx, id, listing, news)
  }

  // Nothing of theirs is waiting now, so the new response will be the only one.
  prove if had_one_each {
    rules.has_one_waiting_each(listing) and not has_waiting(listing, tx.user_id)
  }

  listing.responses.push(Response {
    author_id: tx.user_id,
    post,
    circle,
    want,
    amount,
    note,
    made_at: tx.now,
    photo_ids: db.photo_ids(id),
  })

  // These steps never run. They prove the claim for `State.rules` one rule at a time, before the
  // listing is saved. The prover gives up if it has to do all that at once.
  prove if had_one_each { rules.has_one_waiting_each(listing) }
  prove rules.keeps_responses(as_saved, listing)
  prove rules.keeps_what_was_answered(as_saved, listing)
  prove rules.ends_responses_fairly(as_saved, listing, actor)
  prove rules.gives_reasons(as_saved, listing)
  prove rules.release_in(as_saved, listing) is none
    and listing.unreleased() == as_saved.unreleased()
  db.save_listing(id, listing)
}

export mutation take_back(edit db: State, edit tx: Tx, seen: Seen<Subject>) {
  spec found = old db.listing(seen.value.id)
  spec caller_post = old db.post_of(tx.user_id)
  claim succeeds
    == (found is some(it)
      and it.stage is :open
      and access.may_see(it, caller_post, old tx.now)
      and is_up_to_date(seen.value, it, old tx.user_id, caller_post)
      and has_waiting(it, old tx.user_id))
  claim if succeeds and found is some(was) and rules.has_one_waiting_each(was) {
    db.listing(seen.value.id) is some(it)
      and not has_waiting(it, old tx.user_id)
      and rules.has_one_waiting_each(it)
  }

  id = seen.value.id
  var listing = access.open_listing(db, tx, id)
  spec as_saved = listing
  check_unchanged(seen, listing, tx.user_id, db.post_of(tx.user_id))
  number = waiting_response(listing, tx.user_id)
    else fail calls.invalid("You have nothing waiting on this listing.")
  listing.end_response(number, :taken_back(tx.now))
  prove rules.release_in(as_saved, listing) is none
    and listing.unreleased() == as_saved.unreleased()
  db.save_listing(id, listing)
}

fn waiting_response(listing: Listing, author_id: Str) -> Size? {
  claim (result is not none) == has_waiting(listing, author_id)
  claim if rules.has_one_waiting_each(listing) {
    every number, it in listing.responses {
      (result == number) == (it.author_id == author_id and it.status is :waiting)
    }
  }

  listing.responses.find_where(it => it.author_id == author_id and it.status is :waiting)
}

fn check_unchanged(seen: Seen<Subject>, listing: Listing, author_id: Str, post: Post) {
  sent = listing.responses.count(it => it.author_id == author_id)
  accepted = listing.responses.count(it => it.author_id == author_id and it.status is :accepted(_))
  seen.check_unchanged(
    Subject { id: seen.value.id, item: listing.item, post, sent, accepted },
    message: if accepted > seen.value.accepted {
      "Your response has just been accepted, so it can't be changed or taken back."
    } else {
      none
    },
  )
}

fn check_fits(listing: Listing, want: Want) {
  left = listing.left()
  if want.quantity <= left { return }
  verb = if left == 1 { "is" } else { "are" }
  fail calls.invalid("Only {listing.item.unit.count(left)} {verb} left.", field: "quantity")
}

fn check_photos(db: State, id: Str, shown_photos: [Text]) {
  if shown_photos.all(photo_id => db.photos.has((id, photo_id))) { return }
  fail calls.invalid(
    "A photo has been removed since you opened this listing. Look at it again before you send this."
  ).with_code("photo_removed")
}

// Only claims use these.
spec fn is_up_to_date(subject: Subject, listing: Listing, author_id: Str, post: Post) -> Bool {
  subject.item == listing.item
    and subject.post == post
    and subject.sent == listing.responses.count(it => it.author_id == author_id)
    and subject.accepted
      == listing.responses.count(it => it.author_id == author_id and it.status is :accepted(_))
}

spec fn has_waiting(listing: Listing, author_id: Str) -> Bool {
  listing.responses.any(it => it.author_id == author_id and it.status is :waiting)
}
