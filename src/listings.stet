// Looking at one listing, listing an item, and correcting its description.
import calls { Edit }
import server/backend { After, Now, Tx, User }
import ../share/circles { Circle, Days, Schedule }
import ../share/items { Item }
import ../share/posts { FieldId }
import ./access { Part }
import ./decisions { Tally }
import ./entries { Entry, SignedVerdict }
import ./records { Listing }
import ./responses { Subject }
import ./standings { Verdict }
import ./state { State }
import ./words { has_words }

pub data ListingPage {
  id: Text,
  item: Item,
  left: Int,
  photo_ids: List<Text>,
  field: Text,
  division: Text,
  listed_by: Text,
  schedule: Schedule,
  reach: Circle,
  closed_at: Moment?,
  circle: Circle,  // The viewer's own.
  part: Part,
  subject: Subject,
  entries: List<Entry>,
  own_waiting: Entry?,  // The viewer may have sent this from an earlier post.
  tally: Tally,
  withdrawal: SignedVerdict?,
}

export query one(user: User, db: State, now: Now, id: Text) -> ListingPage {
  spec post = db.post_of(user.id)
  claim succeeds == (db.listing(id) is some(saved) and access.may_see(saved, post, now))
  claim if succeeds and db.listing(id) is some(saved) {
    result.item == saved.item
      and result.left == saved.unreleased()
      and result.schedule == saved.schedule
      and result.reach == access.widest_circle(saved, now)
  }

  claim if succeeds and db.listing(id) is some(saved) {
    shown = access.visible_numbers(saved, user.id, post, now)
    result.entries.size == shown.size and every at, entry in result.entries {
      entry.number == at
        and entries.is_true_of(db, saved, shown[at], entry)
        and entry.place == access.visible_place(saved, post, shown[at])
    }
  }

  claim if succeeds and result.own_waiting is some(own) {
    own.fate is :waiting and result.entries.has(own)
  }

  viewer = access.viewer(db, user, now)
  stored = db.listings.get(id) else fail access.no_such_listing()
  posting = access.posting(viewer, stored) else fail access.no_such_listing()
  field = db.oil_field(posting.field_id)
  visible = access.visible_standings(viewer, stored)
  own = visible.filter(it => it.response.author_id == viewer.id)
  ListingPage {
    id,
    item: posting.item,
    left: posting.left,
    photo_ids: db.photo_ids(id),
    field: field.name,
    division: field.division,
    listed_by: db.name_of(posting.listed_by),
    schedule: posting.schedule,
    reach: posting.reach,
    closed_at: posting.closed_at,
    circle: posting.circle,
    part: access.part(viewer, posting.field_id),
    subject: Subject {
      id,
      item: posting.item,
      post: viewer.post,
      sent: own.size,
      accepted: own.count(it => it.fate is :accepted),
    },
    entries: visible.map(it => Entry(db, posting.item, it)),
    own_waiting: own.first_where(it => it.fate is :waiting).map(it => Entry(db, posting.item, it)),
    tally: Tally { id, responses: visible.size },
    withdrawal: access.withdrawal(viewer, stored).map(it => SignedVerdict(db, Verdict(it))),
  }
}

export mutation update(edit db: State, edit tx: Tx, id: Text, change: Edit<Item>) -> Item {
  claim if succeeds and old db.listing(id) is some(was) {
    result == change.over(was.item) and db.listing(id)?.item == result
  }

  var listing = access.listing_to_keep(db, tx, id)
  item = change.over(listing.item)
  if listing.responses.any(it => it.status is :accepted(_)) {
    fail calls.invalid(
      "Some of this lot has been released as it's described, so it can't be edited."
    )
  }

  if listing.responses.any(it => it.status is :waiting) {
    fail calls.invalid(
      "Someone is waiting for this item as it's described, so it can't be edited now."
    )
  }

  check_title(item)
  listing.redescribe(item)
  db.save_listing(id, listing)
  item
}

pub data Offer { item: Item, field_days: Days = 14, company_days: Days = 30 }

// Returns the new listing's id. `field_id` is the field that the form showed.
export mutation add(_user: User, field_id: FieldId, offer: Offer) -> After<NewListing, Text> {
  After(NewListing { id: new_reference(), field_id, offer })
}

data NewListing { id: Text, field_id: FieldId, offer: Offer }

NewListing is backend.Change {
  fn save(self, _user: User, edit db: State, edit tx: Tx) -> Text {
    claim succeeds
      == (old db.post_of(tx.user_id) == :storekeeper(@field_id)
        and old db.listing(@id) is none
        and has_words(@offer.item.title))
    claim if succeeds {
      db.listing(result) is some(it)
        and it.field_id == @field_id
        and it.item == @offer.item
        and it.schedule.field_days == @offer.field_days
        and it.schedule.company_days == @offer.company_days
    }

    field_id = access.own_field(db, tx)
    if field_id != @field_id {
      fail calls.invalid("That wasn't listed, because you've been moved to another field.")
    }

    if db.listings.has(@id) { fail calls.invalid("That wasn't saved. Please try again.") }

    Offer { item, field_days, company_days } = @offer
    check_title(item)
    schedule = Schedule { listed_at: tx.now, field_days, company_days }
    db.save_listing(@id, Listing { field_id, listed_by: tx.user_id, schedule, item })
    @id
  }
}

fn check_title(item: Item) { words.check_given(item.title, "Say what it is.") }

// These are hard to misread on a tag, and have no vowels to spell words with.
const reference_letters = "23456789BCDFGHJKMNPQRSTVWXZ"

// An id such as K7QM-2X9D. It's random, since gaps in a count would tell dealers how many listings
// they haven't been shown.
fn new_reference() -> Text {
  var reference = ""
  for place in 0..8 {
    if place == 4 { reference.push('-') }
    reference.push_char(Char(reference_letters[Random.below(reference_letters.size)]))
  }

  reference
}
