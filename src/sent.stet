// A person's own requests or bids, across every listing.
import fields
import server/backend { Now, User }
import ../share/fates { Fate }
import ../share/items { Quantity, Unit }
import ../share/money { Amount }
import ../share/portions { Portion }
import ./access { Posting }
import ./records { Response }
import ./standings { Standing }
import ./state { State }

// `quantity` and `amount` are what they got if it's been accepted, and otherwise what they asked.
pub data SentRow {
  id: Text,      // The listing's.
  number: Size,  // Among the responses to it that they can see.
  title: Text,
  field: Text,
  made_at: Moment,
  quantity: Quantity,
  unit: Unit,  // As it was sent.
  is_from_before_edit: Bool,
  amount: Amount,
  fate: Fate,
  place: Int?,
  is_too_many: Bool,  // It's waiting for more than is left, and won't take fewer.
  reply: Text,        // The storekeeper's reason, or how to collect the item.
}

pub SentRow is fields.Fields

// Has their latest response to each listing, and every one that's been accepted. Those that are
// waiting come first, and then the newest.
export query list(user: User, db: State, now: Now) -> List<SentRow> {
  claim succeeds and every row in result { is_their_own(db, user.id, now, row) }

  viewer = access.viewer(db, user, now)
  var rows = List<SentRow>()
  for row in db.listings.all_with_key(it => it.answered_by, viewer.id) {
    invariant every found in rows { is_their_own(db, user.id, now, found) }

    stored = row.value()
    posting = access.posting(viewer, stored) else continue
    own = access.visible_standings(viewer, stored).filter(it => it.response.author_id == viewer.id)
    for at, standing in own {
      invariant every found in rows { is_their_own(db, user.id, now, found) }

      if at == own.size - 1 or standing.fate is :accepted {
        added = SentRow(db, row.key(), posting, standing)
        prove is_their_own(db, user.id, now, added)
        rows.push(added)
      }
    }
  }

  rows.sorted_by(it => (it.fate is not :waiting, -it.made_at.ms()))
}

fn SentRow.new(db: State, id: Str, posting: Posting, standing: Standing) -> SentRow {
  Standing { number, response, fate, place, verdict } = standing
  answered = response.answered(posting.item)
  SentRow {
    id,
    number,
    title: posting.item.title,
    field: db.oil_field(posting.field_id).name,
    made_at: response.made_at,
    quantity: response.portion()?.quantity else response.want.quantity,
    unit: answered.unit,
    is_from_before_edit: answered != posting.item,
    amount: response.portion()?.amount else response.amount,
    fate,
    place,
    is_too_many: fate is :waiting and not response.want.fits(posting.left),
    reply: verdict?.words else "",
  }
}

// Whether the row is true of one of the person's own responses, to a listing that they may see.
spec fn is_their_own(db: State, user_id: Str, now: Moment, row: SentRow) -> Bool {
  listing = db.listing(row.id) else return false
  access.may_see(listing, db.post_of(user_id), now) and any number in 0..listing.responses.size {
    answered = listing.responses[number].answered(listing.item)
    listing.responses[number].author_id == user_id
      and row.unit == answered.unit
      and row.is_from_before_edit == (answered != listing.item)
      and Portion { quantity: row.quantity, amount: row.amount } == stake(listing.responses[number])
      and standings.has_fate(listing, number, row.fate)
      and row.place == access.visible_place(listing, db.post_of(user_id), number)
  }
}

spec fn stake(response: Response) -> Portion {
  if response.status is :accepted(release) { return release.portion }
  Portion { quantity: response.want.quantity, amount: response.amount }
}
