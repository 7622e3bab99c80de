// A person's own requests or bids, across every listing.
import fields
import server/backend { Now, User }
import ../share/fates { Fate }
import ../share/money { Amount }
import ./access
import ./standings
import ./state { State }

pub data SentRow {
  key id: Text,  // The listing's.
  title: Text,
  field: Text,
  made_at: Moment,
  amount: Amount,
  fate: Fate,
  place: Int?,
  reply: Text,  // The storekeeper's reason, or how to collect the item.
}

pub SentRow is fields.Fields

// Has their latest response to each listing. Those that are waiting come first, and then the
// newest.
export query list(user: User, db: State, now: Now) -> List<SentRow> {
  claim succeeds and every row in result { is_their_own(db, user.id, now, row) }

  viewer = access.viewer(db, user, now)
  var rows = List<SentRow>()
  for row in db.listings.all_with_key(it => it.answered_by, viewer.id) {
    invariant every found in rows { is_their_own(db, user.id, now, found) }

    stored = row.value()
    posting = access.posting(viewer, stored) else continue
    visible = access.visible_standings(viewer, stored)
    latest = visible.last_where(it => it.response.author_id == viewer.id)
      else panic("the index says that they've answered")
    rows.push(SentRow {
      id: row.key(),
      title: posting.item.title,
      field: db.oil_field(posting.field_id).name,
      made_at: latest.response.made_at,
      amount: latest.response.amount,
      fate: latest.fate,
      place: latest.place,
      reply: latest.verdict?.words else "",
    })
  }

  rows.sorted_by(it => (it.fate is not :waiting, -it.made_at.ms()))
}

// Whether the row is true of one of the person's own responses, to a listing that they may see.
spec fn is_their_own(db: State, user_id: Str, now: Moment, row: SentRow) -> Bool {
  listing = db.listing(row.id) else return false
  access.may_see(listing, db.post_of(user_id), now) and any number in 0..listing.responses.size {
    listing.responses[number].author_id == user_id
      and row.amount == listing.responses[number].amount
      and standings.has_fate(listing, number, row.fate)
      and row.place == access.visible_place(listing, db.post_of(user_id), number)
  }
}
