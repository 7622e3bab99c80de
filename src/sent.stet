// A person's own requests or bids, across every listing.
import fields
import server/backend { Now, User }
import ../share/fates { Fate }
import ../share/money { Amount }
import ./access
import ./state { State }

pub data SentRow {
  key id: Text,  // The listing's.
  title: Text,
  field: Text,
  made_at: Moment,
  amount: Amount,
  fate: Fate,
  place: Int?,
  reply: Text,  // The storekeeper's reason, or how to collect the item.
}

pub SentRow is fields.Fields

// Has their latest response to each listing. Those that are waiting come first, and then the
// newest.
export query list(user: User, db: State, now: Now) -> List<SentRow> {
  viewer = access.viewer(db, user, now)
  var rows = List<SentRow>()
  for row in db.listings.all_with_key(it => it.answered_by, viewer.id) {
    stored = row.value()
    posting = access.posting(viewer, stored) else continue
    standings = access.visible_standings(viewer, stored)
    latest = standings.last_where(it => it.response.author_id == viewer.id)
      else panic("the index says that they've answered")
    rows.push(SentRow {
      id: row.key(),
      title: posting.item.title,
      field: db.oil_field(posting.field_id).name,
      made_at: latest.response.made_at,
      amount: latest.response.amount,
      fate: latest.fate,
      place: latest.place,
      reply: latest.verdict?.words else "",
    })
  }

  rows.sorted_by(it => (it.fate is not :waiting, -it.made_at.ms()))
}
