// The listings that a storekeeper or head office oversees, and which of them need a decision.
import fields
import server/backend { Now, User }
import server/private_rows { Private }
import ../share/circles { Circle }
import ../share/money { Amount }
import ./access { Viewer }
import ./records { Listing }
import ./standings
import ./state { State, unsealed }

// Whoever is first in line, or else whoever got the item.
pub data Taker { name: Text, workplace: Text, amount: Amount }

pub data YardRow {
  key id: Text,
  title: Text,
  lot: Text,
  field: Text,
  reach: Circle,
  waiting: Int,
  taker: Taker?,
  date: Moment,  // When it closed, or else when it was listed.
}

pub YardRow is fields.Fields

pub data Yard { is_closed: Bool, rows: List<YardRow> }

// Those with someone waiting come first, and then the newest.
export query list(user: User, db: State, now: Now, is_closed: Bool) -> Yard {
  claim if succeeds {
    every row in result.rows {
      db.listing(row.id) is some(saved)
        and access.may_see(saved, db.post_of(user.id), now)
        and access.may_oversee(saved, db.post_of(user.id))
    }
  }

  viewer = access.viewer(db, user, now)
  overseen = access.overseen(db, viewer, is_closed)
  rows = overseen.filter_map(((id, stored)) => row_for(db, viewer, id, stored))
  Yard { is_closed, rows: rows.sorted_by(it => (it.waiting == 0, -it.date.ms())) }
}

// How many of a storekeeper's listings have someone waiting.
export query to_decide(user: User, db: State, now: Now) -> Int {
  viewer = access.viewer(db, user, now)
  if viewer.post is not :storekeeper(_) { return 0 }
  access.overseen(db, viewer, false).count(((_, stored)) => {
    access.visible_standings(viewer, stored).any(it => it.fate is :waiting)
  })
}

fn row_for(db: State, viewer: Viewer, id: Str, stored: Private<Listing>) -> YardRow? {
  spec saved = unsealed(stored)
  claim (result is not none) == access.may_see(saved, viewer.post, viewer.now)
  claim if result is some(row) {
    row.id == id and row.reach == access.widest_circle(saved, viewer.now)
  }

  claim if result is some(row) and access.may_oversee(saved, viewer.post) {
    if row.taker is some(taker) {
      any number in 0..saved.responses.size {
        leads(saved, number)
          and taker.amount == saved.responses[number].amount
          and taker.name == db.name_of(saved.responses[number].author_id)
      }
    } else {
      every number in 0..saved.responses.size { not leads(saved, number) }
    }
  }

  posting = try access.posting(viewer, stored)
  visible = access.visible_standings(viewer, stored)
  leader = visible.first_where(it => it.place == 1 or it.fate is :accepted)
  YardRow {
    id,
    title: posting.item.title,
    lot: posting.item.lot(),
    field: db.oil_field(posting.field_id).name,
    reach: posting.reach,
    waiting: visible.count(it => it.fate is :waiting),
    taker: leader.map(it => Taker {
      name: db.name_of(it.response.author_id),
      workplace: db.workplace(it.response.post),
      amount: it.response.amount,
    }),
    date: posting.closed_at else posting.schedule.listed_at,
  }
}

spec fn leads(listing: Listing, number: Size) -> Bool {
  standings.place_of(listing, number) == 1 or standings.has_fate(listing, number, :accepted)
}
