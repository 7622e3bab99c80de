// The listings that a storekeeper or head office oversees, and which of them need a decision.
import fields
import server/backend { Now, User }
import server/private_rows { Private }
import ../share/circles { Circle }
import ../share/money { Amount }
import ./access { Viewer }
import ./records { Listing }
import ./state { State }

// Whoever is first in line, or else whoever got the item.
pub data Taker { name: Text, workplace: Text, amount: Amount }

pub data YardRow {
  key id: Text,
  title: Text,
  lot: Text,
  field: Text,
  reach: Circle,
  waiting: Int,
  taker: Taker?,
  date: Moment,  // When it closed, or else when it was listed.
}

pub YardRow is fields.Fields

pub data Yard { is_closed: Bool, rows: List<YardRow> }

// Those with someone waiting come first, and then the newest.
export query list(user: User, db: State, now: Now, is_closed: Bool) -> Yard {
  viewer = access.viewer(db, user, now)
  overseen = access.overseen(db, viewer, is_closed)
  rows = overseen.filter_map(((id, stored)) => row_for(db, viewer, id, stored))
  Yard { is_closed, rows: rows.sorted_by(it => (it.waiting == 0, -it.date.ms())) }
}

// How many of a storekeeper's listings have someone waiting.
export query to_decide(user: User, db: State, now: Now) -> Int {
  viewer = access.viewer(db, user, now)
  if viewer.post is not :storekeeper(_) { return 0 }
  access.overseen(db, viewer, false).count(((_, stored)) => {
    access.visible_standings(viewer, stored).any(it => it.fate is :waiting)
  })
}

fn row_for(db: State, viewer: Viewer, id: Str, stored: Private<Listing>) -> YardRow? {
  posting = try access.posting(viewer, stored)
  standings = access.visible_standings(viewer, stored)
  leader = standings.first_where(it => it.place == 1 or it.fate is :accepted)
  YardRow {
    id,
    title: posting.item.title,
    lot: posting.item.lot(),
    field: db.oil_field(posting.field_id).name,
    reach: posting.reach,
    waiting: standings.count(it => it.fate is :waiting),
    taker: leader.map(it => Taker {
      name: db.name_of(it.response.author_id),
      workplace: db.workplace(it.response.post),
      amount: it.response.amount,
    }),
    date: posting.closed_at else posting.schedule.listed_at,
  }
}
