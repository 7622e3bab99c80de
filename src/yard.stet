// The listings that a storekeeper or head office oversees, and which of them need a decision.
import fields
import server/backend { Now, User }
import server/private_rows { Private }
import ../share/circles { Circle }
import ../share/money { Money }
import ./access { Viewer }
import ./records { Listing, Response }
import ./standings
import ./state { State, unsealed }

pub data Taker { name: Text, workplace: Text }

// While a listing is open, `taker` is whoever is first in line, and `value` is their amount. Once
// it has closed, `taker` is its only one, and `value` is the total of its releases.
pub data YardRow {
  key id: Text,
  title: Text,
  lot: Text,
  field: Text,
  reach: Circle,
  waiting: Int,
  releases: Int,
  taker: Taker?,
  value: Money?,
  date: Moment,  // When it closed, or else when it was listed.
}

pub YardRow is fields.Fields

pub data Yard { is_closed: Bool, rows: List<YardRow> }

// Those with someone waiting come first, and then the newest.
export query list(user: User, db: State, now: Now, is_closed: Bool) -> Yard {
  claim if succeeds {
    every row in result.rows {
      db.listing(row.id) is some(saved)
        and access.may_see(saved, db.post_of(user.id), now)
        and access.may_oversee(saved, db.post_of(user.id))
    }
  }

  viewer = access.viewer(db, user, now)
  overseen = access.overseen(db, viewer, is_closed)
  rows = overseen.filter_map(((id, stored)) => row_for(db, viewer, id, stored))
  Yard { is_closed, rows: rows.sorted_by(it => (it.waiting == 0, -it.date.ms())) }
}

// How many of a storekeeper's listings have someone waiting.
export query to_decide(user: User, db: State, now: Now) -> Int {
  viewer = access.viewer(db, user, now)
  if viewer.post is not :storekeeper(_) { return 0 }
  access.overseen(db, viewer, false).count(((_, stored)) => {
    access.visible_standings(viewer, stored).any(it => it.fate is :waiting)
  })
}

fn row_for(db: State, viewer: Viewer, id: Str, stored: Private<Listing>) -> YardRow? {
  spec saved = unsealed(stored)
  claim (result is not none) == access.may_see(saved, viewer.post, viewer.now)
  claim if result is some(row) {
    row.id == id and row.reach == access.widest_circle(saved, viewer.now)
  }

  claim if result is some(row) and access.may_oversee(saved, viewer.post) {
    if saved.stage is :open { names_the_first(db, saved, row) } else { sums_up(db, saved, row) }
  }

  posting = try access.posting(viewer, stored)
  visible = access.visible_standings(viewer, stored)
  releases = visible.count(it => it.fate is :accepted)
  is_open = posting.closed_at is none
  leader = visible.first_where(it => if is_open {
    it.place == 1
  } else {
    releases == 1 and it.fate is :accepted
  })

  total = Money.units(visible.sum(it => it.response.portion()?.amount.units else 0))
  YardRow {
    id,
    title: posting.item.title,
    lot: posting.item.stock(posting.left),
    field: db.oil_field(posting.field_id).name,
    reach: posting.reach,
    waiting: visible.count(it => it.fate is :waiting),
    releases,
    taker: leader.map(it => Taker {
      name: db.name_of(it.response.author_id),
      workplace: db.workplace(it.response.post),
    }),
    value: if is_open { leader?.response.amount } else if releases > 0 { total } else { none },
    date: posting.closed_at else posting.schedule.listed_at,
  }
}

// Only claims use these.
spec fn names_the_first(db: State, listing: Listing, row: YardRow) -> Bool {
  if row.taker is some(taker) {
    any number in 0..listing.responses.size {
      standings.place_of(listing, number) == 1
        and row.value?.units == listing.responses[number].amount.units
        and taker.name == db.name_of(listing.responses[number].author_id)
    }
  } else {
    every number in 0..listing.responses.size { standings.place_of(listing, number) != 1 }
  }
}

spec fn sums_up(db: State, listing: Listing, row: YardRow) -> Bool {
  row.releases == listing.responses.count(it => it.status is :accepted(_))
    and (row.value is not none) == (row.releases > 0)
    and (row.taker is not none) == (row.releases == 1)
    and (if row.value is some(total) { total.units == listing.responses.sum(cents_of) })
    and if row.taker is some(taker) {
      any it in listing.responses {
        it.status is :accepted(_) and taker.name == db.name_of(it.author_id)
      }
    }
}

spec fn cents_of(response: Response) -> Int {
  if response.status is :accepted(release) { release.portion.amount.units } else { 0 }
}
