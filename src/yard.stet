// The listings that a storekeeper or head office oversees, and which of them need a decision.
import fields
import server/backend { Now, User }
import server/private_rows { Private }
import ../share/circles { Circle }
import ../share/money { Amount, Money }
import ./access { Viewer }
import ./overseen
import ./records { Listing, Response }
import ./standings
import ./state { State, unsealed }

// A response's author, and the field or firm that they sent it from.
pub data Author { name: Text, workplace: Text }

pub data FirstInLine { author: Author, amount: Amount }

pub data YardRow {
  key id: Text,
  title: Text,
  lot: Text,
  field: Text,
  reach: Circle,
  listed_at: Moment,
  closed_at: Moment?,
  waiting: Int,
  first_in_line: FirstInLine?,
  releases: Int,
  only_taker: Author?,  // This is none unless there has been just one release.
  total: Money?,        // What its releases were worth, if there have been any.
}

pub YardRow is fields.Fields

pub data Yard { is_closed: Bool, rows: List<YardRow> }

// Those with someone waiting come first, and then the newest.
export query list(user: User, db: State, now: Now, is_closed: Bool) -> Yard {
  claim if succeeds {
    every row in result.rows {
      db.listing(row.id) is some(saved)
        and access.may_see(saved, db.post_of(user.id), now)
        and access.may_oversee(saved, db.post_of(user.id))
    }
  }

  viewer = access.viewer(db, user, now)
  listings = overseen.listings(db, viewer, is_closed)
  rows = listings.filter_map(((id, stored)) => row_for(db, viewer, id, stored))
  Yard {
    is_closed,
    rows: rows.sorted_by(it => (it.waiting == 0, -(it.closed_at else it.listed_at).ms())),
  }
}

// How many of a storekeeper's listings have someone waiting.
export query to_decide(user: User, db: State, now: Now) -> Int {
  viewer = access.viewer(db, user, now)
  if viewer.post is not :storekeeper(_) { return 0 }
  overseen.listings(db, viewer, false).count(((_, stored)) => {
    access.visible_standings(viewer, stored).any(it => it.fate is :waiting)
  })
}

fn row_for(db: State, viewer: Viewer, id: Str, stored: Private<Listing>) -> YardRow? {
  spec saved = unsealed(stored)
  claim (result is not none) == access.may_see(saved, viewer.post, viewer.now)
  claim if result is some(row) {
    row.id == id and row.reach == access.widest_circle(saved, viewer.now)
  }

  claim if result is some(row) and access.may_oversee(saved, viewer.post) {
    names_the_first(db, saved, row) and sums_up(db, saved, row)
  }

  posting = try access.posting(viewer, stored)
  visible = access.visible_standings(viewer, stored)
  releases = visible.count(it => it.fate is :accepted)
  first = visible.first_where(it => it.place == 1)
  only_accepted = visible.first_where(it => releases == 1 and it.fate is :accepted)
  total = Money.units(visible.sum(it => it.response.portion()?.amount.units else 0))

  // Without this step, `sums_up` takes the prover's longer search.
  prove if access.may_oversee(saved, viewer.post) { total.units == saved.responses.sum(cents_of) }
  YardRow {
    id,
    title: posting.item.title,
    lot: posting.item.stock(posting.left),
    field: db.oil_field(posting.field_id).name,
    reach: posting.reach,
    listed_at: posting.schedule.listed_at,
    closed_at: posting.closed_at,
    waiting: visible.count(it => it.fate is :waiting),
    first_in_line: first.map(it => FirstInLine {
      author: Author(db, it.response),
      amount: it.response.amount,
    }),
    releases,
    only_taker: only_accepted.map(it => Author(db, it.response)),
    total: if releases > 0 { total } else { none },
  }
}

fn Author.new(db: State, response: Response) -> Author {
  Author { name: db.name_of(response.author_id), workplace: db.workplace(response.post) }
}

// Only claims use these.
spec fn names_the_first(db: State, listing: Listing, row: YardRow) -> Bool {
  if row.first_in_line is some(first) {
    any number in 0..listing.responses.size {
      standings.place_of(listing, number) == 1
        and first.amount == listing.responses[number].amount
        and first.author.name == db.name_of(listing.responses[number].author_id)
    }
  } else {
    every number in 0..listing.responses.size { standings.place_of(listing, number) != 1 }
  }
}

spec fn sums_up(db: State, listing: Listing, row: YardRow) -> Bool {
  row.releases == listing.responses.count(it => it.status is :accepted(_))
    and (row.total is not none) == (row.releases > 0)
    and (row.only_taker is not none) == (row.releases == 1)
    and (if row.total is some(total) { total.units == listing.responses.sum(cents_of) })
    and if row.only_taker is some(taker) {
      any it in listing.responses {
        it.status is :accepted(_) and taker.name == db.name_of(it.author_id)
      }
    }
}

spec fn cents_of(response: Response) -> Int {
  if response.status is :accepted(release) { release.portion.amount.units } else { 0 }
}
