// The money that releases have saved or recovered, for a storekeeper's field or the whole company.
import csv
import error
import time
import server/backend { Now, Request, User }
import server/http
import server/private_rows { Private }
import server/sheets
import ../share/items { Category, Item, Quantity, Unit }
import ../share/payoffs { Payoff }
import ../share/posts { Post }
import ./access { Viewer }
import ./overseen
import ./records { Listing, Response }
import ./standings
import ./state { State, database, unsealed }

// What head office isn't told about an item that hasn't left its field.
pub data Particulars {
  id: Text,
  title: Text,
  category: Category,
  quantity: Quantity,
  unit: Unit,
  taker: Text,
  workplace: Text,
}

// A release, as the savings show it.
pub data LedgerRelease { field: Text, payoff: Payoff, particulars: Particulars? }

export query ledger(user: User, db: State, now: Now) -> List<LedgerRelease> {
  claim succeeds == (db.post_of(user.id) is :storekeeper(_) | :head_office)
  claim if succeeds { is_true_ledger(db, db.post_of(user.id), now, result) }

  ledger_for(db, access.viewer(db, user, now))
}

// The newest comes first.
fn ledger_for(db: State, viewer: Viewer) -> List<LedgerRelease> {
  claim succeeds == (viewer.post is :storekeeper(_) | :head_office)
  claim if succeeds { is_true_ledger(db, viewer.post, viewer.now, result) }

  rows = overseen.listings(db, viewer, true) + overseen.listings(db, viewer, false)
  var releases = List<LedgerRelease>()
  for done, (id, stored) in rows {
    invariant identical(releases.map(it => some(it.payoff)), payoffs_in(rows[..done]))
    invariant every release in releases { is_named_truly(db, viewer.post, viewer.now, release) }

    prove identical(db.listings.row(id), some(stored))
      and access.may_oversee(unsealed(stored), viewer.post)
    releases.append(releases_of(db, viewer, id, stored))
  }

  prove identical(releases.map(it => some(it.payoff)), payoffs_in(rows))
  proof same_payoffs(
    rows,
    overseen.yard_of(db, viewer.post, true) + overseen.yard_of(db, viewer.post, false),
  )
  releases.sorted_by(it => -it.payoff.at.ms())
}

// One listing's releases.
fn releases_of(
  db: State,
  viewer: Viewer,
  id: Str,
  stored: Private<Listing>,
) -> List<LedgerRelease> {
  spec saved = unsealed(stored)
  proved require access.may_oversee(saved, viewer.post)
  claim identical(result.map(it => some(it.payoff)), payoffs_of(saved.responses))
  claim every release in result {
    (release.particulars is not none) == access.may_see(saved, viewer.post, viewer.now)
      and if release.particulars is some(it) {
        it.id == id and describes(db, saved, release.payoff, it)
      }
  }

  worths = access.payoffs(viewer, stored)
  if worths.all(it => it is none) { return [] }

  field = db.oil_field(stored.owner).name
  (posting, visible) = (access.posting(viewer, stored), access.visible_standings(viewer, stored))
  var releases = List<LedgerRelease>()
  for number, worth in worths {
    payoff = worth else continue
    particulars = posting.map(it => Particulars(db, id, it.item, visible[number].response))
    releases.push(LedgerRelease { field, payoff, particulars })
  }

  releases
}

fn Particulars.new(db: State, id: Str, item: Item, taker: Response) -> Particulars {
  Particulars {
    id,
    title: item.title,
    category: item.category,
    quantity: taker.portion()?.quantity else panic("it has been accepted"),
    unit: item.unit,
    taker: db.name_of(taker.author_id),
    workplace: db.workplace(taker.post),
  }
}

pub fn download(user: User, request: Request, now: Now) -> http.Response {
  database.read(request, db => {
    releases = ledger_for(db, access.viewer(db, user, now)) catch _ { fail error.forbidden() }
    var sheet = csv.Writer.for_people(',', [:general, :words, :words, :words, :words, :words])
    sheet.write_row([
      "Released (UTC)",
      "Field",
      "Reference",
      "Item",
      "Taker",
      "Taker's field or firm",
      "Saved (USD)",
      "Recovered (USD)",
      "Quantity",
      "Unit",
      "Kind",
    ])
    for release in releases { sheet.write_row(cells(release)) }
    sheets.download("savings.csv", sheet)
  })
}

fn cells(release: LedgerRelease) -> List<Text> {
  about = release.particulars
  totals = payoffs.add_up([release.payoff])
  [
    "{time.date(release.payoff.at)}",
    release.field,
    about?.id else "",
    about?.title else "",
    about?.taker else "",
    about?.workplace else "",
    "{totals.saved}",
    "{totals.recovered}",
    about.map(it => "{it.quantity}") else "",
    about?.unit.several else "",
    about?.category.title else "",
  ]
}

// ## What a ledger has to say
// Only claims use these.

// Each release that the post oversees is there once, and nothing else is.
spec fn is_true_ledger(db: State, post: Post, now: Moment, releases: [LedgerRelease]) -> Bool {
  is_permutation(releases.map(it => some(it.payoff)), payoffs_for(db, post))
    and every release in releases { is_named_truly(db, post, now, release) }
}

spec fn payoffs_for(db: State, post: Post) -> [Payoff?] {
  payoffs_in(overseen.yard_of(db, post, true) + overseen.yard_of(db, post, false))
}

spec fn payoffs_in(rows: [(Text, Private<Listing>)]) -> [Payoff?] {
  rows.flat_map(row => payoffs_of(unsealed(row.1).responses))
}

spec fn payoffs_of(responses: [Response]) -> [Payoff?] {
  responses.map(access.worth_of).filter(it => it is not none)
}

// A release's item is only named if it has reached the post, and is the one that was released.
spec fn is_named_truly(db: State, post: Post, now: Moment, release: LedgerRelease) -> Bool {
  about = release.particulars else return true
  db.listings.row(about.id) is some(stored)
    and access.may_see(unsealed(stored), post, now)
    and describes(db, unsealed(stored), release.payoff, about)
}

spec fn describes(db: State, listing: Listing, payoff: Payoff, about: Particulars) -> Bool {
  about.title == listing.item.title
    and about.category == listing.item.category
    and about.unit == listing.item.unit
    and any taker in listing.responses {
      access.worth_of(taker) == payoff
        and standings.portion_of(taker)?.quantity == about.quantity
        and about.taker == db.name_of(taker.author_id)
        and about.workplace == db.workplace(taker.post)
    }
}

// The order of the listings only changes the order of their releases.
proof fn same_payoffs(one: [(Text, Private<Listing>)], other: [(Text, Private<Listing>)]) {
  require is_permutation(one, other)
  claim is_permutation(payoffs_in(one), payoffs_in(other))

  prove every payoff in payoffs_in(one) + payoffs_in(other) {
    payoffs_in(one).count_of(payoff) == payoffs_in(other).count_of(payoff)
  } by {
    counts_by_listing(one, payoff)
    counts_by_listing(other, payoff)
    permutation_sum(one, other, row => payoffs_of(unsealed(row.1).responses).count_of(payoff))
  }
}

proof fn counts_by_listing(rows: [(Text, Private<Listing>)], payoff: Payoff?) {
  claim payoffs_in(rows).count_of(payoff)
    == rows.sum(row => payoffs_of(unsealed(row.1).responses).count_of(payoff))

  if rows.last() is some(last) {
    earlier = rows[..rows.size - 1]
    counts_by_listing(earlier, payoff)
    count_of_concat(payoffs_in(earlier), payoffs_of(unsealed(last.1).responses), payoff)
  }
}
