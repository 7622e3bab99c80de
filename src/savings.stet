// The money that releases have saved or recovered, for a storekeeper's field or the whole company.
import csv
import error
import time
import server/backend { Now, Request, User }
import server/http
import server/private_rows { Private }
import server/sheets
import ../share/payoffs { Payoff }
import ../share/posts { Post }
import ./access { Viewer }
import ./records { Listing }
import ./state { State, database, unsealed }

// What head office isn't told about an item that never left its field.
pub data Particulars { id: Text, title: Text, taker: Text, workplace: Text }

pub data Line { field: Text, payoff: Payoff, particulars: Particulars? }

export query ledger(user: User, db: State, now: Now) -> List<Line> {
  claim succeeds == (db.post_of(user.id) is :storekeeper(_) | :head_office)
  claim if succeeds { is_true_ledger(db, db.post_of(user.id), now, result) }

  lines_for(db, access.viewer(db, user, now))
}

// The newest comes first.
fn lines_for(db: State, viewer: Viewer) -> List<Line> {
  claim succeeds == (viewer.post is :storekeeper(_) | :head_office)
  claim if succeeds { is_true_ledger(db, viewer.post, viewer.now, result) }

  rows = access.overseen(db, viewer, true)
  var lines = List<Line>()
  for done, (id, stored) in rows {
    invariant identical(lines.map(it => some(it.payoff)), payoffs_in(rows[..done]))
    invariant every line in lines { is_named_truly(db, viewer.post, viewer.now, line) }

    prove identical(db.listings.row(id), some(stored))
      and access.may_oversee(unsealed(stored), viewer.post)
    payoff = access.payoff(viewer, stored) else continue
    field = db.oil_field(stored.owner).name
    lines.push(Line { field, payoff, particulars: particulars(db, viewer, id, stored) })
  }

  prove identical(lines.map(it => some(it.payoff)), payoffs_in(rows))
  prove is_permutation(payoffs_in(rows), payoffs_in(access.yard_of(db, viewer.post, true)))
  lines.sorted_by(it => -it.payoff.at.ms())
}

fn particulars(db: State, viewer: Viewer, id: Str, stored: Private<Listing>) -> Particulars? {
  spec saved = unsealed(stored)
  claim if result is some(it) {
    access.may_see(saved, viewer.post, viewer.now) and describes(db, saved, it) and it.id == id
  }

  claim if access.may_see(saved, viewer.post, viewer.now)
      and access.may_oversee(saved, viewer.post)
      and saved.stage is :released(release)
      and saved.responses.get(release.number)?.status == :waiting {
    result is not none
  }

  posting = try access.posting(viewer, stored)
  standings = access.visible_standings(viewer, stored)
  taker = (try standings.first_where(it => it.fate is :accepted)).response
  Particulars {
    id,
    title: posting.item.title,
    taker: db.name_of(taker.author_id),
    workplace: db.workplace(taker.post),
  }
}

pub fn download(user: User, request: Request, now: Now) -> http.Response {
  database.read(request, db => {
    lines = lines_for(db, access.viewer(db, user, now)) catch _ { fail error.forbidden() }
    var sheet = csv.Writer.for_people(',', [:general, :words, :words, :words, :words, :words])
    sheet.write_row([
      "Released (UTC)",
      "Field",
      "Reference",
      "Item",
      "Taker",
      "Taker's field or firm",
      "Saved (USD)",
      "Recovered (USD)",
    ])
    for line in lines { sheet.write_row(cells(line)) }
    sheets.download("savings.csv", sheet)
  })
}

fn cells(line: Line) -> List<Text> {
  about = line.particulars else Particulars { id: "", title: "", taker: "", workplace: "" }
  totals = payoffs.add_up([line.payoff])
  [
    "{time.date(line.payoff.at)}",
    line.field,
    about.id,
    about.title,
    about.taker,
    about.workplace,
    "{totals.saved}",
    "{totals.recovered}",
  ]
}

// ## What a ledger has to say
// Only claims use these.

// Each release that the post oversees is there once, and nothing else is.
spec fn is_true_ledger(db: State, post: Post, now: Moment, lines: [Line]) -> Bool {
  is_permutation(lines.map(it => some(it.payoff)), payoffs_in(access.yard_of(db, post, true)))
    and every line in lines { is_named_truly(db, post, now, line) }
}

spec fn payoffs_in(rows: [(Text, Private<Listing>)]) -> [Payoff?] {
  rows.map(row => access.worth_of(unsealed(row.1))).filter(it => it is not none)
}

// A line names only an item that has reached the post, and only the one that it's about.
spec fn is_named_truly(db: State, post: Post, now: Moment, line: Line) -> Bool {
  about = line.particulars else return true
  db.listings.row(about.id) is some(stored)
    and access.may_see(unsealed(stored), post, now)
    and access.worth_of(unsealed(stored)) == line.payoff
    and describes(db, unsealed(stored), about)
}

spec fn describes(db: State, listing: Listing, about: Particulars) -> Bool {
  :released(release) = listing.stage else return false
  listing.responses.get(release.number) is some(chosen)
    and about.title == listing.item.title
    and about.taker == db.name_of(chosen.author_id)
    and about.workplace == db.workplace(chosen.post)
}
