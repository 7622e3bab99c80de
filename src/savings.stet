// The money that releases have saved or recovered, for a storekeeper's field or the whole company.
import csv
import error
import time
import server/backend { Now, Request, User }
import server/http
import server/private_rows { Private }
import server/sheets
import ../share/payoffs { Payoff }
import ./access { Viewer }
import ./records { Listing }
import ./state { State, database }

// What head office isn't told about an item that never left its field.
pub data Particulars { id: Text, title: Text, taker: Text, workplace: Text }

pub data Line { field: Text, payoff: Payoff, particulars: Particulars? }

export query ledger(user: User, db: State, now: Now) -> List<Line> {
  lines_for(db, access.viewer(db, user, now))
}

// The newest comes first.
fn lines_for(db: State, viewer: Viewer) -> List<Line> {
  lines = access.overseen(db, viewer, true).filter_map(((id, stored)) => Line {
    field: db.oil_field(stored.owner).name,
    payoff: try access.payoff(viewer, stored),
    particulars: particulars(db, viewer, id, stored),
  })

  lines.sorted_by(it => -it.payoff.at.ms())
}

fn particulars(db: State, viewer: Viewer, id: Str, stored: Private<Listing>) -> Particulars? {
  posting = try access.posting(viewer, stored)
  standings = access.visible_standings(viewer, stored)
  taker = (try standings.first_where(it => it.fate is :accepted)).response
  Particulars {
    id,
    title: posting.item.title,
    taker: db.name_of(taker.author_id),
    workplace: db.workplace(taker.post),
  }
}

pub fn download(user: User, request: Request, now: Now) -> http.Response {
  database.read(request, db => {
    lines = lines_for(db, access.viewer(db, user, now)) catch _ { fail error.forbidden() }
    var sheet = csv.Writer.for_people(',', [:general, :words, :words, :words, :words, :words])
    sheet.write_row([
      "Released (UTC)",
      "Field",
      "Reference",
      "Item",
      "Taker",
      "Taker's field or firm",
      "Saved (USD)",
      "Recovered (USD)",
    ])
    for line in lines { sheet.write_row(cells(line)) }
    sheets.download("savings.csv", sheet)
  })
}

fn cells(line: Line) -> List<Text> {
  about = line.particulars else Particulars { id: "", title: "", taker: "", workplace: "" }
  totals = payoffs.add_up([line.payoff])
  [
    "{time.date(line.payoff.at)}",
    line.field,
    about.id,
    about.title,
    about.taker,
    about.workplace,
    "{totals.saved}",
    "{totals.recovered}",
  ]
}
