// The money that each kind of item saved or recovered.
import fields
import extra/data_table
import ../../share/money { Money }
import ../../src/savings { LedgerRelease }
import ./kinds { KindRow, by_kind }
import ./money_text { dollars }

data Row {
  kind: Text,
  releases: Int,
  saved: Money,
  recovered: Money,
  together: Money,
  percent: Int,
}

Row is fields.Fields

fn Row.new(row: KindRow) -> Row {
  Row {
    kind: row.kind?.plural else "Not shown",
    releases: row.releases,
    saved: row.totals.saved,
    recovered: row.totals.recovered,
    together: row.totals.sum(),
    percent: row.percent,
  }
}

pub view KindTable(releases: List<LedgerRelease>) {
  live rows = by_kind(releases)
  live table = data_table.table(@rows.map(it => Row(it)), it => it.kind, [
    data_table.column("kind", "Kind", sortable: false),
    data_table.column("releases", "Releases", sortable: false),
    data_table.column("saved", "Saved", sortable: false),
    data_table.column("recovered", "Recovered", sortable: false),
    data_table.column("together", "Together", sortable: false),
    data_table.column("percent", "Share", sortable: false),
  ])

  <data_table.Table table={@table} label="By kind">
    view cell(row, column) {
      match column {
        "kind" => "{row.kind}"
        "releases" => "{row.releases.with_commas()}"
        "saved" => "{dollars(row.saved)}"
        "recovered" => "{dollars(row.recovered)}"
        "together" => "{dollars(row.together)}"
        else => "{row.percent}%"
      }
    }
  </data_table.Table>
  if @rows.any(it => it.kind is none) {
    <p class="muted">"An item's kind isn't shown unless its listing has reached the company."</p>
  }
}
