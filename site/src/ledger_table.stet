// Each release, and what it saved or recovered.
import fields
import locale
import extra/data_table { FilterOption }
import ../../share/items { Category, Quantity, Unit }
import ../../share/money { Amount }
import ../../src/savings { LedgerRelease }
import ./money_text { dollars }

data Row {
  position: Int,
  id: Text?,
  title: Text,
  kind: Category?,
  quantity: Quantity?,
  unit: Unit?,
  field: Text,
  at: Moment,
  taker: Text,
  workplace: Text,
  saved: Amount?,
  recovered: Amount?,
}

Row is fields.Fields

fn Row.new(position: Int, release: LedgerRelease) -> Row {
  is_sold = release.payoff.circle is :dealers
  Row {
    position,
    id: release.particulars?.id,
    title: release.particulars?.title else "An item that stayed in its field",
    kind: release.particulars?.category,
    quantity: release.particulars?.quantity,
    unit: release.particulars?.unit,
    field: release.field,
    at: release.payoff.at,
    taker: release.particulars?.taker else "",
    workplace: release.particulars?.workplace else release.field,
    saved: if is_sold { none } else { release.payoff.amount },
    recovered: if is_sold { release.payoff.amount } else { none },
  }
}

pub view LedgerTable(releases: List<LedgerRelease>, has_fields: Bool) {
  live rows = List.filled_by(releases.size, i => Row(i, releases[i]))
  live kinds = Category.all.map(it => FilterOption { value: it.name, label: it.title })
  live table = data_table.table(@rows, it => "{it.position}", [
    data_table.column("title", "Item", cell_class: "wrap"),
    data_table.column("kind", "Kind", options: @kinds),
    data_table.column("quantity", "Quantity"),
    data_table.column("field", "From", filter: has_fields, hidden: not has_fields),
    data_table.column("workplace", "To", also_shows: ["taker"]),
    data_table.column("at", "Released"),
    data_table.column("saved", "Saved"),
    data_table.column("recovered", "Recovered"),
  ])

  <data_table.DataTable
    table={@table}
    label="Releases"
    empty="Nothing was released in this period."
  >
    view cell(row, column) {
      match column {
        "title" => if row.id is some(id) {
          <a class="row-link" href="/listings/{id}">{row.title}</a>
        } else {
          <span class="muted">{row.title}</span>
        }
        "kind" => if row.kind is some(kind) { "{kind.title}" }
        "quantity" => if row.quantity is some(quantity) and row.unit is some(unit) {
          "{unit.count(quantity)}"
        }
        "field" => "{row.field}"
        "workplace" => <div class="two-lines">
          <span>{row.workplace}</span><small>{row.taker}</small>
        </div>
        "at" => "{locale.moment_date(row.at)}"
        "saved" => if row.saved is some(amount) { "{dollars(amount)}" }
        else => if row.recovered is some(amount) { "{dollars(amount)}" }
      }
    }
  </data_table.DataTable>
}
