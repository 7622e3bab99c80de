// Each release, and what it saved or recovered.
import fields
import locale
import extra/data_table { FilterOption }
import ../../share/items { Category, Quantity, Unit }
import ../../share/money { Amount }
import ../../src/savings { Line }
import ./entry_views { dollars }

data Row {
  position: Int,
  id: Text?,
  title: Text,
  kind: Category?,
  quantity: Quantity?,
  unit: Unit?,
  field: Text,
  at: Moment,
  taker: Text,
  workplace: Text,
  saved: Amount?,
  recovered: Amount?,
}

Row is fields.Fields

fn Row.new(position: Int, line: Line) -> Row {
  is_sold = line.payoff.circle is :dealers
  Row {
    position,
    id: line.particulars?.id,
    title: line.particulars?.title else "An item that stayed in its field",
    kind: line.particulars?.category,
    quantity: line.particulars?.quantity,
    unit: line.particulars?.unit,
    field: line.field,
    at: line.payoff.at,
    taker: line.particulars?.taker else "",
    workplace: line.particulars?.workplace else line.field,
    saved: if is_sold { none } else { line.payoff.amount },
    recovered: if is_sold { line.payoff.amount } else { none },
  }
}

pub view LedgerTable(lines: List<Line>, has_fields: Bool) {
  live rows = List.filled_by(lines.size, i => Row(i, lines[i]))
  live kinds = Category.all.map(it => FilterOption { value: it.name, label: it.title })
  live table = data_table.table(@rows, it => "{it.position}", [
    data_table.column("title", "Item", cell_class: "wrap"),
    data_table.column("kind", "Kind", options: @kinds),
    data_table.column("quantity", "Quantity"),
    data_table.column("field", "From", filter: has_fields, hidden: not has_fields),
    data_table.column("workplace", "To", also_shows: ["taker"]),
    data_table.column("at", "Released"),
    data_table.column("saved", "Saved"),
    data_table.column("recovered", "Recovered"),
  ])

  <data_table.DataTable
    table={@table}
    label="Releases"
    empty="Nothing was released in this period."
  >
    view cell(row, column) {
      match column {
        "title" => if row.id is some(id) {
          <a class="row-link" href="/listings/{id}">{row.title}</a>
        } else {
          <span class="muted">{row.title}</span>
        }
        "kind" => if row.kind is some(kind) { "{kind.title}" }
        "quantity" => if row.quantity is some(quantity) and row.unit is some(unit) {
          "{unit.count(quantity)}"
        }
        "field" => "{row.field}"
        "workplace" => <div class="two-lines">
          <span>{row.workplace}</span><small>{row.taker}</small>
        </div>
        "at" => "{locale.moment_date(row.at)}"
        "saved" => if row.saved is some(amount) { "{dollars(amount)}" }
        else => if row.recovered is some(amount) { "{dollars(amount)}" }
      }
    }
  </data_table.DataTable>
}
