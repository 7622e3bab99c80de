// A period's releases, split by the kind of item.
import ../../share/items { Category }
import ../../share/payoffs { Totals }
import ../../src/savings { Line }

// `kind` is none for the releases whose listings haven't reached the reader. `percent` is the row's
// share of the period's money.
pub data KindRow { kind: Category?, releases: Int, totals: Totals, percent: Int }

// The board's order, which settles a tie.
const kinds: List<Category?> = Category.all.map(it => some(it)) + [none]

// The most money comes first, and a kind with no releases has no row.
pub fn by_kind(lines: [Line]) -> List<KindRow> {
  whole = payoffs.add_up(lines.map(it => it.payoff)).sum()
  var rows = List<KindRow>()
  for kind in kinds {
    own = lines.filter(it => it.particulars?.category == kind)
    if own.is_empty() { continue }

    totals = payoffs.add_up(own.map(it => it.payoff))
    percent = totals.sum().units.mul_div(100, whole.units, :half_up)
      else panic("every release is worth at least a cent")
    rows.push(KindRow { kind, releases: own.size, totals, percent })
  }

  rows.sorted_by(it => -it.totals.sum().units)
}
