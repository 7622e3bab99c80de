// A period's releases, split by the kind of item.
import ../../share/items { Category }
import ../../share/money { Money }
import ../../share/payoffs { Totals }
import ../../src/savings { Line }

// `kind` is none for the releases whose listings haven't reached the reader. `percent` is the row's
// share of the period's money.
pub data KindRow { kind: Category?, releases: Int, totals: Totals, percent: Int }

// The board's order, which settles a tie.
const kinds: List<Category?> = Category.all.map(it => some(it)) + [none]

// The most money comes first, and a kind with no releases has no row.
pub fn by_kind(lines: [Line]) -> List<KindRow> {
  // The rows add up to all the releases, to the cent.
  claim result.sum(it => it.releases) == lines.size
  claim result.sum(it => it.totals.saved.units) == lines.sum(cents_saved)
  claim result.sum(it => it.totals.recovered.units) == lines.sum(cents_recovered)

  // Each release is in its own kind's row, and in no other.
  claim every line in lines { result.count(it => it.kind == kind_of(line)) == 1 }
  claim every row in result { is_true_row(lines, row) }
  claim every at in 1..result.size { comes_before(result[at - 1], result[at]) }

  whole = payoffs.add_up(lines.map(it => it.payoff)).sum()
  var rows = List<KindRow>()
  for done, kind in kinds {
    invariant rows.sum(it => it.releases) == sum_through(lines, done, _ => 1)
    invariant rows.sum(it => it.totals.saved.units) == sum_through(lines, done, cents_saved)
    invariant rows.sum(it => it.totals.recovered.units) == sum_through(lines, done, cents_recovered)
    invariant every line in lines {
      rows.count(it => it.kind == kind_of(line))
        == if place_in_a_tie(kind_of(line)) <= done { 1 } else { 0 }
    }

    invariant every row in rows { is_true_row(lines, row) and place_in_a_tie(row.kind) <= done }
    invariant every at, row in rows {
      every earlier in 0..at {
        place_in_a_tie(rows[earlier].kind) < place_in_a_tie(row.kind)
      }
    }

    prove place_in_a_tie(kind) == done + 1
    proof adds_a_kind(lines, kind, _ => 1)
    proof adds_a_kind(lines, kind, cents_saved)
    proof adds_a_kind(lines, kind, cents_recovered)
    if row_for(lines, kind, whole) is some(row) { rows.push(row) }
  }

  rows.sorted_by(it => -it.totals.sum().units)
}

fn row_for(lines: [Line], kind: Category?, whole: Money) -> KindRow? {
  proved require whole.units == lines.sum(it => it.payoff.amount.units)
  claim (result is none) == lines.filter(it => kind_of(it) == kind).is_empty()
  claim if result is some(row) { row.kind == kind and is_true_row(lines, row) }

  own = lines.filter(it => it.particulars?.category == kind)
  if own.is_empty() { return none }

  totals = payoffs.add_up(own.map(it => it.payoff))
  percent = totals.sum().units.mul_div(100, whole.units, :half_up)
    else panic("every release is worth at least a cent")
  KindRow { kind, releases: own.size, totals, percent }
}

// ## What the rows have to say
// Only claims use these.

spec fn kind_of(line: Line) -> Category? { line.particulars?.category }

spec fn cents_saved(line: Line) -> Int {
  if line.payoff.circle is :dealers { 0 } else { line.payoff.amount.units }
}

spec fn cents_recovered(line: Line) -> Int {
  if line.payoff.circle is :dealers { line.payoff.amount.units } else { 0 }
}

spec fn cents_in(row: KindRow) -> Int { row.totals.saved.units + row.totals.recovered.units }

// The true share is no more than half a percent under `percent`, and less than half over.
spec fn is_true_row(lines: [Line], row: KindRow) -> Bool {
  own = lines.filter(it => kind_of(it) == row.kind)
  whole = lines.sum(it => it.payoff.amount.units)
  row.releases == own.size
    and row.releases > 0
    and row.totals.saved.units == own.sum(cents_saved)
    and row.totals.recovered.units == own.sum(cents_recovered)
    and (2 * row.percent - 1) * whole <= 200 * cents_in(row) < (2 * row.percent + 1) * whole
}

spec fn comes_before(one: KindRow, other: KindRow) -> Bool {
  cents_in(one) > cents_in(other)
    or (cents_in(one) == cents_in(other) and place_in_a_tie(one.kind) < place_in_a_tie(other.kind))
}

spec fn place_in_a_tie(kind: Category?) -> Int {
  match kind {
    some(:pump) => 1
    some(:valve) => 2
    some(:pipe) => 3
    some(:other) => 4
    none => 5
  }
}

// A sum over the lines of the first few kinds.
spec fn sum_through(lines: [Line], places: Int, worth: fn(Line) -> Int) -> Int {
  lines.sum(it => if place_in_a_tie(kind_of(it)) <= places { worth(it) } else { 0 })
}

proof fn adds_a_kind(lines: [Line], kind: Category?, worth: fn(Line) -> Int) {
  claim sum_through(lines, place_in_a_tie(kind), worth)
    == sum_through(lines, place_in_a_tie(kind) - 1, worth)
      + lines.filter(it => kind_of(it) == kind).sum(worth)

  if lines.size > 0 { adds_a_kind(lines[..lines.size - 1], kind, worth) }
}
