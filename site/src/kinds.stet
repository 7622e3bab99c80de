// A period's releases, split by the kind of item.
import ../../share/items { Category }
import ../../share/money { Money }
import ../../share/payoffs { Totals }
import ../../src/savings { LedgerRelease }

// `kind` is none for the releases whose listings haven't reached the reader. `percent` is the row's
// share of the period's money.
pub data KindRow { kind: Category?, releases: Int, totals: Totals, percent: Int }

// The board's order, which settles a tie.
const kinds: List<Category?> = Category.all.map(it => some(it)) + [none]

// The most money comes first, and a kind with no releases has no row.
pub fn by_kind(releases: [LedgerRelease]) -> List<KindRow> {
  // The rows add up to all the releases, to the cent.
  claim result.sum(it => it.releases) == releases.size
  claim result.sum(it => it.totals.saved.units) == releases.sum(cents_saved)
  claim result.sum(it => it.totals.recovered.units) == releases.sum(cents_recovered)

  // Each release is in its own kind's row, and in no other.
  claim every release in releases { result.count(it => it.kind == kind_of(release)) == 1 }
  claim every row in result { is_true_row(releases, row) }
  claim every at in 1..result.size { comes_before(result[at - 1], result[at]) }

  whole = payoffs.add_up(releases.map(it => it.payoff)).sum()
  var rows = List<KindRow>()
  for done, kind in kinds {
    invariant rows.sum(it => it.releases) == sum_through(releases, done, _ => 1)
    invariant rows.sum(it => it.totals.saved.units) == sum_through(releases, done, cents_saved)
    invariant rows.sum(it => it.totals.recovered.units)
      == sum_through(releases, done, cents_recovered)
    invariant every release in releases {
      rows.count(it => it.kind == kind_of(release))
        == if place_in_a_tie(kind_of(release)) <= done { 1 } else { 0 }
    }

    invariant every row in rows {
      is_true_row(releases, row) and place_in_a_tie(row.kind) <= done
    }

    invariant every at, row in rows {
      every earlier in 0..at {
        place_in_a_tie(rows[earlier].kind) < place_in_a_tie(row.kind)
      }
    }

    prove place_in_a_tie(kind) == done + 1
    proof adds_a_kind(releases, kind, _ => 1)
    proof adds_a_kind(releases, kind, cents_saved)
    proof adds_a_kind(releases, kind, cents_recovered)
    if row_for(releases, kind, whole) is some(row) { rows.push(row) }
  }

  rows.sorted_by(it => -it.totals.sum().units)
}

fn row_for(releases: [LedgerRelease], kind: Category?, whole: Money) -> KindRow? {
  proved require whole.units == releases.sum(it => it.payoff.amount.units)
  claim (result is none) == releases.filter(it => kind_of(it) == kind).is_empty()
  claim if result is some(row) { row.kind == kind and is_true_row(releases, row) }

  own = releases.filter(it => it.particulars?.category == kind)
  if own.is_empty() { return none }

  totals = payoffs.add_up(own.map(it => it.payoff))
  percent = totals.sum().units.mul_div(100, whole.units, :half_up)
    else panic("every release is worth at least a cent")
  KindRow { kind, releases: own.size, totals, percent }
}

// ## What the rows have to say
// Only claims use these.

spec fn kind_of(release: LedgerRelease) -> Category? { release.particulars?.category }

spec fn cents_saved(release: LedgerRelease) -> Int {
  if release.payoff.circle is :dealers { 0 } else { release.payoff.amount.units }
}

spec fn cents_recovered(release: LedgerRelease) -> Int {
  if release.payoff.circle is :dealers { release.payoff.amount.units } else { 0 }
}

spec fn cents_in(row: KindRow) -> Int { row.totals.saved.units + row.totals.recovered.units }

// The true share is no more than half a percent under `percent`, and less than half over.
spec fn is_true_row(releases: [LedgerRelease], row: KindRow) -> Bool {
  own = releases.filter(it => kind_of(it) == row.kind)
  whole = releases.sum(it => it.payoff.amount.units)
  row.releases == own.size
    and row.releases > 0
    and row.totals.saved.units == own.sum(cents_saved)
    and row.totals.recovered.units == own.sum(cents_recovered)
    and (2 * row.percent - 1) * whole <= 200 * cents_in(row) < (2 * row.percent + 1) * whole
}

spec fn comes_before(one: KindRow, other: KindRow) -> Bool {
  cents_in(one) > cents_in(other)
    or (cents_in(one) == cents_in(other) and place_in_a_tie(one.kind) < place_in_a_tie(other.kind))
}

spec fn place_in_a_tie(kind: Category?) -> Int {
  match kind {
    some(:pump) => 1
    some(:valve) => 2
    some(:pipe) => 3
    some(:other) => 4
    none => 5
  }
}

// A sum over the releases of the first few kinds.
spec fn sum_through(
  releases: [LedgerRelease],
  places: Int,
  worth: fn(LedgerRelease) -> Int,
) -> Int {
  releases.sum(it => if place_in_a_tie(kind_of(it)) <= places { worth(it) } else { 0 })
}

proof fn adds_a_kind(releases: [LedgerRelease], kind: Category?, worth: fn(LedgerRelease) -> Int) {
  claim sum_through(releases, place_in_a_tie(kind), worth)
    == sum_through(releases, place_in_a_tie(kind) - 1, worth)
      + releases.filter(it => kind_of(it) == kind).sum(worth)

  if releases.size > 0 { adds_a_kind(releases[..releases.size - 1], kind, worth) }
}
