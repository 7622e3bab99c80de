// The savings by kind, as storekeepers and head office are shown them.
import test_tabs { BrowserTab, css }
import server/scenarios { TestClient, move_clock }
import ../share/circles { Days }
import ../share/items { Category, Item }
import ../share/money { Amount }
import ./account { signed_in }
import ./cast { Cast, ask, casing, exactly, list_item, new_cast, pump, release, respond, sheet_of }
import ./main { play }

with scenarios, test_tabs

// Lists one item of that kind, and releases it.
fn hand_over(
  keeper: TestClient,
  category: Category,
  taker: TestClient,
  amount: Amount,
  field_days: Days = 0,
) {
  id = list_item(keeper, Item { ..pump("Spare"), category }, days: (field_days, 0))
  respond(taker, id, amount)
  release(keeper, id, 0)
  move_clock(1m)
}

// All the casing goes to two takers, 2 of 6 valves to an engineer, and a pump to a dealer.
fn four_releases() -> Cast {
  cast = new_cast()
  pipe = list_item(cast.sam, casing())
  ask(cast.eve, pipe, exactly(10), 18_000)
  ask(cast.dee, pipe, exactly(110), 55_000)
  release(cast.sam, pipe, 0, quantity: 10)
  move_clock(1m)
  release(cast.sam, pipe, 1, quantity: 110)
  move_clock(1m)

  valves = list_item(cast.sam, Item { ..pump("Gate valves"), category: :valve, quantity: 6 })
  ask(cast.eve, valves, exactly(2), 9_000)
  release(cast.sam, valves, 0, quantity: 2)
  move_clock(1m)
  hand_over(cast.sam, :pump, cast.dee, 4_000)
  cast
}

fn figures(tab: BrowserTab) -> List<Text> { tab.texts(css(".stats dt + dd")) }

// One column of the list of releases, counted from 1.
fn listed(tab: BrowserTab, column: Int) -> List<Text> {
  tab.texts(css("table[aria-label=Releases] td:nth-child({column})"))
}

fn filter_by(tab: BrowserTab, kind: Str) {
  tab.click("Filter by Kind")
  tab.click(css("label", showing: kind))
}

test "filtering by kind narrows only the list" {
  play(() => {
    cast = four_releases()
    tab = cast.sam.open_tab("/savings")
    expect tab.texts(css("table[aria-label=Releases] th"))[..3] == ["Item", "Kind", "Quantity"]
    expect listed(tab, 2) == ["Pump", "Valve", "Pipe", "Pipe"]

    filter_by(tab, "Pipe")
    expect listed(tab, 1) == ["Casing", "Casing"] and listed(tab, 3) == ["110 joints", "10 joints"]
    expect figures(tab) == ["$27,000", "$59,000", "$86,000"]

    sheet = sheet_of(cast.sam)
    expect sheet.size == 5 and sheet[0].ends_with(",Quantity,Unit,Kind")
    expect sheet[2].ends_with(",Gate valves,eve,Red Mesa,9000.00,0.00,2,units,Valve")
  })
}

test "no kind's filter finds a release whose listing hasn't reached head office" {
  play(() => {
    cast = new_cast()
    hand_over(cast.sam, :pump, cast.eve, 500, field_days: 5)
    hand_over(cast.sam, :other, cast.eve, 700, field_days: 5)
    hand_over(cast.sam, :pump, cast.eve, 100)
    hand_over(cast.sam, :other, cast.eve, 200)
    tab = signed_in("admin").open_tab("/savings")
    expect listed(tab, 2) == ["Other", "Pump", "", ""]

    (kind, saved) = each(("Pump", "$100"), ("Other", "$200"))
    filter_by(tab, kind)
    expect listed(tab, 7) == [saved]
  })
}
