// The savings by kind, as storekeepers and head office are shown them.
import calls { Edit }
import test_tabs { BrowserTab, css }
import server/scenarios { TestClient, move_clock, wait }
import ../share/items { Category, Item }
import ./account { signed_in }
import ./cast {
  Cast, ask, casing, exactly, hand_over, list_item, new_cast, pump, release, sheet_of, withdraw,
}
import ./listings
import ./main { play }
import ./people { invited }
import ./savings { figures, releases }

with scenarios, test_tabs

fn spare(category: Category) -> Item { Item { ..pump("Spare"), category } }

// All the casing goes to two takers, 2 of 6 valves to an engineer, and a pump to a dealer.
fn four_releases() -> Cast {
  cast = new_cast()
  pipe = list_item(cast.sam, casing())
  ask(cast.eve, pipe, exactly(10), 18_000)
  ask(cast.dee, pipe, exactly(110), 55_000)
  release(cast.sam, pipe, 0, quantity: 10)
  move_clock(1m)
  release(cast.sam, pipe, 1, quantity: 110)
  move_clock(1m)

  valves = list_item(cast.sam, Item { ..pump("Gate valves"), category: :valve, quantity: 6 })
  ask(cast.eve, valves, exactly(2), 9_000)
  release(cast.sam, valves, 0, quantity: 2)
  move_clock(1m)
  hand_over(cast.sam, spare(:pump), cast.dee, 4_000)
  cast
}

const rows_of_four_releases: List<Text> = [
  "Pipe | 2 | $18,000 | $55,000 | $73,000 | 85%",
  "Valves | 1 | $9,000 | $0 | $9,000 | 10%",
  "Pumps | 1 | $0 | $4,000 | $4,000 | 5%",
]

const by_kind = "table[aria-label='By kind']"
const why_not_shown = "An item's kind isn't shown unless its listing has reached the company."

fn rows(tab: BrowserTab) -> List<Text> {
  tab.texts(css("{by_kind} td")).chunks(6).map(cells => cells.join(" | "))
}

fn rows_for(person: TestClient) -> List<Text> {
  tab = person.open_tab("/savings")
  shown = rows(tab)
  tab.close()
  shown
}

// One column of the list of releases, counted from 1.
fn listed(tab: BrowserTab, column: Int) -> List<Text> {
  tab.texts(css("{releases} td:nth-child({column})"))
}

fn filter_by(tab: BrowserTab, kind: Str) {
  tab.click("Filter by Kind")
  tab.click(css("label", showing: kind))
}

test "each kind has a row, above the list, and the most money comes first" {
  play(() => {
    tab = four_releases().sam.open_tab("/savings")
    expect tab.texts(css("main h2")) == ["By month", "By kind", "Releases"]
    expect tab.texts(css("{by_kind} th"))
      == ["Kind", "Releases", "Saved", "Recovered", "Together", "Share"]
    expect rows(tab) == rows_of_four_releases
    expect not tab.is_visible(why_not_shown)
  })
}

test "a storekeeper's rows are for their own field, and head office's for every field" {
  play(() => {
    cast = four_releases()
    kit = invited("kit", :storekeeper(cast.gannet))
    hand_over(kit, spare(:pump), cast.eve, 80_000)
    expect rows_for(cast.sam) == rows_of_four_releases
    expect rows_for(kit) == ["Pumps | 1 | $80,000 | $0 | $80,000 | 100%"]
    expect rows_for(signed_in("admin")) == [
      "Pumps | 2 | $80,000 | $4,000 | $84,000 | 51%",
      "Pipe | 2 | $18,000 | $55,000 | $73,000 | 44%",
      "Valves | 1 | $9,000 | $0 | $9,000 | 5%",
    ]
  })
}

test "a tie goes by the board's order" {
  play(() => {
    cast = new_cast()
    for kind in [Category.other, :valve, :pump] {
      hand_over(cast.sam, spare(kind), cast.eve, 1_000)
    }

    expect rows_for(cast.sam)
      == ["Pumps", "Valves", "Other"].map(kind => "{kind} | 1 | $1,000 | $0 | $1,000 | 33%")
  })
}

test "half a percent rounds up, so the shares needn't come to 100" {
  play(() => {
    cast = new_cast()
    hand_over(cast.sam, spare(:pump), cast.eve, 199)
    hand_over(cast.sam, spare(:valve), cast.eve, 1)
    expect rows_for(cast.sam)
      == ["Pumps | 1 | $199 | $0 | $199 | 100%", "Valves | 1 | $1 | $0 | $1 | 1%"]
  })
}

test "the rows are for the chosen period, and one with no releases has no table" {
  play(() => {
    tab = new_cast().sam.open_tab("/savings")
    expect not tab.is_visible("By kind") and tab.count(css(by_kind)) == 0
    tab.close()

    move_clock(100 * 24h)  // to June 9, 2027
    hand_over(signed_in("sam"), spare(:valve), signed_in("eve"), 5_000)
    move_clock(250 * 24h)  // to February 14, 2028
    hand_over(signed_in("sam"), spare(:pump), signed_in("eve"), 7_000)
    move_clock(30 * 24h)
    later = signed_in("sam").open_tab("/savings")
    expect rows(later)
      == ["Pumps | 1 | $7,000 | $0 | $7,000 | 58%", "Valves | 1 | $5,000 | $0 | $5,000 | 42%"]

    later.type("Period", "2027")
    expect rows(later) == ["Valves | 1 | $5,000 | $0 | $5,000 | 100%"]
    later.type("Period", "2028")
    expect rows(later) == ["Pumps | 1 | $7,000 | $0 | $7,000 | 100%"]
    later.visit("/savings?year=2026")
    expect later.is_visible("Nothing was released in this period.")
    expect not later.is_visible("By kind") and later.count(css(by_kind)) == 0
  })
}

test "a release counts under its listing's corrected kind, even once the rest is withdrawn" {
  play(() => {
    cast = new_cast()
    lot = Item { ..pump("Gate valves"), category: :other, quantity: 6 }
    id = list_item(cast.sam, lot)
    _ = cast.sam.send(Server.listings.update(id, Edit.of(lot, Item { ..lot, category: :valve })))
    ask(cast.dee, id, exactly(1), 833.33)
    release(cast.sam, id, 0)
    withdraw(cast.sam, id, "Back in service")
    expect rows_for(cast.sam) == ["Valves | 1 | $0 | $833.33 | $833.33 | 100%"]
  })
}

test "head office gets a release in a row of its own, until its listing reaches the company" {
  set_time_limit(5m)
  play(() => {
    cast = new_cast()

    // This closes within its field.
    hand_over(cast.sam, spare(:pump), cast.eve, 1_000, field_days: 5)
    hand_over(cast.sam, spare(:other), cast.dee, 4_000)
    id = list_item(cast.sam, casing(), days: (5, 0))
    ask(cast.eve, id, exactly(10), 3_000)
    release(cast.sam, id, 0, quantity: 10)

    (other, pipe) =
      ("Other | 1 | $0 | $4,000 | $4,000 | 50%", "Pipe | 1 | $3,000 | $0 | $3,000 | 38%")
    expect rows_for(cast.sam) == [other, pipe, "Pumps | 1 | $1,000 | $0 | $1,000 | 13%"]
    tab = signed_in("admin").open_tab("/savings")
    expect rows(tab) == [other, "Not shown | 2 | $4,000 | $0 | $4,000 | 50%"]
    expect figures(tab) == ["$4,000", "$4,000", "$8,000"] and tab.is_visible(why_not_shown)
    tab.close()

    move_clock(5 * 24h)
    expect rows_for(signed_in("admin"))
      == [other, pipe, "Not shown | 1 | $1,000 | $0 | $1,000 | 13%"]
  })
}

test "filtering by kind narrows only the list" {
  play(() => {
    cast = four_releases()
    tab = cast.sam.open_tab("/savings")
    expect tab.texts(css("{releases} th"))[..3] == ["Item", "Kind", "Quantity"]
    expect listed(tab, 2) == ["Pump", "Valve", "Pipe", "Pipe"]

    filter_by(tab, "Pipe")
    expect listed(tab, 1) == ["Casing", "Casing"] and listed(tab, 3) == ["110 joints", "10 joints"]
    expect figures(tab) == ["$27,000", "$59,000", "$86,000"]
    expect rows(tab) == rows_of_four_releases

    sheet = sheet_of(cast.sam)
    expect sheet.size == 5 and sheet[0].ends_with(",Quantity,Unit,Kind")
    expect sheet[2].ends_with(",Gate valves,eve,Red Mesa,9000.00,0.00,2,units,Valve")
  })
}

test "the list's search finds a release by its kind too" {
  play(() => {
    tab = four_releases().sam.open_tab("/savings")
    tab.type("Search", "pipe")
    wait(1s)
    expect listed(tab, 1) == ["Casing", "Casing"]
  })
}

test "no kind's filter finds a release whose listing hasn't reached head office" {
  play(() => {
    cast = new_cast()
    hand_over(cast.sam, spare(:pump), cast.eve, 500, field_days: 5)
    hand_over(cast.sam, spare(:other), cast.eve, 700, field_days: 5)
    hand_over(cast.sam, spare(:pump), cast.eve, 100)
    hand_over(cast.sam, spare(:other), cast.eve, 200)
    tab = signed_in("admin").open_tab("/savings")
    expect listed(tab, 2) == ["Other", "Pump", "", ""]

    (kind, saved) = each(("Pump", "$100"), ("Other", "$200"))
    filter_by(tab, kind)
    expect listed(tab, 7) == [saved]
  })
}
