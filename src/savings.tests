import test_tabs { BrowserTab, becomes_true, css, open_blank_tab }
import server/scenarios { anonymous, move_clock }
import ../share/money { Amount }
import ./account { sign_in_by_form, signed_in }
import ./cast {
  Cast, ask, can_see, casing, decline, exactly, fates_of, hand_over, list_item, new_cast, pump,
  release, respond, sheet_of, up_to, withdraw,
}
import ./main { play }
import ./people { invited }

with scenarios

test "the spreadsheet has each release that the person oversees, and hides what never reached them" {
  play(() => {
    cast = new_cast()
    hand_over(cast.sam, pump("Kept at home"), cast.eve, 1_200.50, field_days: 5)
    hand_over(invited("kit", :storekeeper(cast.gannet)), pump("=Sold"), cast.dee, 300)
    withdraw(cast.sam, list_item(cast.sam), "Scrapped")

    own = sheet_of(cast.sam)
    expect own.size == 2 and own[1].starts_with("2027-03-01,Red Mesa,")
    expect own[1].ends_with(",Kept at home,eve,Red Mesa,1200.50,0.00,1,units,Pump")

    everything = sheet_of(signed_in("admin"))
    expect everything.size == 3
    expect everything[1].ends_with(",'=Sold,dee,Dee Salvage,0.00,300.00,1,units,Pump")
    expect everything[2] == "2027-03-01,Red Mesa,,,,,1200.50,0.00,,,"
  })
}

// A request from March is declined, and a bid from March is accepted in April.
fn late_sale_after_a_request() {
  cast = new_cast()
  id = list_item(cast.sam)
  respond(cast.eve, id, 18_000)
  respond(cast.dee, id, 54_000)
  respond(invited("rex", :dealer("Rex Iron")), id, 9_000)
  decline(cast.sam, id, 0, "Wrong pressure class")
  move_clock(32 * 24h)
  release(signed_in("sam"), id, 1)
}

test "the spreadsheet has the response that got the item, and the day that it was released" {
  play(() => {
    late_sale_after_a_request()
    for name in ["sam", "admin"] {
      [_, row] = sheet_of(signed_in(name)) else panic("there's one release")
      expect row.starts_with("2027-04-02,Red Mesa,")
      expect row.ends_with(",Triplex pump,dee,Dee Salvage,0.00,54000.00,1,units,Pump")
    }
  })
}

test "engineers and dealers don't see the savings" {
  play(() => {
    cast = new_cast()
    for person in [cast.eve, cast.dee] {
      expect person.send(Server.savings.ledger()) fails e and e.kind is :forbidden
      expect person.get("/savings.csv").status() == 403
    }

    expect anonymous().get("/savings.csv").status() == 401
  })
}

// ## Through the page

pub const releases = "table[aria-label=Releases]"
const top_figures = css(".stats dt + dd")

// The money saved, recovered and together.
pub fn figures(tab: BrowserTab) -> List<Text> { tab.texts(top_figures) }

// Red Mesa saves $1,000 in March 2027. A year later it saves $6,000.50 and recovers $1,999.50,
// and Gannet recovers $2,000 in April.
fn two_years_of_releases() {
  cast = new_cast()
  _ = invited("kit", :storekeeper(cast.gannet))
  hand_over(cast.sam, pump("Last year's"), cast.gus, 1_000)
  move_clock(370 * 24h)
  sam = signed_in("sam")
  hand_over(sam, pump("Kept at home"), signed_in("eve"), 6_000.50, field_days: 5)
  hand_over(sam, pump("Sold"), signed_in("dee"), 1_999.50)
  respond(signed_in("gus"), list_item(sam, pump("Still open")), 50_000)
  move_clock(31 * 24h)
  hand_over(signed_in("kit"), pump("Gannet's"), signed_in("dee"), 2_000)
}

fn style_of(tab: BrowserTab, selector: Str) -> Text {
  tab.attribute(css(selector), "style") else ""
}

test "a storekeeper sees their own field's totals, for the last twelve months or a year"
    with test_tabs {
  play(() => {
    two_years_of_releases()
    tab = signed_in("sam").open_tab("/savings")
    expect tab.is_visible("Red Mesa has saved or recovered $9,000 so far.")
    expect tab.texts(css(".stats dd")) == [
      "$6,000.50", "1 purchase avoided", "$1,999.50", "1 sale to dealers", "$8,000", "2 releases",
    ]
    expect tab.texts(css("{releases} td")) == [
      "Sold", "Pump", "1 unit", "Dee Salvage dee", "Mar 5, 2028", "", "$1,999.50",
      "Kept at home", "Pump", "1 unit", "Red Mesa eve", "Mar 5, 2028", "$6,000.50", "",
    ]

    tab.type("Period", "2027")
    expect figures(tab) == ["$1,000", "$0", "$1,000"]
    expect tab.attribute(css(".months li:nth-child(3)"), "aria-label")
      == "March 2027: $1,000 saved, $0 recovered"
  })
}

test "head office sees every field's money, in bars that are to scale" with test_tabs {
  set_time_limit(5m)
  play(() => {
    two_years_of_releases()
    tab = signed_in("admin").open_tab("/savings")
    expect figures(tab) == ["$6,000.50", "$3,999.50", "$10,000"]
    expect tab.texts(css("{releases} td:first-child"))
      == ["Gannet's", "Sold", "An item that stayed in its field"]
    expect tab.texts(css(".fields b")) == ["$8,000", "$2,000"]
    expect style_of(tab, ".fields li:last-child .dealers").contains("width: 25%")

    expect tab.texts(css(".months li > small")).join(" ")
      == "May Jun Jul Aug Sep Oct Nov Dec Jan Feb Mar Apr"
    expect style_of(tab, ".months li:nth-child(11) .field").contains("height: 75.006")
    expect style_of(tab, ".months li:nth-child(11) .dealers").contains("height: 24.99")
    expect style_of(tab, ".months li:nth-child(12) .dealers").contains("height: 25%")
  })
}

test "a sale that follows a declined request is recovered, in the month of its release"
    with test_tabs {
  play(() => {
    late_sale_after_a_request()
    tab = signed_in("sam").open_tab("/savings?year=2027")
    expect figures(tab) == ["$0", "$54,000", "$54,000"]
    expect tab.texts(css("{releases} td"))
      == ["Triplex pump", "Pump", "1 unit", "Dee Salvage dee", "Apr 2, 2027", "", "$54,000"]
    expect [3, 4].map(
      month => tab.attribute(css(".months li:nth-child({month})"), "aria-label") else ""
    ) == ["March 2027: $0 saved, $0 recovered", "April 2027: $0 saved, $54,000 recovered"]
  })
}

test "a release counts in the month that it was for the reader" with test_tabs {
  play(() => {
    cast = new_cast()
    hand_over(cast.sam, pump("Pump"), cast.eve, 100)
    tab = open_blank_tab()
    tab.set_time_zone("Pacific/Honolulu")  // 09:00 UTC on March 1 is the night before.
    tab.visit("/savings?year=2027")
    sign_in_by_form(tab, "sam", "a-password")
    expect tab.attribute(css(".months li:nth-child(2)"), "aria-label")
      == "February 2027: $100 saved, $0 recovered"
  })
}

test "with no releases, the savings are zero" with test_tabs {
  play(() => {
    tab = signed_in("admin").open_tab("/savings")
    expect figures(tab) == ["$0", "$0", "$0"]
    expect tab.is_visible("Nothing was released in this period.")
  })
}

test "each release of a lot has its own row, quantity and date, even while the listing is open"
    with test_tabs {
  play(() => {
    cast = new_cast()
    id = list_item(cast.sam, casing())
    ask(cast.eve, id, exactly(10), 18_000)
    ask(cast.gus, id, exactly(90), 162_000)
    ask(cast.dee, id, up_to(120), 60_000)
    release(cast.sam, id, 0, quantity: 10)
    expect sheet_of(cast.sam)[1..]
      == ["2027-03-01,Red Mesa,{id},Casing,eve,Red Mesa,18000.00,0.00,10,joints,Pipe"]

    move_clock(24h)
    release(cast.sam, id, 1, quantity: 90)
    move_clock(24h)
    release(cast.sam, id, 2, quantity: 20)
    tab = cast.sam.open_tab("/savings")
    expect figures(tab) == ["$180,000", "$10,000", "$190,000"]
    expect tab.texts(css("{releases} td")) == [
      "Casing", "Pipe", "20 joints", "Dee Salvage dee", "Mar 3, 2027", "", "$10,000",
      "Casing", "Pipe", "90 joints", "Gannet gus", "Mar 2, 2027", "$162,000", "",
      "Casing", "Pipe", "10 joints", "Red Mesa eve", "Mar 1, 2027", "$18,000", "",
    ]
    expect sheet_of(cast.sam)[0].ends_with(",Recovered (USD),Quantity,Unit,Kind")
  })
}

test "head office gets only the money until a listing reaches it, and a withdrawal leaves that"
    with test_tabs {
  set_time_limit(5m)
  play(() => {
    cast = new_cast()
    id = list_item(cast.sam, casing(), days: (14, 30))
    move_clock(24h)
    ask(cast.eve, id, exactly(10), 18_000)
    release(cast.sam, id, 0, quantity: 10)
    expect not can_see(cast.gus, id)
    expect sheet_of(signed_in("admin"))[1..] == ["2027-03-02,Red Mesa,,,,,18000.00,0.00,,,"]
    tab = signed_in("admin").open_tab("/savings")
    expect tab.texts(css("{releases} td")) == [
      "An item that stayed in its field",
      "",
      "",
      "Red Mesa",
      "Red Mesa",
      "Mar 2, 2027",
      "$18,000",
      "",
    ]
    tab.close()

    move_clock(13 * 24h)
    named = "2027-03-02,Red Mesa,{id},Casing,eve,Red Mesa,18000.00,0.00,10,joints,Pipe"
    expect sheet_of(signed_in("admin"))[1..] == [copy named]
    expect signed_in("admin").open_tab("/savings").texts(css("{releases} td"))[..5]
      == ["Casing", "Pipe", "10 joints", "Red Mesa", "Red Mesa eve"]
    expect signed_in("gus").open_tab("/listings/{id}").is_visible("110 of 120 joints left")

    move_clock(6 * 24h)
    withdraw(signed_in("sam"), id, "Back in service")
    move_clock(60 * 24h)
    expect sheet_of(signed_in("admin"))[1..] == [named]
    expect fates_of(signed_in("eve"), id) == [:accepted] and not can_see(signed_in("dee"), id)
  })
}

// ## On a narrow screen

// Each of the three figures is on one line, inside its own box, on the screen and clear of the
// rest.
fn expect_figures_apart(tab: BrowserTab, width: Int) {
  tab.resize(width, 800)
  boxes = tab.bounding_boxes(top_figures)
  expect not tab.overflows_horizontally(top_figures) and not tab.overflows_horizontally(css("html"))
  for at, box in boxes {
    expect box.x >= 0.0 and box.x + box.width <= F64(width) and box.height < 48.0
    expect not boxes[..at].any(other => other.overlaps(box))
  }
}

test "on a phone, the figures at the top are whole and apart" with test_tabs {
  play(() => {
    cast = new_cast()
    cases: [(Amount, Amount, List<Text>)] = [
      (12_345_678.90, 1_234_567.89, ["$12,345,678.90", "$1,234,567.89", "$13,580,246.79"]),
      (999_999_999.99, 999_999_999.99, ["$999,999,999.99", "$999,999,999.99", "$1,999,999,999.98"]),
    ]
    (saved, recovered, expected) = cases[each(0, 1)]
    hand_over(cast.sam, pump("Reused"), cast.eve, saved)
    hand_over(cast.sam, pump("Sold"), cast.dee, recovered)
    tab = cast.sam.open_tab("/savings")
    for width in [320, 375] {
      expect_figures_apart(tab, width)
      expect figures(tab) == expected
    }
  })
}

test "figures of any length up to ten billion dollars are apart at any width" with test_tabs {
  set_time_limit(5m)
  play(() => {
    cast = new_cast()
    tab = cast.sam.open_tab("/savings")

    // The two take turns to grow, until each is a cent short of the limit.
    rounds: [(Int, Amount)] = [(1, 9_999.99), (1, 990_000), (1, 99_000_000), (10, 990_000_000)]
    for (count, amount) in rounds {
      for taker in [cast.eve, cast.dee] {
        for _ in 0..count { hand_over(cast.sam, pump("Pump"), taker, amount) }
        tab.reload()
        for width in [320, 375, 430, 500, 580, 660, 768, 860, 1_024, 1_280] {
          expect_figures_apart(tab, width)
        }
      }
    }

    expect figures(tab) == ["$9,999,999,999.99", "$9,999,999,999.99", "$19,999,999,999.98"]
  })
}

// ## The two lines under "To"

// A cell's words that have a line of smaller type below them.
pub const pairs = "td div:has(> small)"

// To the nearest pixel.
pub fn heights_of(tab: BrowserTab, selector: Str) -> List<F64> {
  tab.bounding_boxes(css(selector)).map(it => it.height.round())
}

fn pump_sold_and_casing_shared() -> Cast {
  cast = new_cast()
  casing_id = list_item(cast.sam, casing())
  hand_over(cast.sam, pump(), cast.dee, 9_000)
  ask(cast.gus, casing_id, exactly(10), 18_000)
  release(cast.sam, casing_id, 0, quantity: 10)
  move_clock(1m)
  cast
}

test "a taker's two lines are as close under To as under Went to, at any width" with test_tabs {
  set_time_limit(5m)
  play(() => {
    cast = pump_sold_and_casing_shared()
    yard = cast.sam.open_tab("/yard?closed=true")
    savings = [cast.sam.open_tab("/savings"), signed_in("admin").open_tab("/savings")]
    for width in [1_280, 390, 320] {
      yard.resize(width, 800)
      expect yard.texts(css("{pairs}:has(> span)")) == ["dee Dee Salvage"]
      expect heights_of(yard, "{pairs}:has(> span)") == [35.0]
      for tab in savings {
        tab.resize(width, 800)
        expect tab.texts(css("{releases} {pairs} > span")) == ["Gannet", "Dee Salvage"]
        expect tab.texts(css("{releases} {pairs} > small")) == ["gus", "dee"]
        expect heights_of(tab, "{releases} {pairs}") == [35.0, 35.0]
      }
    }
  })
}

test "a taker who is hidden from head office leaves only the field, on one line" with test_tabs {
  play(() => {
    cast = pump_sold_and_casing_shared()
    id = list_item(cast.sam, days: (14, 14))
    respond(cast.eve, id, 5_000)
    release(cast.sam, id, 0)
    tab = signed_in("admin").open_tab("/savings")
    tab.resize(390, 800)
    expect tab.is_visible("The company has saved or recovered $32,000 so far.")
    expect tab.texts(css("{releases} td:first-child"))
      == ["An item that stayed in its field", "Casing", "Triplex pump"]
    expect tab.texts(css("{releases} {pairs}")) == ["Red Mesa", "Gannet gus", "Dee Salvage dee"]
    expect heights_of(tab, "{releases} {pairs}") == [18.0, 35.0, 35.0]
  })
}

test "a search for a dealer's firm finds their release, with the firm over their name"
    with test_tabs {
  play(() => {
    tab = pump_sold_and_casing_shared().sam.open_tab("/savings")
    tab.type("Search", "Dee Salvage")
    expect becomes_true(5s, () => tab.texts(css("{releases} td:first-child")) == ["Triplex pump"])
    firm = tab.bounding_box(css("{releases} {pairs} > span", text: "Dee Salvage"))
    name = tab.bounding_box(css("{releases} {pairs} > small", text: "dee"))
    expect firm.y < name.y and not firm.overlaps(name)
    expect heights_of(tab, "{releases} {pairs}") == [35.0]
  })
}
