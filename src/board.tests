import test_tabs { css }
import server/scenarios { TestClient, becomes_true, move_clock }
import ../share/items { Item }
import ./account { joined, signed_in }
import ./cast { ask, casing, exactly, list_item, new_cast, pump, release }
import ./main { play }
import ./people { invited }

with scenarios

const titles = ".cards h2"

test "each person's board has what has reached them, with their own field first" with test_tabs {
  play(() => {
    cast = new_cast()
    kit = invited("kit", :storekeeper(cast.gannet))
    _ = list_item(cast.sam, pump("Old pump"), days: (1, 1))
    _ = list_item(cast.sam, pump("Mesa pump"), days: (2, 9))
    _ = list_item(kit, pump("Gannet pump"), days: (2, 9))
    _ = list_item(cast.sam, pump("New pump"), days: (5, 9))
    move_clock(3 * 24h)

    eve = cast.eve.open_tab("/")
    expect eve.texts(css(titles)) == ["New pump", "Mesa pump", "Old pump", "Gannet pump"]
    expect eve.texts(css(".cards footer")) == [
      "Field only until Mar 6",
      "Company only until Mar 12",
      "Open to dealers since Mar 3",
      "Company only until Mar 12",
    ]
    expect eve.count(css(".badge", text: "Your field")) == 3
    expect cast.gus.open_tab("/").texts(css(titles)) == ["Gannet pump", "Mesa pump", "Old pump"]
    dee = cast.dee.open_tab("/")
    expect dee.texts(css(titles)) == ["Old pump"]
    expect dee.texts(css(".segmented button"))
      == ["All 1", "Pumps 1", "Valves 0", "Pipe 0", "Other 0"]

    newcomer = joined("new").open_tab("/")
    expect newcomer.has_text(css("main"), "once an admin has given you a post")
    expect newcomer.count(css(titles)) == 0
  })
}

test "a listing appears on an open board when its day comes" with test_tabs {
  play(() => {
    cast = new_cast()
    _ = list_item(cast.sam, days: (1, 5))
    tab = cast.gus.open_tab("/")
    expect tab.is_visible("Nothing is on offer to you yet. Listings appear here as they reach you.")
    move_clock(24h)
    expect becomes_true(10s, () => tab.is_visible("Triplex pump"))
  })
}

test "the board and the listing say what's left, and nothing else of a release" with test_tabs {
  play(() => {
    cast = new_cast()
    id = list_item(cast.sam, casing())
    tab = cast.dee.open_tab("/")
    expect tab.is_visible("120 joints · Unused")
    ask(cast.eve, id, exactly(100), 18_000)
    release(cast.sam, id, 0, quantity: 100)
    expect becomes_true(5s, () => tab.is_visible("20 of 120 joints left · Unused"))
    tab.click("Casing")
    expect tab.is_visible("20 of 120 joints left") and not tab.has_text(css("main"), "18,000")
    expect cast.dee.send(Server.board.browse("left", none, 1)).cards.is_empty()
  })
}

test "the board is searched by every word, and narrowed by kind" with test_tabs {
  play(() => {
    cast = new_cast()
    _ = list_item(cast.sam, Item {
      ..pump("Gate valve"),
      category: :valve,
      description: "Cameron, 6 in",
    })

    _ = list_item(cast.sam, Item { ..pump("Ball valve"), category: :valve })
    _ = list_item(cast.sam, Item { ..pump(), description: "With Cameron seals" })
    tab = cast.eve.open_tab("/")
    tab.type("Search", "CAMERON")
    expect tab.texts(css(titles)) == ["Triplex pump", "Gate valve"]
    tab.click("Valves 1")
    expect tab.texts(css(titles)) == ["Gate valve"]
    tab.type("Search", "ball cameron")
    expect tab.is_visible("Nothing that has reached you matches that.")
  })
}

test "the board's search finds a reference in lower case, and a field" with test_tabs {
  play(() => {
    cast = new_cast()
    id = list_item(cast.sam, casing())
    _ = list_item(cast.sam, pump("Triplex pump"))
    _ = list_item(invited("kit", :storekeeper(cast.gannet)), pump("Mud pump"))
    tab = cast.dee.open_tab("/")
    tab.type("Search", id.lower_ascii())
    expect tab.texts(css(titles)) == ["Casing"]
    tab.type("Search", "gannet pump")
    expect tab.texts(css(titles)) == ["Mud pump"]
    expect tab.texts(css(".segmented button"))
      == ["All 1", "Pumps 1", "Valves 0", "Pipe 0", "Other 0"]
  })
}

test "the second page starts where the first one ends, and there's none after it" with test_tabs {
  play(() => {
    sam = new_cast().sam
    for number in 1..=26 {
      _ = list_item(sam, pump("{number}"))
      move_clock(1s)
    }

    first = sam.send(Server.board.browse("", none, -5))
    expect first.cards.size == 24 and first.cards[23].title == "3" and first.page_count == 2
    expect sam.send(Server.board.browse("", none, 99)).cards.map(it => it.title) == ["2", "1"]

    tab = sam.open_tab("/")
    tab.click(css("main nav button", text: "2"))
    expect tab.texts(css(titles)) == ["2", "1"]
  })
}

test "each post is offered its own screens, and every link opens one" with test_tabs {
  set_time_limit(5m)
  play(() => {
    cast = new_cast()
    expect headings_by_nav(cast.sam) == ["Red Mesa yard", "Savings", "Surplus board"]
    expect headings_by_nav(cast.eve) == ["My requests", "Surplus board"]
    expect headings_by_nav(cast.dee) == ["My bids", "Surplus board"]
    expect headings_by_nav(signed_in("admin"))
      == ["All yards", "Savings", "People", "Fields", "Surplus board"]
  })
}

// Follows each link in the nav, and ends with the first.
fn headings_by_nav(person: TestClient) -> List<Text> {
  tab = person.open_tab("/")
  links = tab.texts(css("header nav a"))
  (links[1..] + links[..1]).map(link => {
    tab.click(css("header nav a", text: link))
    expect tab.texts(css("header nav [aria-current]")) == [link]
    tab.texts(css("h1")).join("")
  })
}
