import test_tabs { css }
import server/scenarios { move_clock }
import ./account { signed_in }
import ./cast {
  ask, casing, decline, exactly, list_item, new_cast, pump, release, respond, take_back, up_to,
  withdraw,
}
import ./main { play }
import ./people { invited }

with scenarios

test "a yard has its field's listings, with those that need a decision first" with test_tabs {
  play(() => {
    cast = new_cast()
    (wanted, sold, scrapped) = (
      list_item(cast.sam, pump("Wanted")),
      list_item(cast.sam, pump("Sold")),
      list_item(cast.sam, pump("Scrapped")),
    )
    _ = list_item(invited("kit", :storekeeper(cast.gannet)), pump("Gannet's"))
    respond(cast.eve, wanted, 100)
    respond(cast.dee, wanted, 900)
    respond(cast.gus, wanted, 300)
    decline(cast.sam, wanted, 0, "Too small")
    respond(cast.dee, sold, 50)
    release(cast.sam, sold, 0)
    move_clock(24h)
    withdraw(cast.sam, scrapped, "Cracked")
    quiet = list_item(cast.sam, pump("Quiet"), days: (5, 5))
    respond(cast.eve, quiet, 10)
    take_back(cast.eve, quiet)

    tab = cast.sam.open_tab("/yard")
    expect tab.texts(css("tbody a")) == ["Wanted", "Quiet"]
    expect tab.texts(css("tbody tr:first-child td"))[1..]
      == ["Mar 1, 2027", "Open to dealers", "2", "gus Gannet", "$300"]
    expect tab.texts(css("nav .count")) == ["1"]
    tab.click("Closed")
    expect tab.texts(css("tbody a")) == ["Scrapped", "Sold"]
    expect tab.texts(css("tbody td:nth-child(n+4)")) == ["Withdrawn", "", "dee Dee Salvage", "$50"]

    office = signed_in("admin").send(Server.yard.list(false))
    expect office.rows.map(it => it.title) == ["Wanted", "Gannet's"]
    for other in [cast.eve, cast.dee] {
      expect other.send(Server.yard.list(false)) fails e and e.kind is :forbidden
    }
  })
}

test "a shared lot shows what's left and who is next, and then its releases and their total"
    with test_tabs {
  play(() => {
    cast = new_cast()
    id = list_item(cast.sam, casing())
    ask(cast.eve, id, exactly(10), 18_000)
    ask(cast.gus, id, exactly(90), 162_000)
    ask(cast.dee, id, up_to(120), 60_000)
    release(cast.sam, id, 0, quantity: 10)
    release(cast.sam, id, 1, quantity: 90)
    tab = cast.sam.open_tab("/yard")
    expect tab.texts(css("tbody td:first-child small")) == ["{id} · 20 of 120 joints left"]
    expect tab.texts(css("tbody td:nth-child(n+4)")) == ["1", "dee Dee Salvage", "$60,000"]

    release(cast.sam, id, 2, quantity: 20)
    tab.click("Closed")
    expect tab.texts(css("tbody td:nth-child(n+4)")) == ["3 releases", "$190,000"]
  })
}

test "an open lot that nobody is waiting for names no taker and no value, even after a release"
    with test_tabs {
  play(() => {
    cast = new_cast()
    id = list_item(cast.sam, casing())
    ask(cast.eve, id, exactly(10), 18_000)
    release(cast.sam, id, 0, quantity: 10)
    tab = cast.sam.open_tab("/yard")
    expect tab.texts(css("tbody td:first-child small")) == ["{id} · 110 of 120 joints left"]
    expect tab.texts(css("tbody td:nth-child(n+4)")) == ["", "Nobody yet", ""]
    expect tab.texts(css("header nav [aria-current]")) == ["My yard"]
  })
}

test "a lot whose rest was withdrawn shows its one taker, and a total can pass the largest amount"
    with test_tabs {
  play(() => {
    cast = new_cast()
    for takers in 1..=2 {
      id = list_item(cast.sam, casing())
      for number in 0..takers {
        ask(cast.eve, id, exactly(10), 1_000_000_000)
        release(cast.sam, id, number, quantity: 10)
      }

      withdraw(cast.sam, id, "Back in service")
      move_clock(1m)
    }

    expect cast.sam.open_tab("/yard?closed=true").texts(css("tbody td:nth-child(n+4)"))
      == ["2 releases", "$2,000,000,000", "eve Red Mesa", "$1,000,000,000"]
  })
}
