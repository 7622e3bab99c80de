import test_tabs { css }
import server/scenarios { move_clock }
import ./account { signed_in }
import ./cast { decline, list_item, new_cast, pump, release, respond, take_back, withdraw }
import ./main { play }
import ./people { invited }

with scenarios

test "a yard has its field's listings, with those that need a decision first" with test_tabs {
  play(() => {
    cast = new_cast()
    (wanted, sold, scrapped) = (
      list_item(cast.sam, pump("Wanted")),
      list_item(cast.sam, pump("Sold")),
      list_item(cast.sam, pump("Scrapped")),
    )
    _ = list_item(invited("kit", :storekeeper(cast.gannet)), pump("Gannet's"))
    respond(cast.eve, wanted, 100)
    respond(cast.dee, wanted, 900)
    respond(cast.gus, wanted, 300)
    decline(cast.sam, wanted, 0, "Too small")
    respond(cast.dee, sold, 50)
    release(cast.sam, sold, 0)
    move_clock(24h)
    withdraw(cast.sam, scrapped, "Cracked")
    quiet = list_item(cast.sam, pump("Quiet"), days: (5, 5))
    respond(cast.eve, quiet, 10)
    take_back(cast.eve, quiet)

    tab = cast.sam.open_tab("/yard")
    expect tab.texts(css("tbody a")) == ["Wanted", "Quiet"]
    expect tab.texts(css("tbody tr:first-child td"))[1..]
      == ["Mar 1, 2027", "Open to dealers", "2", "gus Gannet", "$300"]
    expect tab.texts(css("nav .count")) == ["1"]
    tab.click("Closed")
    expect tab.texts(css("tbody a")) == ["Scrapped", "Sold"]
    expect tab.texts(css("tbody td:nth-child(n+4)")) == ["Withdrawn", "", "dee Dee Salvage", "$50"]

    office = signed_in("admin").send(Server.yard.list(false))
    expect office.rows.map(it => it.title) == ["Wanted", "Gannet's"]
    for other in [cast.eve, cast.dee] {
      expect other.send(Server.yard.list(false)) fails e and e.kind is :forbidden
    }
  })
}
