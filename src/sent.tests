import test_tabs { css }
import server/scenarios { move_clock }
import ./account { signed_in }
import ./cast {
  ask, casing, decline, exactly, list_item, new_cast, pump, release, respond, take_back, up_to,
}
import ./main { play }
import ./people { give_post, invited }

with scenarios

test "an engineer sees their latest request for each item, and what came of it" with test_tabs {
  play(() => {
    cast = new_cast()
    ids = ["Second", "Won", "Refused", "Not theirs"].map(title => list_item(cast.sam, pump(title)))
    respond(cast.gus, ids[0], 100)
    respond(cast.gus, ids[0], 150)
    respond(cast.eve, ids[0], 1)
    respond(cast.eve, ids[3], 1)
    respond(cast.gus, ids[1], 200)
    release(cast.sam, ids[1], 0, note: "Gate 2")
    move_clock(24h)
    respond(cast.gus, ids[2], 300)
    decline(cast.sam, ids[2], 0, "Too small")

    tab = cast.gus.open_tab("/sent")
    expect tab.texts(css("tbody a")) == ["Second", "Refused", "Won"]
    expect tab.texts(css("tbody td:nth-child(4)")) == ["$150", "$300", "$200"]
    expect tab.texts(css("tbody td:nth-child(5)")) == ["Waiting", "Declined", "Accepted"]
    expect tab.texts(css("tbody td:nth-child(6)")) == ["", "Too small", "Gate 2"]

    tab.visit("/")
    expect tab.texts(css(".cards li:has(.own) h2")) == ["Second"]
    expect tab.texts(css(".cards .own")) == ["Waiting"]
    expect cast.dee.open_tab("/sent").has_text(css("main"), "You haven't answered a listing yet.")

    // Someone who has come to oversee the listing sees their place, as they see everyone's.
    give_post(signed_in("admin"), "gus", :head_office)
    tab.reload()
    expect tab.texts(css(".cards .own")) == ["Number 2 in line"]
  })
}

test "the list keeps every accepted response, with what it got, as well as the latest"
    with test_tabs {
  play(() => {
    cast = new_cast()
    id = list_item(cast.sam, casing())
    ask(cast.eve, id, exactly(10), 18_000)
    release(cast.sam, id, 0, quantity: 10, note: "Gate 2")
    ask(cast.eve, id, exactly(5), 9_000)
    tab = cast.eve.open_tab("/sent")
    expect tab.texts(css("tbody td:nth-child(n+3)"))
      == ["5 joints", "$9,000", "Waiting", "", "10 joints", "$18,000", "Accepted", "Gate 2"]
    expect cast.eve.open_tab("/").texts(css(".cards .own")) == ["Waiting"]

    take_back(cast.eve, id)
    move_clock(1m)
    ask(cast.eve, id, up_to(110), 110_000)
    ask(invited("eli", :engineer(cast.mesa)), id, exactly(30), 60_000)
    release(cast.sam, id, 3, quantity: 30)
    release(cast.sam, id, 2, quantity: 80)
    tab.reload()
    expect tab.texts(css("tbody td:nth-child(n+3)"))
      == ["80 joints", "$80,000", "Accepted", "", "10 joints", "$18,000", "Accepted", "Gate 2"]
  })
}

test "an old request doesn't show a listing that's no longer in the person's circle" {
  play(() => {
    cast = new_cast()
    respond(cast.eve, list_item(cast.sam, days: (5, 5)), 100)
    give_post(signed_in("admin"), "eve", :dealer("Eve's Iron"))
    expect cast.eve.send(Server.sent.list()).is_empty()
  })
}
