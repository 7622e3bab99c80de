import calls { Edit }
import test_tabs { css }
import server/scenarios { anonymous, kill, move_clock, start, stored_rows }
import ./account { joined, signed_in }
import ./cast {
  can_see, every_post, list_item, new_cast, page_of, pump, release, respond, response_call,
  take_back,
}
import ./form_filling { send_while_given }
import ./main { play }
import ./people { give_post, invited }

with scenarios

test "a listing reaches its own field, then the company, and then dealers" {
  play(() => {
    cast = new_cast()
    other_keeper = invited("kit", :storekeeper(cast.gannet))
    people = [
      cast.sam,
      cast.eve,
      cast.gus,
      other_keeper,
      signed_in("admin"),
      cast.dee,
      joined("new"),
    ]
    id = list_item(cast.sam, days: (2, 3))
    move_clock(2 * 24h - 1m)
    expect people.map(it => can_see(it, id)) == [true, true, false, false, false, false, false]
    move_clock(1m)
    expect people.map(it => can_see(it, id)) == [true, true, true, true, true, false, false]
    move_clock(3 * 24h - 1m)
    expect people.map(it => can_see(it, id)) == [true, true, true, true, true, false, false]
    move_clock(1m)
    expect people.map(it => can_see(it, id)) == [true, true, true, true, true, true, false]
    expect anonymous().send(Server.listings.one(id)) fails e and e.kind is :signed_out
    expect not can_see(cast.sam, "NONE-SUCH")
  })
}

test "someone who moves to another field loses sight of their old field's new listings" {
  play(() => {
    cast = new_cast()
    id = list_item(cast.sam, days: (2, 3))
    give_post(signed_in("admin"), "eve", :engineer(cast.gannet))
    expect not can_see(cast.eve, id)
  })
}

test "only a storekeeper lists an item" {
  play(() => {
    cast = new_cast()
    for person in [cast.eve, cast.dee, signed_in("admin"), joined("new")] {
      expect list_item(person) fails e and e.message == "Only a storekeeper can list an item."
    }
  })
}

test "an item is listed once, even if it's sent again after the server is killed" {
  play(() => {
    same_call = new_cast().sam.with_header("idempotency-key", "k1")
    id = list_item(same_call)
    kill()
    start([])
    expect list_item(same_call) == id
    expect scenarios.stored_rows("listings").size == 1
  })
}

test "an item is edited only by its storekeeper, and never under someone who is answering it" {
  play(() => {
    cast = new_cast()
    id = list_item(cast.sam)
    editing = Server.listings.update(id, Edit.of(pump(), pump("Half a pump")))
    expect cast.eve.send(editing) fails e and e.kind is :forbidden
    respond(cast.eve, id, 100)
    expect cast.sam.send(editing) fails e and e.message.starts_with("Someone is waiting")

    take_back(cast.eve, id)
    bid_from_old_screen = response_call(page_of(cast.dee, id), 900, note: "")
    expect cast.sam.send(editing).title == "Half a pump"
    expect cast.dee.send(bid_from_old_screen) fails e and e.code == "changed_elsewhere"
  })
}

// ## Through the page

test "a storekeeper lists pipe, and sees beforehand when it will reach each circle" with test_tabs {
  play(() => {
    tab = new_cast().sam.open_tab("/new")
    tab.type("What is it?", "Casing, 7 in")
    tab.type("Kind", "Pipe")
    tab.type("Condition", "Unused")
    tab.type("Quantity", "1200")
    tab.type("Counted in", "feet")
    tab.type("Where it's kept", "Rack C")
    tab.type("Days within your field", "400")
    tab.click("List it")
    expect tab.is_visible("Enter from 0 to 365 days.")

    tab.type("Days within your field", "10")
    tab.type("Then days within the company", "25")
    dates: List<Text> = [
      "Since Mar 1, 2027, 9:00 AM",
      "From Mar 11, 2027, 9:00 AM",
      "From Apr 5, 2027, 9:00 AM",
    ]
    expect tab.texts(css(".timeline small")) == dates
    tab.click("List it")
    expect tab.address().starts_with("/listings/") and tab.texts(css(".timeline small")) == dates
    expect tab.texts(css(".facts dd"))[..5] == ["Pipe", "1,200 feet", "Unused", "Rack C", "sam"]
    expect tab.is_visible("Field only") and tab.count(css(".rings .reached")) == 1
  })
}

test "a link to a listing shows nothing until it has reached the person's circle" with test_tabs {
  play(() => {
    cast = new_cast()
    tab = cast.gus.open_tab("/listings/{list_item(cast.sam, days: (1, 1))}")
    expect tab.texts(css("h1")) == ["There's no such listing, or it hasn't reached you yet."]
    move_clock(24h)
    tab.reload()
    expect tab.texts(css("h1")) == ["Triplex pump"] and tab.is_visible("Company-wide")
    expect tab.texts(css(".timeline .reached b")) == ["Red Mesa", "The whole company"]
    expect tab.count(css(".rings .reached")) == 2
  })
}

test "an item that stayed in its field shows the other circles as never reached" with test_tabs {
  play(() => {
    cast = new_cast()
    id = list_item(cast.sam, days: (1, 1))
    respond(cast.eve, id, 100)
    release(cast.sam, id, 0)
    move_clock(5 * 24h)
    tab = cast.sam.open_tab("/listings/{id}")
    expect tab.texts(css(".timeline small"))
      == ["Since Mar 1, 2027, 9:00 AM", "Never reached", "Never reached"]
  })
}

test "an item is listed only in the field that its form showed" with test_tabs {
  set_time_limit(5m)
  play(() => {
    cast = new_cast()
    posts = every_post(cast)
    now = posts[each(0..posts.size)]
    tab = cast.sam.open_tab("/new")
    tab.type("What is it?", "Drill pipe")
    tab.type("Kind", "Pipe")
    tab.type("Condition", "Unused")
    send_while_given(tab, "sam", now)
    expect stored_rows("listings").size == if now == :storekeeper(cast.mesa) { 1 } else { 0 }
  })
}
