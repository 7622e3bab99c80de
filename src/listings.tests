import server/scenarios { anonymous, kill, move_clock, start }
import ./account { joined, signed_in }
import ./cast { can_see, list_item, new_cast, pump }
import ./main { play }
import ./people { give_post, invited }

with scenarios

test "a listing reaches its own field, then the company, and then dealers" {
  play(() => {
    cast = new_cast()
    other_keeper = invited("kit", :storekeeper(cast.gannet))
    people = [
      cast.sam,
      cast.eve,
      cast.gus,
      other_keeper,
      signed_in("admin"),
      cast.dee,
      joined("new"),
    ]
    id = list_item(cast.sam, days: (2, 3))
    move_clock(2 * 24h - 1m)
    expect people.map(it => can_see(it, id)) == [true, true, false, false, false, false, false]
    move_clock(1m)
    expect people.map(it => can_see(it, id)) == [true, true, true, true, true, false, false]
    move_clock(3 * 24h - 1m)
    expect people.map(it => can_see(it, id)) == [true, true, true, true, true, false, false]
    move_clock(1m)
    expect people.map(it => can_see(it, id)) == [true, true, true, true, true, true, false]
    expect anonymous().send(Server.listings.one(id)) fails e and e.kind is :signed_out
    expect not can_see(cast.sam, "NONE-SUCH")
  })
}

test "someone who moves to another field loses sight of their old field's new listings" {
  play(() => {
    cast = new_cast()
    id = list_item(cast.sam, days: (2, 3))
    give_post("eve", :engineer(cast.gannet))
    expect not can_see(cast.eve, id)
  })
}

test "only a storekeeper lists an item" {
  play(() => {
    cast = new_cast()
    for person in [cast.eve, cast.dee, signed_in("admin"), joined("new")] {
      expect list_item(person) fails e and e.message == "Only a storekeeper can list an item."
    }
  })
}

test "an item is listed once, even if it's sent again after the server is killed" {
  play(() => {
    same_call = new_cast().sam.with_header("idempotency-key", "k1")
    id = list_item(same_call)
    kill()
    start([])
    expect list_item(same_call) == id
    expect scenarios.stored_rows("listings").size == 1
  })
}
