// A lot that several takers share. Unless a test says otherwise, it's 120 joints of casing.
import calls { Edit }
import tasks
import server/scenarios { TestClient, checkpoint }
import ../share/items { Item }
import ../share/payoffs { Totals }
import ../share/portions { Portion }
import ./cast {
  ask, casing, decline, exactly, fates_of, line_of, list_item, mail_to, new_cast, new_photo,
  page_of, release, remove_photo, response_call, take_back, totals_of, up_to,
}
import ./decisions
import ./listings
import ./main { play }
import ./people { invited }

with scenarios

fn portions_of(person: TestClient, id: Str) -> List<Portion> {
  page_of(person, id).entries.filter_map(it => it.got)
}

test "two fields and then a dealer share a lot, which stays open until the last goes" {
  play(() => {
    cast = new_cast()
    id = list_item(cast.sam, casing())
    ask(cast.eve, id, exactly(10), 18_000)
    ask(cast.gus, id, exactly(90), 162_000)
    ask(cast.dee, id, up_to(120), 60_000)
    since = checkpoint()
    release(cast.sam, id, 0, quantity: 10)
    expect page_of(cast.sam, id).left == 110 and line_of(cast.sam, id) == ["gus", "dee"]
    expect mail_to("eve", since) == ["Your request was accepted: Casing"]
    expect mail_to("gus", since).is_empty() and mail_to("dee", since).is_empty()

    expect release(cast.sam, id, 2, quantity: 110) fails e
      and e.message.starts_with("A company request is waiting")
    release(cast.sam, id, 1, quantity: 90)
    expect page_of(cast.sam, id).left == 20 and page_of(cast.sam, id).closed_at is none
    release(cast.sam, id, 2, quantity: 20)
    expect portions_of(cast.dee, id) == [Portion { quantity: 20, amount: 10_000 }]
    expect page_of(cast.sam, id).closed_at is not none
    expect totals_of(cast.sam) == Totals { saved: 180_000, recovered: 10_000 }
    expect ["eve", "gus", "dee"].map(name => mail_to(name, since).size) == [1, 1, 1]
  })
}

test "the line goes by value per unit, and whoever is left is told when the last goes" {
  play(() => {
    cast = new_cast()
    (gil, gia) = (invited("gil", :engineer(cast.gannet)), invited("gia", :engineer(cast.gannet)))
    id = list_item(cast.sam, casing())
    ask(cast.gus, id, up_to(90), 162_000)
    ask(gil, id, exactly(50), 100_000)
    ask(gia, id, exactly(5), 9_000)
    expect line_of(cast.sam, id) == ["gil", "gus", "gia"]

    since = checkpoint()
    release(cast.sam, id, 1, quantity: 50)
    release(cast.sam, id, 0, quantity: 70)
    expect portions_of(cast.gus, id) == [Portion { quantity: 70, amount: 126_000 }]
    expect fates_of(cast.sam, id) == [:accepted, :accepted, :outranked]
    expect mail_to("gia", since) == ["The item went to someone else: Casing"]
    expect totals_of(cast.sam) == Totals { saved: 226_000 }
  })
}

test "a third of a cent wins a place in line, and a share is rounded up" {
  play(() => {
    cast = new_cast()
    rex = invited("rex", :dealer("Rex Iron"))
    id = list_item(cast.sam, Item { ..casing(), title: "Valves", quantity: 3, unit: :units })
    ask(cast.eve, id, exactly(2), 9_000)
    ask(cast.dee, id, exactly(1), 3_333.33)
    ask(rex, id, up_to(3), 10_000)
    expect line_of(cast.sam, id) == ["eve", "rex", "dee"]
    release(cast.sam, id, 0, quantity: 2)
    release(cast.sam, id, 2, quantity: 1)
    expect portions_of(rex, id) == [Portion { quantity: 1, amount: 3_333.34 }]
    expect totals_of(cast.sam) == Totals { saved: 9_000, recovered: 3_333.34 }
  })
}

test "if two storekeepers release to the same response at once, it counts once" {
  set_time_limit(5m)
  play(() => {
    cast = new_cast()
    keepers = [copy cast.sam, invited("sue", :storekeeper(cast.mesa))]
    id = list_item(cast.sam, casing())
    ask(cast.eve, id, exactly(50), 90_000)
    ask(cast.gus, id, up_to(90), 162_000)
    simulate(only: [], () => {
      // The first of these leaves enough to be given twice, and the second closes the listing.
      for call in [
        Server.decisions.release(id, 0, 50, ""),
        Server.decisions.release(id, 1, 70, ""),
      ] {
        replies = tasks.map(keepers, keeper => keeper.post_call(call))
        expect replies.map(it => it.status()).sorted() == [200, 400]
      }

      expect portions_of(cast.sam, id)
        == [Portion { quantity: 50, amount: 90_000 }, Portion { quantity: 70, amount: 126_000 }]
      expect totals_of(cast.sam) == Totals { saved: 216_000 }
    })
  })
}

test "an accepted response is final, and its author may ask again within their 20" {
  play(() => {
    cast = new_cast()
    id = list_item(cast.sam, casing())
    ask(cast.eve, id, exactly(10), 18_000)
    release(cast.sam, id, 0, quantity: 10, note: "Gate 2")
    ask(cast.eve, id, exactly(5), 9_000)
    take_back(cast.eve, id)
    expect take_back(cast.eve, id) fails e
      and e.message == "You have nothing waiting on this listing."
    final = "That response has already been accepted."
    expect decline(cast.sam, id, 0, "Too late") fails e and e.message == final
    expect release(cast.sam, id, 0, quantity: 10) fails e and e.message == final
    expect fates_of(cast.eve, id) == [:accepted, :taken_back] and page_of(cast.eve, id).left == 110

    for _ in 2..20 { ask(cast.eve, id, exactly(1), 100) }
    expect ask(cast.eve, id, exactly(1), 100) fails e and e.message.contains("20 times")
  })
}

test "a quantity is from 1 to what's left, even in a call that skips the page" {
  play(() => {
    cast = new_cast()
    id = list_item(cast.sam, casing())
    page = page_of(cast.dee, id)
    ask(cast.eve, id, exactly(10), 18_000)
    release(cast.sam, id, 0, quantity: 10)
    for want in [exactly(120), up_to(111)] {
      expect cast.dee.send(response_call(page, 900, want: want, note: "")) fails e
        and e.message == "Only 110 joints are left."
    }

    fitting = cast.dee.new_call(response_call(page, 900, want: exactly(110), note: ""))
    for (quantity, status) in [("0", 400), ("2.5", 400), ("-1", 400), ("110", 200)] {
      body = fitting.body.replace(`"quantity":110`, `"quantity":` + quantity)
      expect cast.dee.post("/_calls/responses/send", body).status() == status
    }
  })
}

test "if a response is changed as it's released, its author doesn't end up with both" {
  set_time_limit(5m)
  play(() => {
    cast = new_cast()
    id = list_item(cast.sam, casing())
    ask(cast.eve, id, exactly(10), 18_000)
    page = page_of(cast.eve, id)
    simulate(only: [], () => {
      replies = tasks.map_index(2, i => {
        if i == 0 {
          cast.sam.post_call(Server.decisions.release(id, 0, 10, ""))
        } else {
          cast.eve.post_call(response_call(page, 27_000, want: exactly(15), note: "A few more"))
        }
      })

      if replies[0].status() == 200 {
        expect replies[1].contains("just been accepted") and fates_of(cast.sam, id) == [:accepted]
      } else {
        expect fates_of(cast.sam, id) == [:taken_back, :waiting]
      }
    })
  })
}

test "after a release, the item can't be edited, and the photos that its taker had stay" {
  play(() => {
    cast = new_cast()
    id = list_item(cast.sam, casing(), days: (14, 30))
    earlier = new_photo(cast.sam, id)
    ask(cast.eve, id, exactly(10), 18_000)
    later = new_photo(cast.sam, id)
    release(cast.sam, id, 0, quantity: 10)
    for edited in [Item { ..casing(), quantity: 200 }, Item { ..casing(), description: "Bent" }] {
      expect cast.sam.send(Server.listings.update(id, Edit.of(casing(), edited))) fails e
        and e.message.starts_with("Some of this lot has been released")
    }

    expect remove_photo(cast.sam, id, earlier) fails e
      and e.message.starts_with("Some of this lot has gone")
    remove_photo(cast.sam, id, later)
    expect page_of(cast.eve, id).photo_ids == [earlier]
  })
}
