// A lot that several takers share. Unless a test says otherwise, it's 120 joints of casing.
import tasks
import server/scenarios { TestClient, checkpoint }
import ../share/items { Item }
import ../share/payoffs { Totals }
import ../share/portions { Portion }
import ./cast {
  ask, casing, exactly, fates_of, line_of, list_item, mail_to, new_cast, page_of, release,
  totals_of, up_to,
}
import ./decisions
import ./main { play }
import ./people { invited }

with scenarios

fn portions_of(person: TestClient, id: Str) -> List<Portion> {
  page_of(person, id).entries.filter_map(it => it.got)
}

test "two fields and then a dealer share a lot, which stays open until the last goes" {
  play(() => {
    cast = new_cast()
    id = list_item(cast.sam, casing())
    ask(cast.eve, id, exactly(10), 18_000)
    ask(cast.gus, id, exactly(90), 162_000)
    ask(cast.dee, id, up_to(120), 60_000)
    since = checkpoint()
    release(cast.sam, id, 0, quantity: 10)
    expect page_of(cast.sam, id).left == 110 and line_of(cast.sam, id) == ["gus", "dee"]
    expect mail_to("eve", since) == ["Your request was accepted: Casing"]
    expect mail_to("gus", since).is_empty() and mail_to("dee", since).is_empty()

    expect release(cast.sam, id, 2, quantity: 110) fails e
      and e.message.starts_with("A company request is waiting")
    release(cast.sam, id, 1, quantity: 90)
    expect page_of(cast.sam, id).left == 20 and page_of(cast.sam, id).closed_at is none
    release(cast.sam, id, 2, quantity: 20)
    expect portions_of(cast.dee, id) == [Portion { quantity: 20, amount: 10_000 }]
    expect page_of(cast.sam, id).closed_at is not none
    expect totals_of(cast.sam) == Totals { saved: 180_000, recovered: 10_000 }
    expect ["eve", "gus", "dee"].map(name => mail_to(name, since).size) == [1, 1, 1]
  })
}

test "the line goes by value per unit, and whoever is left is told when the last goes" {
  play(() => {
    cast = new_cast()
    (gil, gia) = (invited("gil", :engineer(cast.gannet)), invited("gia", :engineer(cast.gannet)))
    id = list_item(cast.sam, casing())
    ask(cast.gus, id, up_to(90), 162_000)
    ask(gil, id, exactly(50), 100_000)
    ask(gia, id, exactly(5), 9_000)
    expect line_of(cast.sam, id) == ["gil", "gus", "gia"]

    since = checkpoint()
    release(cast.sam, id, 1, quantity: 50)
    release(cast.sam, id, 0, quantity: 70)
    expect portions_of(cast.gus, id) == [Portion { quantity: 70, amount: 126_000 }]
    expect fates_of(cast.sam, id) == [:accepted, :accepted, :outranked]
    expect mail_to("gia", since) == ["The item went to someone else: Casing"]
    expect totals_of(cast.sam) == Totals { saved: 226_000 }
  })
}

test "a third of a cent wins a place in line, and a share is rounded up" {
  play(() => {
    cast = new_cast()
    rex = invited("rex", :dealer("Rex Iron"))
    id = list_item(cast.sam, Item { ..casing(), title: "Valves", quantity: 3, unit: :units })
    ask(cast.eve, id, exactly(2), 9_000)
    ask(cast.dee, id, exactly(1), 3_333.33)
    ask(rex, id, up_to(3), 10_000)
    expect line_of(cast.sam, id) == ["eve", "rex", "dee"]
    release(cast.sam, id, 0, quantity: 2)
    release(cast.sam, id, 2, quantity: 1)
    expect portions_of(rex, id) == [Portion { quantity: 1, amount: 3_333.34 }]
    expect totals_of(cast.sam) == Totals { saved: 9_000, recovered: 3_333.34 }
  })
}

test "if two storekeepers release to the same response at once, it counts once" {
  set_time_limit(5m)
  play(() => {
    cast = new_cast()
    keepers = [copy cast.sam, invited("sue", :storekeeper(cast.mesa))]
    id = list_item(cast.sam, casing())
    ask(cast.eve, id, exactly(50), 90_000)
    ask(cast.gus, id, up_to(90), 162_000)
    simulate(only: [], () => {
      // The first of these leaves enough to be given twice, and the second closes the listing.
      for call in [
        Server.decisions.release(id, 0, 50, ""),
        Server.decisions.release(id, 1, 70, ""),
      ] {
        replies = tasks.map(keepers, keeper => keeper.post_call(call))
        expect replies.map(it => it.status()).sorted() == [200, 400]
      }

      expect portions_of(cast.sam, id)
        == [Portion { quantity: 50, amount: 90_000 }, Portion { quantity: 70, amount: 126_000 }]
      expect totals_of(cast.sam) == Totals { saved: 216_000 }
    })
  })
}
