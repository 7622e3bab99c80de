// Several lists have cells with two lines, and they all have to look alike.
import test_tabs
import server/scenarios { TestClient }
import ./account { signed_in }
import ./cast { hand_over, list_item, new_cast, pump, respond }
import ./main { play }
import ./savings { heights_of, pairs }

with scenarios

test "a cell's two lines are spaced alike in every list, at any width" with test_tabs {
  set_time_limit(5m)
  play(() => {
    cast = new_cast()
    hand_over(cast.sam, pump("Sold"), cast.dee, 9_000)
    respond(cast.dee, list_item(cast.sam, pump("Wanted")), 100)
    admin = signed_in("admin")

    // Each list, with how many such cells it has.
    lists: [(TestClient, Str, Size)] = [
      (cast.sam, "/yard", 2),
      (cast.sam, "/yard?closed=true", 2),
      (cast.sam, "/savings", 1),
      (admin, "/yard", 2),
      (admin, "/yard?closed=true", 2),
      (admin, "/savings", 1),
      (admin, "/people", 5),
      (cast.dee, "/sent", 2),
    ]
    for (person, address, count) in lists {
      tab = person.open_tab(address)
      for width in [320, 390, 768, 1_024, 1_280] {
        tab.resize(width, 800)
        expect heights_of(tab, pairs) == List.filled(count, 35.0)
      }

      tab.close()
    }
  })
}
