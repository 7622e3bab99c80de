import tasks
import test_tabs { css }
import server/scenarios { TestClient, becomes_true, kill, move_clock, start }
import ./cast {
  add_photo, decline, list_item, new_cast, new_photo, page_of, remove_photo, respond, response_call,
  take_back, tiny_picture, withdraw,
}
import ./main { play }
import ./people { invited }
import ./photos

with scenarios

fn expect_kept(keeper: TestClient, id: Str, photo_id: Str) {
  expect remove_photo(keeper, id, photo_id) fails e and e.message.starts_with("Someone is waiting")
  expect keeper.get("/photos/{id}/{photo_id}").status() == 200
}

test "a photo stays while someone waits who responded when it was there" {
  play(() => {
    cast = new_cast()
    id = list_item(cast.sam)
    a = new_photo(cast.sam, id)
    respond(cast.dee, id, 9_000)
    (b, c) = (new_photo(cast.sam, id), new_photo(cast.sam, id))
    expect_kept(cast.sam, id, a)
    remove_photo(cast.sam, id, c)

    respond(cast.dee, id, 9_500)
    expect_kept(cast.sam, id, b)
    expect page_of(cast.dee, id).photo_ids == [copy a, copy b]

    take_back(cast.dee, id)
    for photo_id in [a, b] { remove_photo(cast.sam, id, photo_id) }
    expect page_of(cast.dee, id).photo_ids.is_empty()
  })
}

test "a photo stays until the last who had it stops waiting, even if the clock was set back" {
  play(() => {
    cast = new_cast()
    id = list_item(cast.sam, days: (5, 5))
    move_clock(1h)
    a = new_photo(cast.sam, id)
    move_clock(-30m)
    eli = invited("eli", :engineer(cast.mesa))
    for person in [copy cast.eve, copy eli] { respond(person, id, 100) }
    kill()
    start([])
    take_back(eli, id)
    expect_kept(cast.sam, id, a)
    decline(cast.sam, id, 0, "Too small")
    remove_photo(cast.sam, id, a)
  })
}

test "if a bid and the removal of its photo race, exactly one succeeds" {
  set_time_limit(5m)
  play(() => {
    cast = new_cast()
    id = list_item(cast.sam)
    a = new_photo(cast.sam, id)
    bid = response_call(page_of(cast.dee, id), 9_000, note: "")
    simulate(only: [], () => {
      replies = tasks.map_index(2, i => {
        if i == 0 {
          cast.sam.post_call(Server.photos.remove(id, a))
        } else {
          cast.dee.post_call(bid)
        }
      })

      expect replies.count(it => it.status() < 300) == 1
      page = page_of(cast.sam, id)
      expect (page.photo_ids.size, page.entries.size)
        == if replies[0].status() < 300 { (0, 0) } else { (1, 1) }
    })
  })
}

test "a storekeeper is told why a photo has to stay" with test_tabs {
  play(() => {
    cast = new_cast()
    id = list_item(cast.sam)
    add_photo(cast.sam, id)
    respond(cast.dee, id, 9_000)
    tab = cast.sam.open_tab("/listings/{id}")
    tab.click("Remove photo")
    tab.click("Remove it")
    expect tab.has_text(css("body"), "Someone is waiting who responded while this photo was here")
    expect tab.count(css(".gallery .photo")) == 1
  })
}

test "a photo reaches each circle with its listing, and outlasts a restart" {
  play(() => {
    cast = new_cast()
    (id, other) = (list_item(cast.sam, days: (1, 1)), list_item(cast.sam))
    add_photo(cast.sam, id)
    photo_id = copy page_of(cast.eve, id).photo_ids[0]
    kill()
    start([])
    people = [cast.eve, cast.gus, cast.dee]
    expect people.map(it => it.get("/photos/{id}/{photo_id}").status()) == [200, 404, 404]
    expect cast.dee.get("/photos/{other}/{photo_id}").status() == 404
    move_clock(24h - 1m)
    expect people.map(it => it.get("/photos/{id}/{photo_id}").status()) == [200, 404, 404]
    move_clock(1m)
    expect people.map(it => it.get("/photos/{id}/{photo_id}").status()) == [200, 200, 404]
    move_clock(24h - 1m)
    expect people.map(it => it.get("/photos/{id}/{photo_id}").status()) == [200, 200, 404]
    move_clock(1m)
    expect people.map(it => it.get("/photos/{id}/{photo_id}").status()) == [200, 200, 200]
  })
}

test "only the storekeeper adds or removes photos, which are pictures, and at most six" {
  play(() => {
    cast = new_cast()
    id = list_item(cast.sam)
    expect add_photo(cast.eve, id) fails e and e.kind is :forbidden
    expect add_photo(cast.sam, id, "<script>") fails e
      and e.message.starts_with("That isn't a JPEG")
    for _ in 0..6 { add_photo(cast.sam, id) }
    expect add_photo(cast.sam, id) fails e and e.message == "A listing can have up to 6 photos."

    removing = Server.photos.remove(id, page_of(cast.sam, id).photo_ids[0])
    expect cast.dee.send(removing) fails e and e.kind is :forbidden
    cast.sam.send(removing)
    expect page_of(cast.dee, id).photo_ids.size == 5
    withdraw(cast.sam, id, "Scrapped")
    expect add_photo(cast.sam, id) fails e and e.message == "This listing has been withdrawn."
  })
}

test "a storekeeper adds a photo, which is then on the board, and removes it" with test_tabs {
  set_time_limit(5m)
  play(() => {
    cast = new_cast()
    id = list_item(cast.sam)
    tab = cast.sam.open_tab("/listings/{id}")
    tab.add_file("notes.png", "image/png", "not a picture")
    tab.type(css("input[type=file]"), "notes.png")
    expect becomes_true(
      10s,
      () => tab.has_text(css("main"), "That isn't a picture that this browser can read."),
    )

    tab.add_file("pump.gif", "image/gif", tiny_picture())
    tab.type(css("input[type=file]"), "pump.gif")
    expect becomes_true(10s, () => tab.count(css(".gallery .photo")) == 1)
    address = "/photos/{id}/{page_of(cast.sam, id).photo_ids[0]}"
    expect cast.dee.get(address).header("content-type") == "image/jpeg"
    expect cast.dee.open_tab("/").attribute(css(".cards .photo"), "src") == address

    tab.click("Enlarge the photo")
    expect tab.attribute(css("dialog img"), "src") == address
    tab.click("Close")
    tab.click("Remove photo")
    tab.click("Remove it")
    expect tab.count(css(".gallery .photo")) == 0 and cast.dee.get(address).status() == 404
  })
}
