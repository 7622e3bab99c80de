// Each test plays a scene twice, changing only a secret. The outsiders then try every query and
// mutation, and it fails if they're sent anything different, even a count or a refusal.
import calls { Edit, Upload }
import server/scenarios { TestClient, anonymous, move_clock }
import server/two_worlds
import ../share/items { Item }
import ./account { signed_in }
import ./cast {
  ask, casing, exactly, list_item, new_cast, page_of, pump, release, respond, response_call,
  take_back, tiny_picture, up_to,
}
import ./listings { Offer }
import ./main { play }
import ./people { Invitation, account_of, give_post, invited }
import ./photos
import ./decisions

with scenarios

// two_worlds can't make up a file, so the scenes send this call themselves.
fn try_photo(outsiders: [TestClient], id: Str) {
  photo = Upload<5_000_000> {
    client_file_name: "a.gif",
    client_content_type: "image/gif",
    bytes: tiny_picture(),
  }

  for outsider in outsiders {
    expect outsider.post_call(Server.photos.add(id, photo)).status() >= 400
  }
}

test "nobody can tell that a listing exists before it reaches their circle" {
  set_time_limit(10m)
  two_worlds.run(play, worlds => {
    cast = new_cast()
    outsiders = [
      invited("kit", :storekeeper(cast.gannet)),
      copy cast.gus,
      copy cast.dee,
      signed_in("admin"),
    ]
    _ = list_item(cast.sam, pump("Open pump"))
    reply = worlds.secretly(owner: cast.sam, outsiders: outsiders, () => {
      cast.sam.post_call(Server.listings.add(cast.mesa, Offer { item: pump("Secret pump") }))
    })

    try_photo(outsiders, reply.text_at(""))
  })
}

test "a dealer can't tell that anyone else has bid or asked" {
  set_time_limit(10m)
  two_worlds.run(play, worlds => {
    cast = new_cast()
    (id, rival) = (list_item(cast.sam), invited("rex", :dealer("Rex Iron")))
    _ = worlds.secretly(owner: cast.sam, outsiders: [cast.dee], () => {
      respond(cast.eve, id, 700)
      rival.post_call(response_call(page_of(rival, id), 9_000, note: "Cash"))
    })

    respond(cast.dee, id, 400)
    take_back(cast.dee, id)
    respond(cast.dee, id, 500)
    try_photo([cast.dee], id)
  })
}

test "an engineer can't tell what a dealer has bid" {
  set_time_limit(10m)
  two_worlds.run(play, worlds => {
    cast = new_cast()
    id = list_item(cast.sam)
    _ = worlds.secretly(owner: cast.sam, outsiders: [cast.eve], () => {
      cast.dee.post_call(response_call(page_of(cast.dee, id), 9_000, note: "Cash"))
    })

    respond(cast.eve, id, 400)
    take_back(cast.eve, id)
    respond(cast.eve, id, 500)
    try_photo([cast.eve], id)
  })
}

test "a dealer who has become an engineer can't tell that their old bid has been beaten" {
  set_time_limit(10m)
  two_worlds.run(play, worlds => {
    cast = new_cast()
    (kept, dropped) = (list_item(cast.sam), list_item(cast.sam))
    rival = invited("rex", :dealer("Rex Iron"))
    for id in [copy kept, copy dropped] { respond(cast.dee, id, 400) }
    give_post(signed_in("admin"), "dee", :engineer(cast.mesa))
    _ = worlds.secretly(owner: cast.sam, outsiders: [cast.dee], () => {
      respond(rival, dropped, 9_000)
      rival.post_call(response_call(page_of(rival, kept), 9_000, note: "Cash"))
    })

    take_back(cast.dee, dropped)
    try_photo([cast.dee], kept)
  })
}

test "an engineer can't tell what a request from a closer circle says" {
  set_time_limit(10m)
  two_worlds.run(play, worlds => {
    cast = new_cast()
    id = list_item(cast.sam)
    page = page_of(cast.eve, id)
    _ = worlds.secretly_either(
      owner: cast.sam,
      outsiders: [cast.gus],
      () => cast.eve.post_call(response_call(page, 10, note: "A seal")),
      () => cast.eve.post_call(response_call(page, 90_000, note: "A whole new pump")),
    )

    respond(cast.gus, id, 400)
    take_back(cast.gus, id)
    respond(cast.gus, id, 500)
    try_photo([cast.gus], id)
  })
}

test "an engineer can't tell that a rival has asked, or for how much" {
  set_time_limit(10m)
  against_a_lower_request = each(false, true)
  two_worlds.run(play, worlds => {
    cast = new_cast()
    (id, rival) = (list_item(cast.sam), invited("gil", :engineer(cast.gannet)))
    page = page_of(rival, id)
    higher = response_call(page, 41_873.55)
    if against_a_lower_request {
      _ = worlds.secretly_either(
        owner: cast.sam,
        outsiders: [cast.gus],
        () => rival.post_call(higher),
        () => rival.post_call(response_call(page, 10_000)),
      )
    } else {
      _ = worlds.secretly(owner: cast.sam, outsiders: [cast.gus], () => rival.post_call(higher))
    }

    respond(cast.gus, id, 41_500)
    respond(cast.gus, id, 42_000)
    take_back(cast.gus, id)
    respond(cast.gus, id, 41_500)
    try_photo([cast.gus], id)
  })
}

test "only those who oversee a listing can tell that a response is marked" {
  set_time_limit(10m)
  two_worlds.run(play, worlds => {
    (cast, admin) = (new_cast(), signed_in("admin"))
    outsiders = [invited("kit", :storekeeper(cast.gannet)), copy cast.gus]
    id = list_item(cast.sam)
    respond(cast.dee, id, 9_000)
    dealer = account_of(admin, "dee")
    unplacing = Server.people.set_post(dealer.id, Edit.of(dealer.post, :unplaced))
    _ = worlds.secretly(owner: cast.sam, outsiders: outsiders, () => admin.post_call(unplacing))
    respond(cast.gus, id, 400)
    take_back(cast.gus, id)
    respond(cast.gus, id, 500)
    try_photo(outsiders, id)
  })
}

test "nobody outside a field can tell what was released within it, however long they wait" {
  set_time_limit(10m)
  two_worlds.run(play, worlds => {
    cast = new_cast()
    outsiders = [invited("hal", :head_office), copy cast.gus, copy cast.dee]
    _ = list_item(cast.sam, pump("Open pump"))
    id = list_item(cast.sam, days: (1, 1))
    _ = worlds.secretly_either(
      owner: cast.sam,
      outsiders: outsiders,
      () => cast.sam.post_call(Server.listings.update(id, Edit.of(pump(), pump("Mud pump")))),
      () => cast.sam.post_call(Server.listings.update(id, Edit.of(pump(), pump("Fire pump")))),
    )

    respond(cast.eve, id, 700)
    release(cast.sam, id, 0)
    move_clock(3 * 24h)
    try_photo(outsiders, id)
  })
}

test "engineers and dealers can't tell who took some of a lot, or for how much" {
  set_time_limit(10m)
  two_worlds.run(play, worlds => {
    cast = new_cast()
    outsiders = [copy cast.gus, copy cast.dee]
    (id, eli) = (list_item(cast.sam, casing()), invited("eli", :engineer(cast.mesa)))
    (by_eve, by_eli) = (page_of(cast.eve, id), page_of(eli, id))
    _ = worlds.secretly_either(
      owner: cast.sam,
      outsiders: outsiders,
      () => cast.eve.post_call(response_call(by_eve, 18_000, want: exactly(10), note: "Well 12")),
      () => eli.post_call(response_call(by_eli, 5_000, want: up_to(10), note: "Well 7")),
    )

    release(cast.sam, id, 0, quantity: 10)
    ask(cast.gus, id, exactly(90), 162_000)
    take_back(cast.gus, id)
    ask(cast.gus, id, up_to(110), 162_000)
    try_photo(outsiders, id)
  })
}

test "head office can't tell how many were released, or to whom, before a listing reaches it" {
  set_time_limit(10m)
  two_worlds.run(play, worlds => {
    cast = new_cast()
    outsiders = [invited("hal", :head_office)]
    _ = list_item(cast.sam, pump("Open pump"))
    (id, eli) =
      (list_item(cast.sam, casing(), days: (14, 30)), invited("eli", :engineer(cast.mesa)))
    _ = worlds.secretly_either(
      owner: cast.sam,
      outsiders: outsiders,
      () => {
        ask(cast.eve, id, exactly(10), 18_000)
        cast.sam.post_call(Server.decisions.release(id, 0, 10, ""))
      },
      () => {
        ask(eli, id, exactly(70), 18_000)
        cast.sam.post_call(Server.decisions.release(id, 0, 70, ""))
      },
    )

    try_photo(outsiders, id)
  })
}

test "head office can't tell what kind of item was released before its listing reaches it" {
  set_time_limit(10m)
  two_worlds.run(play, worlds => {
    cast = new_cast()
    outsiders = [invited("hal", :head_office)]
    _ = list_item(cast.sam, pump("Open pump"))
    id = list_item(cast.sam, casing(), days: (14, 30))
    (valves, other) = (Item { ..casing(), category: :valve }, Item { ..casing(), category: :other })
    _ = worlds.secretly_either(
      owner: cast.sam,
      outsiders: outsiders,
      () => cast.sam.post_call(Server.listings.update(id, Edit.of(casing(), valves))),
      () => cast.sam.post_call(Server.listings.update(id, Edit.of(casing(), other))),
    )

    ask(cast.eve, id, exactly(10), 18_000)
    release(cast.sam, id, 0, quantity: 10)
    try_photo(outsiders, id)
  })
}

test "only an admin can tell what a member's email address is" {
  set_time_limit(10m)
  two_worlds.run(play, worlds => {
    (admin, outsiders) = (signed_in("admin"), [invited("bo"), anonymous()])
    _ = worlds.secretly_either(
      owner: admin,
      outsiders: outsiders,
      () => admin.post_call(Server.people.invite(Invitation {
        name: "Ann",
        email: "ann@example.com",
        post: :unplaced,
      })),
      () => admin.post_call(Server.people.invite(Invitation {
        name: "Ann",
        email: "amy@example.com",
        post: :unplaced,
      })),
    )
    try_photo(outsiders, "NONE-SUCH")
  })
}
