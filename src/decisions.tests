import calls { Seen }
import tasks
import server/scenarios { kill, move_clock, start }
import ./account { signed_in }
import ./cast {
  can_see, decline, every_post, fates_of, line_of, list_item, new_cast, page_of, pump, release,
  respond, response_call, take_back, withdraw,
}
import ./main { play }
import ./people { account_of, give_post, invited, shut_out }
import ./board
import ./listings
import ./yard

with scenarios

test "an item goes to a dealer only once every company request has been declined" {
  play(() => {
    cast = new_cast()
    id = list_item(cast.sam)
    respond(cast.dee, id, 90_000)
    respond(cast.gus, id, 200)
    respond(cast.eve, id, 100)
    for request in [2, 1] {
      expect release(cast.sam, id, 0) fails e
        and e.message.starts_with("A company request is waiting")
      decline(cast.sam, id, request, "Wrong pressure class")
    }

    release(cast.sam, id, 0)
    kill()
    start([])
    expect fates_of(cast.sam, id) == [:accepted, :declined, :declined]
    verdict = page_of(cast.gus, id).entries[0].verdict
    expect verdict?.words == "Wrong pressure class" and verdict?.by == "sam"
  })
}

test "a request doesn't get the item once its author has become a dealer" {
  play(() => {
    cast = new_cast()
    id = list_item(cast.sam, days: (0, 30))
    respond(cast.eve, id, 500)
    respond(cast.gus, id, 900)
    give_post(signed_in("admin"), "eve", :dealer("Eve Scrap"))
    expect release(cast.sam, id, 0) fails e and e.message.starts_with("eve is now a dealer")
    decline(cast.sam, id, 0, "No longer with us")
    release(cast.sam, id, 1)
    expect fates_of(cast.sam, id) == [:declined, :accepted]
  })
}

test "an item isn't released to someone who has been disabled" {
  play(() => {
    cast = new_cast()
    id = list_item(cast.sam)
    respond(cast.eve, id, 42_000)
    respond(cast.gus, id, 38_000)
    shut_out(signed_in("admin"), "eve")
    expect release(cast.sam, id, 0) fails e and e.message.starts_with("eve's account is disabled")
    expect fates_of(cast.sam, id) == [:waiting, :waiting]
  })
}

test "an item is released only to someone who can then open its listing" {
  set_time_limit(5m)
  play(() => {
    (cast, admin) = (new_cast(), signed_in("admin"))
    id = list_item(cast.sam, days: each((0, 0), (0, 5), (5, 5)))
    respond(cast.eve, id, 100)
    posts = every_post(cast)
    post = posts[each(0..posts.size)]
    give_post(admin, "eve", post)
    if each(false, true) { shut_out(admin, "eve") }

    can_open = cast.eve.post_call(Server.listings.one(id)).status() == 200
    reply = cast.sam.post_call(Server.decisions.release(id, 0, 1, ""))
    expect reply.status() == if can_open and post is not :dealer(_) { 200 } else { 400 }
  })
}

test "if a release and the disabling of its taker race, the release succeeds or says why not" {
  set_time_limit(5m)
  play(() => {
    (cast, admin) = (new_cast(), signed_in("admin"))
    id = list_item(cast.sam)
    respond(cast.eve, id, 100)
    disabling = Server.people.set_disabled(account_of(admin, "eve").id, true)
    simulate(only: [], () => {
      replies = tasks.map_index(2, i => {
        if i == 0 {
          cast.sam.post_call(Server.decisions.release(id, 0, 1, ""))
        } else {
          admin.post_call(disabling)
        }
      })

      expect replies[1].status() == 200
      if replies[0].status() == 200 {
        expect fates_of(cast.sam, id) == [:accepted]
      } else {
        expect replies[0].contains("is disabled") and fates_of(cast.sam, id) == [:waiting]
      }
    })
  })
}

test "nobody is declined without a reason, even by a call that skips the page" {
  play(() => {
    cast = new_cast()
    id = list_item(cast.sam)
    respond(cast.eve, id, 100)
    for reason in ["", `,"reason":""`, `,"reason":" \n\u00a0"`] {
      body = `{"id":"` + id + `","number":0` + reason + `}`
      expect cast.sam.post("/_calls/decisions/decline", body).status() == 400
    }

    expect line_of(cast.sam, id) == ["eve"]
  })
}

test "an item goes to the first in line, once, and that ends the other responses" {
  play(() => {
    cast = new_cast()
    id = list_item(cast.sam)
    respond(cast.gus, id, 9_000)
    respond(cast.eve, id, 100)
    expect release(cast.sam, id, 0) fails e and e.message.starts_with("Another response is ahead")
    expect release(cast.sam, id, 2) fails e and e.message == "There's no such response."
    release(cast.sam, id, 1)
    expect fates_of(cast.sam, id) == [:outranked, :accepted] and line_of(cast.sam, id).is_empty()

    closed = "This item has already been released."
    expect release(cast.sam, id, 0) fails e and e.message == closed
    expect decline(cast.sam, id, 0, "Too late") fails e and e.message == closed
    expect respond(cast.dee, id, 100) fails e and e.message == closed
    expect take_back(cast.eve, id) fails e and e.message == closed
    expect cast.gus.send(Server.board.browse("", none, 1)).cards.is_empty()
  })
}

test "a bid that has been lowered can't be accepted at its old price" {
  play(() => {
    cast = new_cast()
    id = list_item(cast.sam)
    respond(cast.dee, id, 8_000)
    respond(cast.dee, id, 80)
    expect release(cast.sam, id, 0) fails e
      and e.message == "That response has been changed or taken back."
  })
}

test "only the field's own storekeepers decide, and not in their own favor" {
  play(() => {
    cast = new_cast()
    id = list_item(cast.sam)
    respond(cast.eve, id, 100)
    for person in [
      invited("kit", :storekeeper(cast.gannet)),
      copy cast.eve,
      copy cast.dee,
      signed_in("admin"),
    ] {
      expect release(person, id, 0) fails e and e.kind is :forbidden
      expect decline(person, id, 0, "No") fails e and e.kind is :forbidden
      expect withdraw(person, id, "No") fails e and e.kind is :forbidden
    }

    give_post(signed_in("admin"), "eve", :storekeeper(cast.mesa))
    expect release(cast.eve, id, 0) fails e and e.message.starts_with("That response is your own")
  })
}

test "an item that's released within its field never reaches anyone else" {
  play(() => {
    cast = new_cast()
    id = list_item(cast.sam, days: (1, 1))
    respond(cast.eve, id, 100)
    release(cast.sam, id, 0)
    move_clock(5 * 24h)
    expect [cast.eve, cast.gus, cast.dee].map(it => can_see(it, id)) == [true, false, false]
  })
}

test "a closed listing is shown as having reached only the circles that it was open to" {
  play(() => {
    cast = new_cast()
    ids = ["Reused", "Scrapped", "Open"].map(
      title => list_item(cast.sam, pump(title), days: (1, 1))
    )
    respond(cast.eve, ids[0], 100)
    release(cast.sam, ids[0], 0)
    move_clock(24h)
    withdraw(cast.sam, ids[1], "Cracked")
    move_clock(5 * 24h)
    expect ids.map(id => page_of(cast.sam, id).reach) == [:field, :company, :dealers]
    expect cast.sam.send(Server.yard.list(true)).rows.map(it => it.reach) == [:company, :field]
  })
}

test "withdrawing a listing gives its reason to those who wait, once the storekeeper has seen them" {
  play(() => {
    cast = new_cast()
    id = list_item(cast.sam)
    from_old_screen = Server.decisions.withdraw(Seen.of(page_of(cast.sam, id).tally), "Scrapped")
    respond(cast.gus, id, 100)
    expect cast.sam.send(from_old_screen) fails e and e.message.starts_with("A new response")
    withdraw(cast.sam, id, "Back in service")
    entry = copy page_of(cast.gus, id).entries[0]
    expect entry.fate is :withdrawn and entry.verdict?.words == "Back in service"
    expect page_of(cast.sam, id).withdrawal?.by == "sam"
      and page_of(cast.dee, id).withdrawal is none
    expect respond(cast.eve, id, 100) fails e and e.message == "This listing has been withdrawn."
  })
}

test "if a request and a release to a dealer race, exactly one succeeds" {
  set_time_limit(5m)
  play(() => {
    cast = new_cast()
    id = list_item(cast.sam)
    respond(cast.dee, id, 100)
    request = response_call(page_of(cast.gus, id), 50)
    simulate(only: [], () => {
      replies = tasks.map_index(2, i => {
        if i == 0 {
          cast.sam.post_call(Server.decisions.release(id, 0, 1, ""))
        } else {
          cast.gus.post_call(request)
        }
      })

      expect replies.count(it => it.status() < 300) == 1
      fates = fates_of(cast.sam, id)
      expect fates == [:accepted] or fates == [:waiting, :waiting]
    })
  })
}

test "a release is saved once, even if the server crashes or its disk fails" {
  set_time_limit(5m)
  play(() => {
    cast = new_cast()
    id = list_item(cast.sam)
    respond(cast.eve, id, 100)
    same_call = cast.sam.with_header("idempotency-key", "release")
    _ = simulate(() => same_call.post_call(Server.decisions.release(id, 0, 1, "")))
    release(same_call, id, 0)
    expect fates_of(cast.sam, id) == [:accepted]
  })
}
