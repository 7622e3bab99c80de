import calls { Seen }
import server/scenarios { move_clock }
import ./account { joined, signed_in }
import ./cast { line_of, list_item, new_cast, page_of, pump, respond, take_back }
import ./main { play }
import ./people { invited }

with scenarios

test "nobody answers a listing before it reaches their circle" {
  play(() => {
    cast = new_cast()
    id = list_item(cast.sam, days: (1, 1))
    sending =
      Server.responses.send(Seen.of(Subject { id, item: pump(), sent: 0 }), 500, "A new pump")
    cast.eve.send(sending)
    for outsider in [copy cast.gus, copy cast.dee, joined("new")] {
      expect outsider.send(sending) fails e and e.kind is :not_found
    }

    move_clock(24h)
    cast.gus.send(sending)
    expect cast.dee.send(sending) fails e and e.kind is :not_found
    move_clock(24h)
    cast.dee.send(sending)
    expect line_of(cast.sam, id) == ["eve", "gus", "dee"]
  })
}

test "only engineers and dealers answer, and an engineer has to name the purchase" {
  play(() => {
    cast = new_cast()
    id = list_item(cast.sam)
    for person in [copy cast.sam, signed_in("admin")] {
      expect respond(person, id, 500) fails e
        and e.message == "Only engineers and dealers can answer a listing."
    }

    expect respond(cast.eve, id, 500, note: " ") fails e
      and e.message == "Say which purchase this would avoid."
    respond(cast.dee, id, 500, note: "")
  })
}

test "a changed response replaces the old one, and counts as later in a tie" {
  play(() => {
    cast = new_cast()
    (id, eli) = (list_item(cast.sam), invited("eli", :engineer(cast.mesa)))
    respond(cast.eve, id, 400)
    respond(eli, id, 500)
    respond(cast.eve, id, 500)
    expect line_of(cast.sam, id) == ["eli", "eve"]
    expect page_of(cast.eve, id).entries.map(it => (it.fate, it.place))
      == [(:taken_back, none), (:waiting, 2)]
  })
}

test "a person takes back only their own response, and only the one that they saw" {
  play(() => {
    cast = new_cast()
    id = list_item(cast.sam)
    respond(cast.eve, id, 400)
    old_screen = Seen.of(page_of(cast.eve, id).subject)
    respond(cast.eve, id, 450)
    expect cast.eve.send(Server.responses.take_back(old_screen)) fails e
      and e.code == "changed_elsewhere"
    expect take_back(cast.sam, id) fails e
      and e.message == "You have nothing waiting on this listing."
    take_back(cast.eve, id)
    expect line_of(cast.sam, id).is_empty()
  })
}

test "only the owning field's storekeepers and head office see other people's responses" {
  play(() => {
    cast = new_cast()
    id = list_item(cast.sam)
    respond(cast.eve, id, 400)
    respond(cast.gus, id, 500)
    respond(cast.dee, id, 600)
    expect line_of(signed_in("admin"), id) == ["eve", "gus", "dee"]
    expect page_of(invited("kit", :storekeeper(cast.gannet)), id).entries.is_empty()
    expect page_of(cast.gus, id).entries.map(it => (it.number, it.place)) == [(0, 2)]
    expect page_of(cast.dee, id).entries.map(it => (it.number, it.place)) == [(0, none)]
  })
}

test "one person answers a listing at most 20 times, which doesn't limit anyone else" {
  play(() => {
    cast = new_cast()
    id = list_item(cast.sam)
    for _ in 0..20 { respond(cast.dee, id, 100) }
    expect respond(cast.dee, id, 200) fails e and e.message.contains("20 times")
    respond(cast.eve, id, 100)
    expect line_of(cast.sam, id) == ["eve", "dee"]
  })
}
