import calls { Seen }
import tasks
import test_tabs { css }
import server/scenarios { TestClient, move_clock }
import ./account { joined, signed_in }
import ./cast {
  exactly, line_of, list_item, new_cast, page_of, pump, respond, response_call, take_back,
}
import ./main { play }
import ./people { give_post, invited }
import ./sent

with scenarios

// Sends a valid response, without asking for the listing's page.
fn respond_unseen(person: TestClient, id: Str) {
  subject = Subject {
    id,
    item: pump(),
    post: person.send(Server.account.me()).post,
    sent: 0,
    accepted: 0,
  }

  person.send(Server.responses.send(Seen.of(subject), [], exactly(1), 500, "A new pump"))
}

test "nobody answers a listing before it reaches their circle" {
  play(() => {
    cast = new_cast()
    id = list_item(cast.sam, days: (1, 1))
    respond_unseen(cast.eve, id)
    for outsider in [copy cast.gus, copy cast.dee, joined("new")] {
      expect respond_unseen(outsider, id) fails e and e.kind is :not_found
    }

    move_clock(24h)
    respond_unseen(cast.gus, id)
    expect respond_unseen(cast.dee, id) fails e and e.kind is :not_found
    move_clock(24h)
    respond_unseen(cast.dee, id)
    expect line_of(cast.sam, id) == ["eve", "gus", "dee"]
  })
}

test "only engineers and dealers answer, and an engineer has to name the purchase" {
  play(() => {
    cast = new_cast()
    id = list_item(cast.sam)
    for person in [copy cast.sam, signed_in("admin")] {
      expect respond(person, id, 500) fails e
        and e.message == "Only engineers and dealers can answer a listing."
    }

    expect respond(cast.eve, id, 500, note: " ") fails e
      and e.message == "Say which purchase this would avoid."
    respond(cast.dee, id, 500, note: "")
  })
}

test "a changed response replaces the old one, and counts as later in a tie" {
  play(() => {
    cast = new_cast()
    (id, eli) = (list_item(cast.sam), invited("eli", :engineer(cast.mesa)))
    respond(cast.eve, id, 400)
    respond(eli, id, 500)
    respond(cast.eve, id, 500)
    expect line_of(cast.sam, id) == ["eli", "eve"]
    expect page_of(cast.eve, id).entries.map(it => (it.fate, it.place))
      == [(:taken_back, none), (:waiting, none)]
  })
}

test "if a person answers from three screens at once, one response waits" {
  set_time_limit(5m)
  play(() => {
    cast = new_cast()
    id = list_item(cast.sam)
    page = page_of(cast.eve, id)
    amounts: [Amount] = [100, 200, 300]
    simulate(only: [], () => {
      replies = tasks.map(amounts, amount => cast.eve.post_call(response_call(page, amount)))
      saved = replies.find_where(it => it.status() < 300) else panic("all were refused")
      expect replies.count(it => it.status() < 300) == 1
      expect page_of(cast.sam, id).entries.map(it => (it.fate, it.amount))
        == [(:waiting, amounts[saved])]
    })
  })
}

test "a person takes back only their own response, and only the one that they saw" {
  play(() => {
    cast = new_cast()
    id = list_item(cast.sam)
    respond(cast.eve, id, 400)
    old_screen = Seen.of(page_of(cast.eve, id).subject)
    respond(cast.eve, id, 450)
    expect cast.eve.send(Server.responses.take_back(old_screen)) fails e
      and e.code == "changed_elsewhere"
    expect take_back(cast.sam, id) fails e
      and e.message == "You have nothing waiting on this listing."
    take_back(cast.eve, id)
    expect line_of(cast.sam, id).is_empty()
  })
}

test "only the owning field's storekeepers and head office see other people's responses" {
  play(() => {
    cast = new_cast()
    id = list_item(cast.sam)
    respond(cast.eve, id, 400)
    respond(cast.gus, id, 500)
    respond(cast.dee, id, 600)
    expect line_of(signed_in("admin"), id) == ["eve", "gus", "dee"]
    expect page_of(invited("kit", :storekeeper(cast.gannet)), id).entries.is_empty()
    expect page_of(cast.gus, id).entries.map(it => (it.number, it.place)) == [(0, none)]
    expect page_of(cast.dee, id).entries.map(it => (it.number, it.place)) == [(0, none)]
  })
}

test "a bid has no place for its author, and nor has a dealer's old request, after a change of post" {
  play(() => {
    cast = new_cast()
    id = list_item(cast.sam)
    respond(invited("rex", :dealer("Rex Iron")), id, 900)
    respond(cast.dee, id, 400)
    respond(cast.gus, id, 100)
    give_post(signed_in("admin"), "dee", :engineer(cast.mesa))
    give_post(signed_in("admin"), "gus", :dealer("Gus Iron"))
    expect line_of(cast.sam, id) == ["gus", "rex", "dee"]
    for person in [cast.dee, cast.gus] {
      expect page_of(person, id).entries.map(it => (it.fate, it.place)) == [(:waiting, none)]
      expect person.send(Server.sent.list()).map(it => it.place) == [none]
    }
  })
}

test "one person answers a listing at most 20 times, which doesn't limit anyone else" {
  play(() => {
    cast = new_cast()
    id = list_item(cast.sam)
    for _ in 0..20 { respond(cast.dee, id, 100) }
    expect respond(cast.dee, id, 200) fails e and e.message.contains("20 times")
    respond(cast.eve, id, 100)
    expect line_of(cast.sam, id) == ["eve", "dee"]
  })
}

// ## Through the page

test "an engineer sees only that they're waiting, whether or not they've topped a rival"
    with test_tabs {
  play(() => {
    cast = new_cast()
    id = list_item(cast.sam)
    respond(invited("gil", :engineer(cast.gannet)), id, 41_873.55)
    tries: [(Amount, Int)] = [(41_500, 2), (42_000, 1)]
    for (amount, place) in tries {
      respond(cast.gus, id, amount)
      tab = cast.gus.open_tab("/listings/{id}")
      expect tab.texts(css(".respond .badge")) == ["Waiting"]
      tab.visit("/")
      expect tab.texts(css(".cards .own")) == ["Waiting"]
      tab.visit("/sent")
      expect tab.texts(css("tbody .badge")) == ["Waiting"]
      expect line_of(cast.sam, id).find("gus") == place - 1
    }
  })
}
