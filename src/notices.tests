import server/scenarios { anonymous, checkpoint, kill, set_peer, start, wait }
import ../share/circles { Days }
import ./account { mailed_code, signed_in }
import ./cast {
  can_see, decline, every_post, list_item, mail_to, new_cast, page_of, pump, release, respond,
  withdraw,
}
import ./main { play }
import ./people { Invitation, account_of, give_post, invited, shut_out }
import ./reset

with scenarios

test "the field's storekeepers are told of a new response, but not of each change to it" {
  play(() => {
    cast = new_cast()
    _ = invited("kit", :storekeeper(cast.gannet))
    (id, since) = (list_item(cast.sam), checkpoint())
    respond(cast.dee, id, 100)
    respond(cast.dee, id, 200)
    expect mail_to("sam", since) == ["A dealer has bid: Triplex pump"]
    expect since.outgoing_calls("MAIL sam@")[0].contains("https://app.example/listings/{id}")
    expect mail_to("kit", since).is_empty() and mail_to("eve", since).is_empty()
  })
}

test "each person is told once what has come of their response" {
  play(() => {
    cast = new_cast()
    id = list_item(cast.sam)
    for person in [cast.eve, cast.gus, cast.dee] { respond(person, id, 100) }
    since = checkpoint()
    decline(cast.sam, id, 0, "Too small")
    release(cast.sam, id, 1)
    expect mail_to("eve", since) == ["Your request was declined: Triplex pump"]
    expect mail_to("gus", since) == ["Your request was accepted: Triplex pump"]
    expect mail_to("dee", since) == ["The item went to someone else: Triplex pump"]
  })
}

test "a mail has the item's name and a link, and no amount, note or reason" {
  play(() => {
    cast = new_cast()
    (id, since) = (list_item(cast.sam), checkpoint())
    respond(cast.eve, id, 12_345, note: "A pump for well 12")
    respond(cast.dee, id, 6_789, note: "Cash")
    decline(cast.sam, id, 0, "Too small")
    release(cast.sam, id, 1, note: "Gate 2")
    wait(10s)
    for (name, news) in [
      ("sam", "An engineer has sent a request"),
      ("eve", "Your request was declined"),
      ("dee", "Your bid was accepted"),
    ] {
      mail = copy since.outgoing_calls("MAIL {name}@example.com")[0]
      expect mail.body == "{news}: Triplex pump\n\nhttps://app.example/listings/{id}\n"
      expect mail.header("subject") == "{news} ({id})"
    }
  })
}

test "no mail goes to someone who has left, or whom the listing no longer reaches" {
  play(() => {
    cast = new_cast()
    id = list_item(cast.sam, days: (5, 5))
    for person in [
      cast.eve,
      invited("eli", :engineer(cast.mesa)),
      invited("ed", :engineer(cast.mesa)),
    ] {
      respond(person, id, 100)
    }

    give_post(signed_in("admin"), "eli", :dealer("Eli's Iron"))
    signed_in("admin")
      .send(Server.people.set_disabled(account_of(signed_in("admin"), "ed").id, true))
    since = checkpoint()
    withdraw(cast.sam, id, "Back in service")
    expect mail_to("eve", since) == ["The item was withdrawn: Triplex pump"]
    expect mail_to("eli", since).is_empty() and mail_to("ed", since).is_empty()
  })
}

// ## Who may see the listing when the mail goes

// A mail is tried again within ten minutes.
fn end_outage() {
  set_peer("smtp", :ok)
  wait(11m)
}

test "a mail that the relay held up doesn't go to a storekeeper who has become a dealer" {
  play(() => {
    cast = new_cast()
    _ = invited("sue", :storekeeper(cast.mesa))
    (id, since) = (list_item(cast.sam, pump("Secret pump"), days: (14, 30)), checkpoint())
    set_peer("smtp", :down)
    respond(cast.eve, id, 100)
    wait(10s)
    give_post(signed_in("admin"), "sue", :dealer("Sue's Iron"))
    if each(false, true) {
      kill()
      start([])
    }

    end_outage()
    expect mail_to("sam", since) == ["An engineer has sent a request: Secret pump"]
    expect mail_to("sue", since).is_empty()
  })
}

test "someone who is invited gets no mail about a listing until they've accepted" {
  play(() => {
    (cast, before) = (new_cast(), checkpoint())
    invitation = Invitation { name: "Ivy", email: "ivy@example.com", post: :storekeeper(cast.mesa) }
    signed_in("admin").send(Server.people.invite(invitation))
    code = mailed_code("ivy", before)
    (id, since) = (list_item(cast.sam), checkpoint())
    respond(cast.eve, id, 100)
    expect mail_to("ivy", since).is_empty()

    anonymous().send(Server.reset.set_password(code, "a-password"))
    respond(cast.dee, id, 100)
    wait(11m)
    expect mail_to("ivy", since) == ["A dealer has bid: Triplex pump"]
  })
}

test "a mail that was held up goes to just those who could read its news on the listing's page" {
  set_time_limit(5m)
  play(() => {
    cast = new_cast()
    (admin, sue) = (signed_in("admin"), invited("sue", :storekeeper(cast.mesa)))
    days: (Days, Days) = each((14, 30), (0, 30), (0, 0))
    (id, since) = (list_item(cast.sam, days: days), checkpoint())
    set_peer("smtp", :down)
    respond(cast.eve, id, 100)
    decline(cast.sam, id, 0, "Too small")
    wait(10s)

    // Both are given another post, or else disabled.
    posts = every_post(cast)
    post = posts.get(each(0..=posts.size))
    for name in ["sue", "eve"] {
      if post is some(given) { give_post(admin, name, given) } else { shut_out(admin, name) }
    }

    end_outage()
    for (name, person) in [("sue", sue), ("eve", cast.eve)] {
      may_read = post is not none and can_see(person, id) and page_of(person, id).entries.size == 1
      expect mail_to(name, since).size == if may_read { 1 } else { 0 }
    }
  })
}
