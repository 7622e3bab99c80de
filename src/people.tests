import calls { Edit }
import test_tabs { css, in_row }
import server/scenarios { TestClient, anonymous, checkpoint, kill, start }
import ./account { joined, mailed_code, signed_in }
import ./main { play }
import ./oil_fields { add_field }
import ./people
import ./reset

// Returns someone whom the admin has invited.
pub fn invited(name: Str, post: Post = :unplaced) -> TestClient {
  (admin, since) = (signed_in("admin"), checkpoint())
  admin.send(Server.people.invite(Invitation { name, email: "{name}@example.com", post }))
  anonymous().send(Server.reset.set_password(mailed_code(name, since), "a-password"))
  signed_in(name)
}

pub fn account_of(admin: TestClient, name: Str) -> Account {
  everyone = admin.send(Server.people.list())
  copy (everyone.first_where(it => it.email == "{name}@example.com") else panic("not listed"))
}

pub fn give_post(admin: TestClient, name: Str, post: Post) {
  person = account_of(admin, name)
  _ = admin.send(Server.people.set_post(person.id, Edit.of(person.post, post)))
}

pub fn shut_out(admin: TestClient, name: Str, is_disabled: Bool = true) {
  admin.send(Server.people.set_disabled(account_of(admin, name).id, is_disabled))
}

with scenarios

test "an admin invites an engineer, makes them an admin, demotes them and disables them"
    with test_tabs {
  play(() => {
    _ = add_field("Red Mesa")
    (office, since) = (signed_in("admin").open_tab("/people"), checkpoint())
    office.click("Invite someone")
    office.type("Their name", "ann")
    office.type("Their email", "ann@example.com")
    office.type(css("dialog select"), "Engineer")
    office.type("Works at", "Red Mesa")
    office.click("Invite")
    anonymous().send(Server.reset.set_password(mailed_code("ann", since), "a-password"))

    ann = signed_in("ann")
    me = ann.send(Server.account.me())
    expect me.post is :engineer(_) and me.workplace == "Red Mesa"
    office.click("More for ann@example.com")
    office.click("Make an admin")
    expect ann.send(Server.people.list()).size == 2
    office.click("More for ann@example.com")
    office.click("Remove as admin")
    expect ann.send(Server.people.list()) fails e and e.kind is :forbidden
    office.click("More for ann@example.com")
    office.click("Disable")
    expect ann.send(Server.people.list()) fails e and e.kind is :signed_out
  })
}

test "withdrawing an invitation ends its link, and frees its address" with test_tabs {
  play(() => {
    (field, admin, since) = (add_field("Red Mesa"), signed_in("admin"), checkpoint())
    invitation = Invitation { name: "ann", email: "ann@example.com", post: :storekeeper(field) }
    admin.send(Server.people.invite(invitation))
    code = mailed_code("ann", since)
    office = admin.open_tab("/people")
    office.click("More for ann@example.com")
    office.click("Withdraw invitation")
    expect office.texts(css("tbody td:first-child small")) == ["admin@example.com"]
    expect anonymous().send(Server.reset.set_password(code, "a-password")) fails e
      and e.message == "This link has been used or has expired."
    expect invited("ann", :engineer(field)).send(Server.account.me()).post == :engineer(field)
  })
}

test "someone who joins waits until an admin gives them a post" with test_tabs {
  play(() => {
    dee = joined("dee")
    expect dee.send(Server.account.me()).post is :unplaced
    office = signed_in("admin").open_tab("/people")
    expect office.is_visible("1 person is waiting for a post.")
    office.click("Set post of dee@example.com")
    office.type(css("dialog select"), "Dealer")
    office.type("Firm", "Dee's Salvage")
    office.click("Save")
    expect dee.send(Server.account.me()).post == :dealer("Dee's Salvage")
    expect office.is_visible(in_row("dee@example.com", css("td", text: "Dee's Salvage")))
    expect not office.has_text(css("main"), "waiting for a post")
  })
}

test "only an admin gives a post, and only at a field that exists" {
  play(() => {
    (dee, id) = (joined("dee"), account_of(signed_in("admin"), "dee").id)
    expect dee.send(Server.people.set_post(id, Edit.of(Post.unplaced, :head_office))) fails e
      and e.kind is :forbidden
    expect give_post(signed_in("admin"), "dee", :engineer("nowhere")) fails e
      and e.message == "Choose one of the fields."
  })
}

test "whatever their post, someone who isn't an admin gives no post or role, even to themselves" {
  play(() => {
    (field, admin) = (add_field("Red Mesa"), signed_in("admin"))
    posts: [Post] = [
      :unplaced,
      :storekeeper(field),
      :engineer(field),
      :head_office,
      :dealer("Dee Salvage"),
    ]
    people = List.filled_by(posts.size, i => invited("p{i}", posts[i]))
    before = admin.send(Server.people.list())
    for person in people {
      for post in posts {
        invitation = Invitation { name: "Mole", email: "mole@example.com", post }
        expect person.send(Server.people.invite(invitation)) fails e and e.kind is :forbidden
        for account in before {
          giving = Server.people.set_post(account.id, Edit.of(account.post, post))
          expect person.send(giving) fails e and e.kind is :forbidden
        }
      }

      for account in before {
        expect person.send(Server.people.set_role(account.id, :admin)) fails e
          and e.kind is :forbidden
      }
    }

    expect admin.send(Server.people.list()) == before
  })
}

test "a new ADMIN_EMAIL adds another admin, at head office" {
  play(() => {
    kill()
    start(["ADMIN_EMAIL=second@example.com"])
    me = signed_in("second").send(Server.account.me())
    expect me.is_admin and me.post is :head_office
  })
}

test "an admin can disable another, even the first, but not themselves" {
  play(() => {
    (ann, first) = (invited("ann"), signed_in("admin"))
    (ann_id, first_id) = (account_of(first, "ann").id, account_of(first, "admin").id)
    first.send(Server.people.set_role(ann_id, :admin))
    ann.send(Server.people.set_disabled(first_id, true))
    expect first.send(Server.people.list()) fails e and e.kind is :signed_out
    expect ann.send(Server.people.set_disabled(ann_id, true)) fails e and e.kind is :forbidden
  })
}
