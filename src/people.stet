// What admins do to people's accounts and posts. Admins can demote or disable each other, but not
// themselves, so one is always left.
//
// Nothing here sets a password or an address, since whoever can do that can sign in as anyone, and
// read what's private to them. People choose their own passwords, by a link that's mailed to them.
import calls { Edit }
import fields
import unicode
import server/backend { After, Staff, Tx }
import server/members
import server/password_reset
import ../share/posts { Name, Post }
import ./account_mail
import ./roles { Role }
import ./state { database, Person, State }
import ./words

// If the role went to whoever joined first, a stranger could take over a new server. If no admin
// can sign in, a new ADMIN_EMAIL adds another, who can then disable the old ones.
pub fn add_first_admin() {
  members.add_admin_from_env_with(
    "ADMIN_EMAIL",
    "ADMIN_PASSWORD",
    database,
    Role.admin.rank(),
    (draft, admin) => {
      // The library promises this, but a proof can't see it.
      if draft.tx.role < Role.admin.rank() { panic("this change is the new admin's own") }
      draft.state.people.insert(admin.id, Person { name: "Admin", post: :head_office })
    },
  )
}

pub data Account {
  key id: Text,
  name: Text,
  email: Text,
  post: Post,
  title: Text,
  workplace: Text,
  role: Role,
  is_invited: Bool,
  is_disabled: Bool,
  may_change: Bool,
}

pub Account is fields.Fields

// Those who are waiting for a post come first.
export query list(staff: Staff) -> List<Account> {
  db = database.state()
  accounts = database.members().list().items.map(member => {
    post = db.post_of(member.id)
    Account {
      id: member.id,
      name: db.name_of(member.id),
      email: member.name,
      post,
      title: post.title(),
      workplace: db.workplace(post),
      role: roles.with_rank(member.role),
      is_invited: member.invited,
      is_disabled: member.disabled,
      may_change: member.id != staff.id,
    }
  })

  accounts.sorted_by(it => (it.post is not :unplaced, unicode.name_key(it.name)))
}

export mutation set_post(_: Staff, edit db: State, id: Text, change: Edit<Post>) -> Post {
  person = db.people.get(id) else fail calls.not_found("That account has been removed.")
  post = change.over(person.post)
  save_person(edit db, id, Person { ..person, post })
  post
}

fn save_person(edit db: State, id: Str, person: Person) {
  if person.post.field_id() is some(field_id) and not db.oil_fields.has(field_id) {
    fail calls.invalid("Choose one of the fields.")
  }

  if person.post is :dealer(firm) { words.check_given(firm, "Enter the firm's name.") }
  db.people.put(id, person)
}

// Adds a member, and mails them a link. Until they've used it, inviting them again sends a new one.
// Checking the mail settings needs a port, which a transaction can't use. So this returns `After`,
// and Invitation's `save` is the transaction.
export mutation invite(_: Staff, invitation: Invitation) -> After<Invitation, ()> {
  words.check_given(invitation.name, "Enter a name.")
  account_mail.check_can_send()
  After(invitation)
}

pub data Invitation { name: Name, email: Text, post: Post }

Invitation is backend.Change {
  fn save(self, staff: Staff, edit db: State, edit tx: Tx) {
    member = password_reset.invite(edit tx, @email, members.as_staff(staff), database)
    save_person(edit db, member.id, Person { name: @name, post: @post })
  }
}

// Removes someone who hasn't accepted, which ends their link and frees their address.
export mutation withdraw(staff: Staff, edit db: State, edit tx: Tx, id: Text) {
  members.withdraw_invitation(edit tx, id, members.as_staff(staff), database)
  db.people.remove(id)
}

export mutation set_role(staff: Staff, edit _db: State, edit tx: Tx, id: Text, role: Role) {
  members.set_role(edit tx, id, role.rank(), members.as_staff(staff), database)
}

// For someone who has left. They're signed out and can't sign in, and their rows stay.
export mutation set_disabled(
  staff: Staff,
  edit _db: State,
  edit tx: Tx,
  id: Text,
  is_disabled: Bool,
) {
  if is_disabled {
    members.disable(edit tx, id, members.as_staff(staff), database)
  } else {
    members.enable(edit tx, id, members.as_staff(staff), database)
  }
}
