// What the server saves, and the rules that it follows. Rows are held in memory, and each change is
// synced to a log on disk before the reply is sent.
import server/members
import server/saved_state
import server/store
import ../share/posts { Name, Post }
import ./roles { Role }

// Show others this name, and not an email address.
pub data Person { name: Name, post: Post }

pub data OilField { name: Name, division: Name }

pub type State {
  pub people: store.Table<Text, Person> = store.Table(),        // by account id
  pub oil_fields: store.Table<Text, OilField> = store.Table(),  // by id
}

pub State is store.Tables

pub const database = saved_state.Database<State>.new()

// Users sign in with an email address that they've shown is theirs. Their session is in a cookie.
pub const store_options: saved_state.Options = saved_state.Options {
  members: members.Options {
    token_transport: :cookie,
    names: :confirmed_emails,
    // So that an admin who leaves can be removed by another.
    top_role: Role.admin.rank(),
  },
}

pub State is saved_state.Stored {
  keeps_members = true
  keeps_jobs = true
  staff_role = Role.admin.rank()  // The lowest rank for an export that takes `Staff`.

  // This runs after every change, whichever mutation, job or sign-up made it. If a rule is broken,
  // nothing is saved.
  fn rules(before: State, after: State, edit tx: saved_state.Tx) {
    State { people, oil_fields } = after
    is_admin = tx.role >= Role.admin.rank()

    is_joining = people.all_changes(before.people, (id, was, person) => {
      id == tx.user_id and was is none and person?.post == :unplaced
    })

    tx.guard_rule("only an admin gives out posts", is_admin or is_joining)

    fields_in_order =
      oil_fields.all_changes(before.oil_fields, (_, _, field) => { is_admin and field is not none })
    tx.guard_rule("only an admin edits the fields, and none is removed", fields_in_order)
  }
}

pub fn State.post_of(self, user_id: Str) -> Post {
  // The rules and the mutations both call this, so only this claim would notice a mistake in it.
  claim if @people.get(user_id) is some(person) {
    result == person.post
  } else {
    result is :unplaced
  }

  @people.get(user_id)?.post else :unplaced
}

pub fn State.name_of(self, user_id: Str) -> Text { @people.get(user_id)?.name else "" }

pub fn State.oil_field(self, id: Str) -> OilField {
  @oil_fields.get(id) else panic("a field is never removed")
}

// The name of a post's field or firm, or "" if it has neither.
pub fn State.workplace(self, post: Post) -> Text {
  match post {
    :storekeeper(id) | :engineer(id) => @oil_field(id).name
    :dealer(firm) => firm
    :head_office | :unplaced => ""
  }
}
