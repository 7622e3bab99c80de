// Joining, signing in, and a user's own account.
import calls
import server/backend { Password, Session, User }
import ../share/joining { anyone_may_join }
import ../share/posts { Name, Post }
import ./account_mail
import ./roles { Role }
import ./state { database, Person, State }
import ./words

pub data Me { name: Text, post: Post, workplace: Text, is_admin: Bool }

export query me(user: User, db: State) -> Me {
  post = db.post_of(user.id)
  is_admin = user.role >= Role.admin.rank()
  Me { name: db.name_of(user.id), post, workplace: db.workplace(post), is_admin }
}

// The page calls this twice: the first call mails a code, and the second brings it. Without that, a
// stranger could take someone's address, and be given their records by staff who go by it. The
// function that's passed last runs in the transaction that adds the user. It can refuse them or
// save rows.
export mutation join(
  edit session: Session,
  name: Name,
  email: Text,
  password: Password,
  code: Text?,
) by anyone {
  safe to repeat

  if not anyone_may_join { fail calls.forbidden("You need an invitation to join.") }
  words.check_given(name, "Enter a name.", field: "name")
  account_mail.check_can_send()
  backend.sign_up_with_code(edit session, email, password, code, database, (draft, user) => {
    draft.state.people.insert(user.id, Person { name, post: :unplaced })
  })
}

export mutation sign_in(edit session: Session, email: Text, password: Password) by anyone {
  safe to repeat

  backend.sign_in(edit session, email, password, database)
}

export mutation change_password(
  edit session: Session,
  user: User,
  old_password: Password,
  new_password: Password,
) {
  backend.change_password(edit session, user, old_password, new_password, database, (_, _) => {})
}
