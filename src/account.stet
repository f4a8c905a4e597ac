// Joining, signing in, and a user's own account.
import unicode
import server/backend { Password, Session, User }
import ./account_mail
import ./addresses
import ./state { database, State }

pub type UserName = state.UserName

export query my_name(user: User, db: State) -> Text { db.person(user.id).name }

// The page calls this twice: the first call mails a code, and the second brings it. Without that, a
// stranger could take someone's address, and accept the invitations that are sent to it. The
// function that's passed last runs in the transaction that adds the user. It can refuse them or
// save rows.
export mutation join(
  edit session: Session,
  name: UserName,
  email: Text,
  password: Password,
  code: Text?,
) by anyone {
  safe to repeat

  account_mail.check_can_send()
  backend.sign_up_with_code(
    edit session,
    name_for(email),
    password,
    code,
    database,
    (draft, user) => {
      draft.state.people.insert(user.id, state.Person { name, email: user.name.lower_ascii() })
    },
  )
}

export mutation sign_in(edit session: Session, email: Text, password: Password) by anyone {
  safe to repeat

  backend.sign_in(edit session, name_for(email), password, database)
}

// An account may be named by either form of its domain, since browsers' email fields differ in
// which they send.
pub fn name_for(typed: Str) -> Text {
  address = unicode.trim(typed)
  if database.members().by_name(address) is not none { return address }
  addresses.read(address) else Text(address)
}

export mutation change_password(
  edit session: Session,
  user: User,
  old_password: Password,
  new_password: Password,
) {
  backend.change_password(edit session, user, old_password, new_password, database, (_, _) => {})
}
