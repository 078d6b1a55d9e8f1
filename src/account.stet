// Joining, signing in, and a user's own account.
import calls { Edit }
import server/backend { Password, Session, User }
import ../share/joining { anyone_may_join }
import ./access { Addresses }
import ./account_mail
import ./records
import ./state { database, State }

pub type UserName = records.UserName

pub fn name_of(db: State, user_id: Str) -> Text { db.names.get(user_id) else "" }

// People choose their own names, so only the address says who it is. An owner isn't given that.
pub data Contact { name: Text, email: Text? }

pub fn Contact.new(db: State, addresses: Addresses, user_id: Str) -> Contact {
  Contact { name: name_of(db, user_id), email: addresses.of(user_id) }
}

pub data Profile { id: Text, name: UserName, is_farm: Bool, is_farmer: Bool }

export query me(user: User, db: State) -> Profile {
  caller = access.viewer(user)
  Profile {
    id: user.id,
    name: own_name(db, user),
    is_farm: caller.may(:see_book),
    is_farmer: caller.may(:run_barn),
  }
}

fn own_name(db: State, user: User) -> UserName {
  db.names.get(user.id) else panic("every account is saved with a name")
}

export mutation rename(user: User, edit db: State, change: Edit<UserName>) -> UserName {
  name = change.over(own_name(db, user))
  db.names.put(user.id, name)
  name
}

// The page calls this twice: the first call mails a code, and the second brings it. Without that, a
// stranger could take someone's address, and be given their records by staff who go by it. The
// function that's passed last runs in the transaction that adds the user. It can refuse them or
// save rows.
export mutation join(
  edit session: Session,
  name: UserName,
  email: Text,
  password: Password,
  code: Text?,
) by anyone {
  safe to repeat

  if not anyone_may_join { fail calls.forbidden("You need an invitation to join.") }
  account_mail.check_can_send()
  backend.sign_up_with_code(edit session, email, password, code, database, (draft, user) => {
    draft.state.names.insert(user.id, name)
  })
}

export mutation sign_in(edit session: Session, email: Text, password: Password) by anyone {
  safe to repeat

  backend.sign_in(edit session, email, password, database)
}

export mutation change_password(
  edit session: Session,
  user: User,
  old_password: Password,
  new_password: Password,
) {
  backend.change_password(edit session, user, old_password, new_password, database, (_, _) => {})
}
