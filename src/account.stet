// Signing in, and a user's own account.
import calls
import server/backend { Password, Session, User }
import ../share/holdings { Holding }
import ./access
import ./roles
import ./state { database, State }

pub type UserName = state.UserName

pub fn name_of(db: State, user_id: Str) -> Text { db.names.get(user_id) else "" }

// What the page needs to choose which screens to offer.
pub data Me { name: Text, is_secretary: Bool, holdings: List<Holding> }

export query me(user: User, db: State) -> Me {
  Me {
    name: name_of(db, user.id),
    is_secretary: roles.is_secretary(user.role),
    holdings: access.holdings_of(db, user),
  }
}

// Nobody can join. The page doesn't call this, but one from an older release may, and is told why.
export mutation join(
  edit _: Session,
  name: UserName,
  email: Text,
  password: Password,
  code: Text?,
) by anyone {
  safe to repeat

  _ = (name, email, password, code)  // Without these, the call would be refused as out of date.
  fail calls.forbidden("You need an invitation to join.")
}

export mutation sign_in(edit session: Session, email: Text, password: Password) by anyone {
  safe to repeat

  backend.sign_in(edit session, email, password, database)
}

export mutation change_password(
  edit session: Session,
  user: User,
  old_password: Password,
  new_password: Password,
) {
  backend.change_password(edit session, user, old_password, new_password, database, (_, _) => {})
}
