// Signing in, and a user's own account.
import calls
import server/backend { Password, Session, User }
import ./roles { Role }
import ./state { database, State }

pub type UserName = state.UserName

pub fn name_of(db: State, user_id: Str) -> Text { db.names.get(user_id) else "" }

pub fn employer_name(db: State, user_id: Str) -> Text? {
  dealer = try db.dealers.get(try db.employers.get(user_id))
  dealer.details.name
}

export query my_employer(user: User, db: State) -> Text? { employer_name(db, user.id) }
export query my_name(user: User, db: State) -> Text { name_of(db, user.id) }

export query is_assessor(user: User) -> Bool { user.role >= Role.assessor.rank() }
export query is_admin(user: User) -> Bool { user.role >= Role.admin.rank() }

// People join only by invitation. The page never calls this, but anyone who does is told so.
export mutation join(
  edit _: Session,
  name: UserName,
  email: Text,
  password: Password,
  code: Text?,
) by anyone {
  safe to repeat

  _ = (name, email, password, code)  // Without these, such a request couldn't be read.
  fail calls.forbidden("You need an invitation to join.")
}

export mutation sign_in(edit session: Session, email: Text, password: Password) by anyone {
  safe to repeat

  backend.sign_in(edit session, email, password, database)
}

export mutation change_password(
  edit session: Session,
  user: User,
  old_password: Password,
  new_password: Password,
) {
  backend.change_password(edit session, user, old_password, new_password, database, (_, _) => {})
}
