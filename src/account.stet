// Signing in, and a user's own account.
import calls { Edit }
import server/backend { Now, Password, Session, User }
import ../share/quarters { Quarter }
import ./access { Action }
import ./departments { Standing }
import ./names
import ./roles { Role }
import ./state { database, State }

pub type UserName = state.UserName

pub fn name_of(db: State, user_id: Str) -> Text { db.names.get(user_id) else "" }

// Who is signed in. `standing` is that of the department that they head, if any.
pub data Me { name: UserName, role: Role, standing: Standing?, allowed: List<Action> }

export query me(user: User, db: State, now: Now) -> Me {
  actor = access.actor(db, user.id, user.role)
  Me {
    name: db.names.get(user.id) else panic("an account is saved with its name"),
    role: roles.with_rank(user.role),
    standing: actor.department_id().map(id => departments.standing(db, id, Quarter.at(now))),
    allowed: Action.all.filter(action => access.refusal(actor, action) is none),
  }
}

export mutation rename(user: User, edit db: State, name: Edit<UserName>) -> UserName {
  new_name = name.over(db.names.get(user.id) else panic("an account is saved with its name"))
  names.save(edit db, user.id, new_name)
  new_name
}

// Anyone who has an account sees the whole board, so a lead has to invite each of them, in
// people.stet. The page never calls this. It's here to tell any other caller why they can't join.
export mutation join(
  edit _: Session,
  name: UserName,
  email: Text,
  password: Password,
  code: Text?,
) by anyone {
  safe to repeat

  _ = (name, email, password, code)
  fail calls.forbidden("You need an invitation to join.")
}

export mutation sign_in(edit session: Session, email: Text, password: Password) by anyone {
  safe to repeat

  backend.sign_in(edit session, email, password, database)
}

export mutation change_password(
  edit session: Session,
  user: User,
  old_password: Password,
  new_password: Password,
) {
  backend.change_password(edit session, user, old_password, new_password, database, (_, _) => {})
}
