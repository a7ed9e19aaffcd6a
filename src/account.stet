// Joining, signing in, and a user's own account.
import calls { Edit }
import error
import server/backend { Now, Password, Session, User }
import ../share/joining { anyone_may_join }
import ../share/quarters { Quarter }
import ./access { Action }
import ./account_mail
import ./departments { Standing }
import ./names
import ./roles { Role }
import ./state { database, State }

pub type UserName = state.UserName

pub fn name_of(db: State, user_id: Str) -> Text { db.names.get(user_id) else "" }

// Who is signed in. `standing` is that of the department that they head, if any.
pub data Me { name: UserName, role: Role, standing: Standing?, allowed: List<Action> }

export query me(user: User, db: State, now: Now) -> Me {
  actor = access.actor(db, user.id, user.role)
  Me {
    name: db.names.get(user.id) else panic("an account is saved with its name"),
    role: roles.with_rank(user.role),
    standing: actor.department_id().map(id => departments.standing(db, id, Quarter.at(now))),
    allowed: Action.all.filter(action => access.refusal(actor, action) is none),
  }
}

export mutation rename(user: User, edit db: State, name: Edit<UserName>) -> UserName {
  new_name = name.over(db.names.get(user.id) else panic("an account is saved with its name"))
  names.save(edit db, user.id, new_name)
  new_name
}

// The page calls this twice: the first call mails a code, and the second brings it. Without that, a
// stranger could take someone's address, and be given their records by staff who go by it. The
// function that's passed last runs in the transaction that adds the user. It can refuse them or
// save rows.
export mutation join(
  edit session: Session,
  name: UserName,
  email: Text,
  password: Password,
  code: Text?,
) by anyone {
  safe to repeat

  if not anyone_may_join { fail calls.forbidden("You need an invitation to join.") }
  account_mail.check_can_send()
  backend.sign_up_with_code(edit session, email, password, code, database, (draft, user) => {
    names.save(edit draft.state, user.id, name) catch _ { fail error.conflict(code: "name_taken") }
  })
}

export mutation sign_in(edit session: Session, email: Text, password: Password) by anyone {
  safe to repeat

  backend.sign_in(edit session, email, password, database)
}

export mutation change_password(
  edit session: Session,
  user: User,
  old_password: Password,
  new_password: Password,
) {
  backend.change_password(edit session, user, old_password, new_password, database, (_, _) => {})
}
