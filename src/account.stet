// Joining, signing in, and a user's own account.
import calls { Edit }
import server/backend { Password, Session, User }
import ../share/joining { anyone_may_join }
import ./access
import ./access { Action }
import ./account_mail
import ./roles { Role }
import ./state { Name, State, database }

pub fn name_of(db: State, user_id: Str) -> Text { db.names.get(user_id) else "" }

// The page goes by `allowed`, so it offers just what the server would accept.
pub data Me { name: Name, role: Role, allowed: List<Action> }

export query me(user: User, db: State) -> Me {
  caller = access.reader(user)
  name = db.names.get(user.id) else panic("every account is given a name")
  Me { name, role: caller.role, allowed: Action.all.filter(action => caller.may(action)) }
}

export mutation rename(user: User, edit db: State, name: Edit<Name>) -> Name {
  new_name = name.over(db.names.get(user.id) else panic("every account is given a name"))
  db.names.put(user.id, new_name)
  new_name
}

// The page calls this twice: the first call mails a code, and the second brings it. Without that, a
// stranger could take someone's address, and be given a role by a director who goes by it. The
// function that's passed last runs in the transaction that adds the user. It can refuse them or
// save rows.
export mutation join(
  edit session: Session,
  name: Name,
  email: Text,
  password: Password,
  code: Text?,
) by anyone {
  safe to repeat

  if not anyone_may_join { fail calls.forbidden("You need an invitation to join.") }
  account_mail.check_can_send()
  backend.sign_up_with_code(edit session, email, password, code, database, (draft, user) => {
    draft.state.names.insert(user.id, name)
  })
}

export mutation sign_in(edit session: Session, email: Text, password: Password) by anyone {
  safe to repeat

  backend.sign_in(edit session, email, password, database)
}

export mutation change_password(
  edit session: Session,
  user: User,
  old_password: Password,
  new_password: Password,
) {
  backend.change_password(edit session, user, old_password, new_password, database, (_, _) => {})
}
