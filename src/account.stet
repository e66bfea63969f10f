// Joining, signing in, and a user's own account.
import calls { Edit }
import server/backend { Password, Session, User }
import ./access
import ./account_mail
import ./ownership
import ./state { database, State }

pub type UserName = ownership.Name

pub fn name_of(db: State, user_id: Str) -> UserName {
  db.names.get(user_id) else panic("every account is saved with a name")
}

pub data Me { name: UserName, is_agent: Bool, is_admin: Bool, has_properties: Bool }

export query me(user: User, db: State) -> Me {
  Me {
    name: name_of(db, user.id),
    is_agent: access.is_agent(user),
    is_admin: access.is_admin(user),
    has_properties: not access.property_ids(db, user).is_empty(),
  }
}

// Letters name their agent, so the first admin needs to be called something other than "Admin".
export mutation set_name(user: User, edit db: State, change: Edit<UserName>) -> UserName {
  name = change.over(name_of(db, user.id))
  db.names.put(user.id, name)
  name
}

// The page calls this twice: the first call mails a code, and the second brings it. Without that, a
// stranger could take someone's address, and be given their share by an agent who goes by it.
export mutation join(
  edit session: Session,
  name: UserName,
  email: Text,
  password: Password,
  code: Text?,
) by anyone {
  safe to repeat

  account_mail.check_can_send()
  backend.sign_up_with_code(edit session, email, password, code, database, (draft, user) => {
    draft.state.names.insert(user.id, name)
  }) catch calls.CallError(refusal) {
    if refusal.code != "invited" { fail refusal }
    fail calls.CallError { ..refusal, message: already_invited }
  }
}

const already_invited = "You've already been invited. To choose a password, open the link in your invitation. Is it lost, or has it expired? {account_mail.way_in} Otherwise, ask an admin to invite you again."

export mutation sign_in(edit session: Session, email: Text, password: Password) by anyone {
  safe to repeat

  backend.sign_in(edit session, email, password, database)
}

export mutation change_password(
  edit session: Session,
  user: User,
  old_password: Password,
  new_password: Password,
) {
  backend.change_password(edit session, user, old_password, new_password, database, (_, _) => {})
}
