// Choosing a password by a mailed link, for someone who has forgotten theirs or has been invited.
import calls
import server/backend { Password, Session, Tx }
import server/backend_password_reset
import server/members { Member }
import server/rules
import ./access
import ./account_mail
import ./owner_accounts
import ./state { database, State }

const min_interval = 10m

// This succeeds whether or not the address has an account, so it can't be used to look for members.
export mutation send_link(edit session: Session, email: Text) by anyone {
  account_mail.check_can_send()
  is_owner = database.members().by_name(email) is some(known)
    and access.is_invited_owner(database.state(), known)

  // The library's link for an invitee expires with their invitation, so an owner gets a new
  // invitation instead. It's still called, to count this caller's attempts alike for any address.
  name = if is_owner { "" } else { email }
  backend_password_reset.request(session, name, database, min_interval: min_interval)
  database.change(rules.no_caller(), (db, tx) => {
    member = tx.members.by_name(email) else return
    if is_owner { renew(edit db, edit tx, member) } else { note_resending(edit db, tx.now, member) }
  })
}

fn renew(edit db: State, edit tx: Tx, member: Member) {
  if db.last_invited.get(member.id) is some(last) and tx.now - last < min_interval { return }
  if access.is_invited_owner(db, member) {
    _ = owner_accounts.invite_owner(edit db, edit tx, member.name)
  }
}

// The library may have just mailed their invitation again, if it hasn't expired. That counts toward
// `min_interval` if they now become an owner.
fn note_resending(edit db: State, now: Moment, member: Member) {
  last = db.last_invited.get(member.id) else return
  if member.invited and not member.disabled and now - last < account_mail.invitation_lifetime {
    db.last_invited.put(member.id, now)
  }
}

// A link works once. This signs the member out everywhere, and doesn't sign them in.
export mutation set_password(edit session: Session, code: Text, password: Password) by anyone {
  backend_password_reset.finish(
    session,
    code,
    password,
    database,
    (_, _) => {},
  ) catch calls.CallError(refusal) {
    if refusal.code != "bad-link" { fail refusal }
    fail calls.CallError { ..refusal, message: "{refusal.message} {account_mail.way_in}" }
  }
}
