// Choosing a password by a mailed link, for someone who has forgotten theirs or has been invited.
import calls
import server/backend { Password, Session }
import server/backend_password_reset
import server/rules
import ./access
import ./account_mail
import ./owner_accounts
import ./state { database, InvitationTimes }

const min_interval = 10m

// This succeeds whether or not the address has an account, so it can't be used to look for members.
export mutation send_link(edit session: Session, email: Text) by anyone {
  account_mail.check_can_send()
  is_owner = database.members().by_name(email) is some(known)
    and access.is_invited_owner(database.state(), known)

  // The library's link for an invitee expires with their invitation, so an owner gets a new
  // invitation instead. It's still called, to count this caller's attempts alike for any address.
  name = if is_owner { "" } else { email }
  backend_password_reset.request(session, name, database, min_interval: min_interval)
  database.change(rules.no_caller(), (db, tx) => {
    member = tx.members.by_name(email) else return
    last = db.invitations.get(member.id)
    if last is some(times) and tx.now - times.mailed_at < min_interval { return }
    if is_owner and access.is_invited_owner(db, member) {
      _ = owner_accounts.invite_owner(edit db, edit tx, member.name)
    } else if last is some(times) and member.invited and tx.now < times.ends_at {
      // The library has mailed it again, which counts if they now become an owner.
      db.invitations.put(member.id, InvitationTimes { ..times, mailed_at: tx.now })
    }
  })
}

// A link works once. This signs the member out everywhere, and doesn't sign them in.
export mutation set_password(edit session: Session, code: Text, password: Password) by anyone {
  backend_password_reset.finish(
    session,
    code,
    password,
    database,
    (_, _) => {},
  ) catch calls.CallError(refusal) {
    if refusal.code != "bad-link" { fail refusal }
    fail calls.CallError { ..refusal, message: "{refusal.message} {account_mail.way_in}" }
  }
}
