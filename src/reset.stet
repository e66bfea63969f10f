// Choosing a password by a mailed link, for someone who has forgotten theirs or has been invited.
import calls
import server/backend { Password, Session }
import server/backend_password_reset
import ./account_mail
import ./invitations
import ./state { database }

export mutation send_link(edit session: Session, email: Text) by anyone {
  account_mail.check_can_send()
  invitations.send_on_request(session, email)
}

// A link works once. This signs the member out everywhere, and doesn't sign them in.
export mutation set_password(edit session: Session, code: Text, password: Password) by anyone {
  backend_password_reset.finish(
    session,
    code,
    password,
    database,
    (_, _) => {},
  ) catch calls.CallError(refusal) {
    if refusal.code != "bad-link" { fail refusal }
    fail calls.CallError { ..refusal, message: "{refusal.message} {account_mail.way_in}" }
  }
}
