// The mail that tells someone what another person has done. It's queued in the change that it's
// about, so it's only sent if that's saved.
import error
import json { Json }
import smtp
import server/backend { Tx }
import server/jobs
import server/mail
import ./account_mail
import ./mail_settings { Mailer }
import ./state { database }

data Notice { to: Text, subject: Text, text: Text }
Notice is Json { is_saved = true }

data Outbox {}

Outbox is jobs.Queue {
  name = "notices"
  Value = Notice
}

data LastingOutbox {}

LastingOutbox is jobs.Queue {
  name = "lasting_notices"
  Value = Notice
}

pub fn send(edit tx: Tx, user_id: Str, subject: Str, text: Str) {
  member = tx.members.get(user_id) else return
  if not member.disabled {
    Outbox {}.add(edit tx, user_id, Notice { to: member.name, subject, text })
  }
}

// `send` gives up after three days, or once the relay refuses. This is for mail that has to arrive.
pub fn send_without_fail(edit tx: Tx, user_id: Str, subject: Str, text: Str) {
  member = tx.members.get(user_id) else panic("they have an account")
  LastingOutbox {}.add(edit tx, user_id, Notice { to: member.name, subject, text })
}

// These two run until the server stops.
pub fn send_queued() {
  (mailer, site_url) = account_mail.read_settings() catch _ { return }
  Outbox {}.run_calls(database, :one_peer, job => deliver(mailer, site_url, job))
}

pub fn send_lasting() {
  (mailer, site_url) = account_mail.read_settings() catch _ { return }
  options = jobs.Options { give_up: :not_ever }
  LastingOutbox {}.run_calls(
    database,
    :one_peer,
    job => deliver(mailer, site_url, job),
    options: options,
  )
}

fn deliver(mailer: Mailer, site_url: Href, job: jobs.Job<Notice>) {
  address = smtp.Address.parse_international(job.value.to)
    else fail jobs.give_up(error.other("bad address"))
  message = smtp.Mail {
    sender: smtp.Mailbox { name: "Letters of Authority", address: mailer.sender },
    to: [smtp.Mailbox { name: "", address }],
    subject: job.value.subject,
    text: "{job.value.text}\n\nSign in at {site_url}\n",
  }

  jobs.require_sent(mail.try_send_smtp(mailer.relay, job.idempotency_key, message))
}
