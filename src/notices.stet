// The mail that tells someone what another person has done. It's queued in the change that it's
// about, so it's only sent if that's saved.
import error
import json { Json }
import smtp
import server/backend { Tx }
import server/jobs
import server/mail
import server/members { Member }
import ./account_mail
import ./mail_settings { Mailer }
import ./state { database }

data Notice { to: Text, subject: Text, text: Text }
Notice is Json { is_saved = true }

// A queue's name is saved with the mail that's waiting in it, so it mustn't change.
data Outbox {}

Outbox is jobs.Queue {
  name = "notices"
  Value = Notice
}

data LastingOutbox {}

LastingOutbox is jobs.Queue {
  name = "lasting_notices"
  Value = Notice
}

// This is given up after three days, or once the relay refuses it.
pub fn send(edit tx: Tx, user_id: Str, subject: Str, text: Str) {
  member = tx.members.get(user_id) else return
  if not member.disabled { add_to(Outbox {}, edit tx, member, subject, text) }
}

// This is for mail that has to arrive, and is tried until the relay takes it.
pub fn send_without_fail(edit tx: Tx, user_id: Str, subject: Str, text: Str) {
  member = tx.members.get(user_id) else panic("they have an account")
  add_to(LastingOutbox {}, edit tx, member, subject, text)
}

fn add_to<Q: jobs.Queue of Notice>(queue: Q, edit tx: Tx, reader: Member, subject: Str, text: Str) {
  queue.add(edit tx, reader.id, Notice { to: reader.name, subject, text })
}

// Each queue has a worker, which delivers its mail until the server stops.
pub fn add_workers(edit router: backend.Router) {
  router.background(() => run_worker(Outbox {}, jobs.Options {}))
  router.background(() => run_worker(LastingOutbox {}, jobs.Options { give_up: :not_ever }))
}

fn run_worker<Q: jobs.Queue of Notice>(queue: Q, options: jobs.Options) {
  (mailer, site_url) = account_mail.read_settings() catch _ { return }
  queue.run_calls(database, :one_peer, job => deliver(mailer, site_url, job), options: options)
}

fn deliver(mailer: Mailer, site_url: Href, job: jobs.Job<Notice>) {
  address = smtp.Address.parse_international(job.value.to)
    else fail jobs.give_up(error.other("bad address"))
  message = smtp.Mail {
    sender: smtp.Mailbox { name: "Letters of Authority", address: mailer.sender },
    to: [smtp.Mailbox { name: "", address }],
    subject: job.value.subject,
    text: "{job.value.text}\n\nSign in at {site_url}\n",
  }

  jobs.require_sent(mail.try_send_smtp(mailer.relay, job.idempotency_key, message))
}
