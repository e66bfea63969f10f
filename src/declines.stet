// Saying no to some of a job's filings, and taking that back.
import calls
import server/backend { Tx, User }
import server/private_rows { Private }
import ../share/kinds { FilingKind }
import ./access { AskedJob, OwnedLot }
import ./allowed_changes
import ./asking
import ./decline { Decline, DeclineKey, Reason }
import ./notices
import ./office_time { OfficeClock }
import ./state { State }

// A job that they haven't been asked about is refused just as one that doesn't exist.
export mutation add(
  user: User,
  edit db: State,
  edit tx: Tx,
  lot_id: Text,
  job_id: Text,
  declined: List<FilingKind>,
  reason: Reason,
) {
  owned = access.owned_lot(db, user, lot_id)
  if declined.is_empty() {
    fail calls.invalid("Choose at least one filing.", field: "declined")
  }

  job = access.find_asked_job(db, user, owned, job_id) else fail not_on_card()
  (letters, clock) = (access.own_letters(db, user, lot_id), OfficeClock(db, tx.now))
  on_card = asking.worth_asking(job.works, owned.holding, letters, job.declines, clock.today)
  if not declined.all(kind => on_card.any(work => work.kind == kind)) { fail not_on_card() }

  chosen = on_card.map(work => work.kind).filter(kind => declined.has(kind))
  for kind in chosen {
    invariant every key: DeclineKey {
      identical(db.declines.row(key), (old db).declines.row(key))
        or (key.2 == user.id
          and db.declines.row(key) is some(stored)
          and allowed_changes.is_true_no(old db, key, stored, tx.now))
    }

    db.declines.put((lot_id, job_id, user.id, kind.name), Private(user.id, Decline {
      owner_id: user.id,
      tenure: owned.holding.tenure,
      agent_id: owned.agent_id,
      kind,
      reason,
      declined_at: tx.now,
    }))
  }

  tell_agent(edit tx, clock, owned, job, "has said no", chosen, reason)
}

fn not_on_card() -> calls.CallError {
  calls.invalid("You can only say no to a filing that you're being asked about.")
}

export mutation take_back(
  user: User,
  edit db: State,
  edit tx: Tx,
  lot_id: Text,
  job_id: Text,
  kind: FilingKind,
) {
  owned = access.owned_lot(db, user, lot_id)
  job = access.find_asked_job(db, user, owned, job_id) else fail not_declined()
  if not job.declines.any(no => no.kind == kind) { fail not_declined() }
  db.declines.remove((lot_id, job_id, user.id, kind.name))
  tell_agent(edit tx, OfficeClock(db, tx.now), owned, job, "has taken back a no", [kind], "")
}

fn not_declined() -> calls.CallError { calls.not_found("You haven't declined that filing.") }

fn tell_agent(
  edit tx: Tx,
  clock: OfficeClock,
  owned: OwnedLot,
  job: AskedJob,
  done: Str,
  about: [FilingKind],
  reason: Str,
) {
  if not access.agent_may_read(tx, owned.agent_id) { return }

  var text = """
    {owned.holding.owner.name}, an owner of {owned.lot.property.address}, {done}.

    Work: {job.title}
    Kinds of filing: {kinds.labels(about)}
    When: {clock.for_mail(tx.now)}
    """
  if not reason.is_blank() { text.add("\nReason: {reason}") }
  notices.send(edit tx, owned.agent_id, "An owner {done}", text)
}
