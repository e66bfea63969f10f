// Asking owners for the letters that a job needs.
import calls
import server/backend { Tx, User }
import ./access
import ./account
import ./asking
import ./filing { Work }
import ./invitations
import ./job { Job }
import ./lot { Property }
import ./notices
import ./office_time { OfficeClock }
import ./state { State }

export mutation ask(
  user: User,
  edit db: State,
  edit tx: Tx,
  lot_id: Text,
  id: Text,
  owner_id: Text,
) {
  kept = access.kept_lot(db, user, lot_id)
  var job = access.job(db, kept, id)
  holding = kept.lot.ownership.holdings.get(owner_id)
    else fail calls.invalid("They no longer own a share of this lot.")

  (today, letters) = (OfficeClock(db, tx.now).today, access.letters(db, user, lot_id))
  declines = access.declines_of(db, user, lot_id, id, owner_id)
  named = asking.worth_asking(job.works(), holding, letters, declines, today)
  if named.is_empty() {
    fail calls.invalid("There's nothing to ask {holding.owner.name} about in this job.")
  }

  if job.last_asked.get(owner_id) == today {
    fail calls.invalid("You've already asked {holding.owner.name} today.")
  }

  job.note_request(owner_id, named, today)
  text = mail_text(account.name_of(db, user.id), kept.lot.property, job, named)
  send(edit db, edit tx, owner_id, text)
  db.jobs.put((lot_id, id), job)
}

// Returns how many were asked.
export mutation ask_all(user: User, edit db: State, edit tx: Tx, lot_id: Text, id: Text) -> Int {
  kept = access.kept_lot(db, user, lot_id)
  var job = access.job(db, kept, id), count = 0
  (works, today, letters) =
    (job.works(), OfficeClock(db, tx.now).today, access.letters(db, user, lot_id))
  for owner_id, holding in kept.lot.ownership.holdings {
    declines = access.declines_of(db, user, lot_id, id, owner_id)
    named = asking.worth_asking(works, holding, letters, declines, today)
    if named.is_empty() or job.last_asked.get(owner_id) == today { continue }
    job.note_request(owner_id, named, today)
    text = mail_text(account.name_of(db, user.id), kept.lot.property, job, named)
    send(edit db, edit tx, owner_id, text)
    count += 1
  }

  db.jobs.put((lot_id, id), job)
  count
}

fn send(edit db: State, edit tx: Tx, owner_id: Str, text: Str) {
  invitations.renew(edit db, edit tx, owner_id)
  notices.send(edit tx, owner_id, "A request for your letter of authority", text)
}

fn mail_text(agent_name: Str, property: Property, job: Job, named: [Work]) -> Text {
  lines = named.map(work => "{work.kind.label} filing, planned for {work.planned_for}")
  """
    {agent_name} asks for your letter of authority, as an owner of {property.address}.

    Work: {job.title}
    {lines.join("\n")}

    It's your choice. You can grant a letter, say no to any of these, or do nothing.
    """
}
