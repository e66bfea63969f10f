// Asking an owner for a letter.
import calls
import server/backend { Tx, User }
import ./access
import ./account
import ./notices
import ./owner_accounts
import ./state { State }

export mutation ask(
  user: User,
  edit db: State,
  edit tx: Tx,
  lot_id: Text,
  id: Text,
  owner_id: Text,
) {
  kept = access.kept_lot(db, user, lot_id)
  var job = access.job(db, kept, id)
  holding = kept.lot.ownership.holdings.get(owner_id)
    else fail calls.invalid("They no longer own a share of this lot.")

  (work, today, letters) = (job.works()[0], db.today(tx.now), access.letters(db, user, lot_id))
  if letters.any(it => it.covers(holding, work.kind, work.counted_on(today))) {
    fail calls.invalid("{holding.owner.name} is already behind this filing.")
  }

  if job.last_asked.get(owner_id) == today {
    fail calls.invalid("You've already asked {holding.owner.name} today.")
  }

  job.note_request(owner_id, [work], today)
  db.jobs.put((lot_id, id), job)
  owner_accounts.renew_invitation(edit tx, owner_id)
  text = """
    {account.name_of(db, user.id)} asks for your letter of authority, as an owner of {kept.lot.property.address}.

    Work: {work.title}
    Kind of filing: {work.kind.label}
    Planned for: {work.planned_for}

    It's your choice, and you needn't do anything to say no.
    """
  notices.send(edit tx, owner_id, "A request for your letter of authority", text)
}
