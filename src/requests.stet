// Asking owners for the letters that a job needs.
import calls
import time { Date }
import server/backend { Tx, User }
import ./access { KeptLot }
import ./account
import ./asking
import ./filing { Work }
import ./invitations
import ./job { Job }
import ./letter { Letter }
import ./lot { Property }
import ./notices
import ./office_time { OfficeClock }
import ./ownership { Holding }
import ./state { State }

export mutation ask(
  user: User,
  edit db: State,
  edit tx: Tx,
  lot_id: Text,
  id: Text,
  owner_id: Text,
) {
  kept = access.kept_lot(db, user, lot_id)
  var round = Round(db, user, kept, id, tx.now)
  holding = kept.lot.ownership.holdings.get(owner_id)
    else fail calls.invalid("They no longer own a share of this lot.")

  match round.ask(edit db, edit tx, user, holding) {
    :asked => db.jobs.put((lot_id, id), round.job)
    :nothing_to_ask =>
      fail calls.invalid("There's nothing to ask {holding.owner.name} about in this job.")
    :already_asked => fail calls.invalid("You've already asked {holding.owner.name} today.")
  }
}

// Returns how many were asked.
export mutation ask_all(user: User, edit db: State, edit tx: Tx, lot_id: Text, id: Text) -> Int {
  kept = access.kept_lot(db, user, lot_id)
  var round = Round(db, user, kept, id, tx.now), count = 0
  for _, holding in kept.lot.ownership.holdings {
    if round.ask(edit db, edit tx, user, holding) is :asked { count += 1 }
  }

  db.jobs.put((lot_id, id), round.job)
  count
}

// A round of requests about one job. `job` notes who has been asked, and is saved at the end.
type Round {
  lot_id: Text,
  property: Property,
  letters: List<Letter>,
  job_id: Text,
  job: Job,
  works: List<Work>,
  today: Date,
}

fn Round.new(db: State, agent: User, kept: KeptLot, job_id: Str, now: Moment) -> Round {
  job = access.job(db, kept, job_id)
  works = job.works()
  Round {
    lot_id: kept.id,
    property: kept.lot.property,
    letters: access.letters(db, agent, kept.id),
    job_id,
    job,
    works,
    today: OfficeClock(db, now).today,
  }
}

type Outcome = asked | nothing_to_ask | already_asked

fn Round.ask(edit self, edit db: State, edit tx: Tx, agent: User, holding: Holding) -> Outcome {
  owner_id = holding.owner.id
  declines = access.declines_of(db, agent, @lot_id, @job_id, owner_id)
  named = asking.worth_asking(@works, holding, @letters, declines, @today)
  if named.is_empty() { return :nothing_to_ask }
  if @job.last_asked.get(owner_id) == @today { return :already_asked }

  @job.note_request(owner_id, named, @today)
  invitations.renew(edit db, edit tx, owner_id)
  text = mail_text(account.name_of(db, agent.id), @property, @job, named)
  notices.send(edit tx, owner_id, "A request for your letter of authority", text)
  :asked
}

fn mail_text(agent_name: Str, property: Property, job: Job, named: [Work]) -> Text {
  lines = named.map(work => "{work.kind.label} filing, planned for {work.planned_for}")
  """
    {agent_name} asks for your letter of authority, as an owner of {property.address}.

    Work: {job.title}
    {lines.join("\n")}

    It's your choice. You can grant a letter, say no to any of these, or do nothing.
    """
}
