// The filings that an agent means to make.
import calls { Edit, Seen }
import fields
import time { Date }
import server/backend { Now, Tx, User }
import ../share/fraction { Fraction }
import ../share/kinds { Readiness }
import ./access { KeptLot }
import ./filing { Work }
import ./job { Job, PlannedFiling }
import ./filings { Authority, Proposal }
import ./lot { Property }
import ./state { State }
import ./support { Support }
import ./tally { Tally }

pub data ListedPlan {
  key id: Text,
  lot_id: Text,
  address: Text,
  title: Text,
  kind: Text,
  planned_for: Date,
  is_overdue: Bool,
  behind: Fraction,
  readiness: Readiness,
}

pub ListedPlan is fields.Fields

pub fn listed(db: State, user: User, kept: KeptLot, today: Date) -> List<ListedPlan> {
  letters = access.letters(db, user, kept.id)
  access.jobs(db, kept).map(((id, job)) => {
    work = job.works()[0]
    support = Support(kept.lot.ownership, letters, work, today)
    ListedPlan {
      id,
      lot_id: kept.id,
      address: kept.lot.property.address,
      title: work.title,
      kind: work.kind.label,
      planned_for: work.planned_for,
      is_overdue: work.planned_for < today,
      behind: support.behind,
      readiness: support.readiness,
    }
  })
}

pub data ShownPlan {
  id: Text,
  lot_id: Text,
  property: Property,
  work: Work,
  today: Date,
  counted_on: Date,
  support: Support,
  asked: Map<Text, Date>,
  proposal: Proposal,
}

pub fn shown(db: State, user: User, kept: KeptLot, id: Str, today: Date) -> ShownPlan {
  job = access.job(db, kept, id)
  work = job.works()[0]
  letters = access.letters(db, user, kept.id)
  authority = Authority(Tally(kept.lot.ownership, letters, work.kind, today))
  ShownPlan {
    id,
    lot_id: kept.id,
    property: kept.lot.property,
    work,
    today,
    counted_on: work.counted_on(today),
    support: Support(kept.lot.ownership, letters, work, today),
    asked: job.last_asked,
    proposal: Proposal { work, day: today, authority },
  }
}

export mutation add(user: User, edit db: State, edit tx: Tx, lot_id: Text, work: Work) -> Text {
  kept = access.kept_lot(db, user, lot_id)
  check_not_past(work.planned_for, db.today(tx.now))
  id = tx.new_id()
  db.jobs.insert((kept.id, id), job_for(work))
  id
}

export mutation update(
  user: User,
  edit db: State,
  now: Now,
  lot_id: Text,
  id: Text,
  change: Edit<Work>,
) -> Work {
  was = access.job(db, access.kept_lot(db, user, lot_id), id)
  planned = was.works()[0]
  work = change.over(planned)
  if work.planned_for != planned.planned_for { check_not_past(work.planned_for, db.today(now)) }
  asked = was.filings.get(work.kind)?.asked else Map()
  db.jobs.put((lot_id, id), Job { ..job_for(work, asked: asked), last_asked: asked })
  work
}

pub fn job_for(work: Work, asked: Map<Text, Date> = Map()) -> Job {
  filings = Map.of([work], it => (it.kind, PlannedFiling { planned_for: it.planned_for, asked }))
  Job { title: work.title, filings }
}

export mutation drop(user: User, edit db: State, lot_id: Text, id: Text, seen: Seen<Work>) {
  seen.check_unchanged(access.job(db, access.kept_lot(db, user, lot_id), id).works()[0])
  db.jobs.remove((lot_id, id))
}

fn check_not_past(day: Date, today: Date) {
  if day < today { fail calls.invalid("That date has already passed.") }
}
