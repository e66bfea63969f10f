// The jobs that an agent plans, each with the filings that she means to make.
import calls { Edit, Seen }
import fields
import time { Date }
import server/backend { Now, Tx, User }
import ../share/fraction { Fraction }
import ../share/kinds { Readiness }
import ./access { KeptLot }
import ./filing { Work }
import ./job { Job, PlannedFiling }
import ./filings { Authority, Proposal }
import ./lot { Property }
import ./state { State }
import ./support { Support }
import ./tally { Tally }

// `planned_for` is its earliest day, and `behind` is its lowest total.
pub data ListedJob {
  key id: Text,
  lot_id: Text,
  address: Text,
  title: Text,
  kinds: Text,
  planned_for: Date,
  is_overdue: Bool,
  behind: Fraction,
  readiness: Readiness,
}

pub ListedJob is fields.Fields

pub fn listed(db: State, user: User, kept: KeptLot, today: Date) -> List<ListedJob> {
  (ownership, letters) = (kept.lot.ownership, access.letters(db, user, kept.id))
  access.jobs(db, kept).map(((id, job)) => {
    Support { readiness, filings, .. } = Support(ownership, letters, job, today)
    weakest = filings.min_by(it => it.behind.parts_of(ownership.whole)) else panic("it has one")
    ListedJob {
      id,
      lot_id: kept.id,
      address: kept.lot.property.address,
      title: job.title,
      kinds: kinds.labels(filings.map(it => it.kind)),
      planned_for: filings[0].planned_for,
      is_overdue: filings[0].planned_for < today,
      behind: weakest.behind,
      readiness,
    }
  })
}

pub data ShownJob {
  id: Text,
  lot_id: Text,
  property: Property,
  work: Work,
  today: Date,
  support: Support,
  asked: Map<Text, Date>,
  proposals: List<Proposal>,
}

pub fn shown(db: State, user: User, kept: KeptLot, id: Str, today: Date) -> ShownJob {
  (job, letters) = (access.job(db, kept, id), access.letters(db, user, kept.id))
  ShownJob {
    id,
    lot_id: kept.id,
    property: kept.lot.property,
    work: job.works()[0],
    today,
    support: Support(kept.lot.ownership, letters, job, today),
    asked: job.last_asked,
    proposals: job.works().map(work => Proposal {
      work,
      day: today,
      authority: Authority(Tally(kept.lot.ownership, letters, work.kind, today)),
    }),
  }
}

export mutation add(user: User, edit db: State, edit tx: Tx, lot_id: Text, work: Work) -> Text {
  kept = access.kept_lot(db, user, lot_id)
  check_not_past(work.planned_for, db.today(tx.now))
  id = tx.new_id()
  db.jobs.insert((kept.id, id), job_for(work))
  id
}

export mutation update(
  user: User,
  edit db: State,
  now: Now,
  lot_id: Text,
  id: Text,
  change: Edit<Work>,
) -> Work {
  was = access.job(db, access.kept_lot(db, user, lot_id), id)
  planned = was.works()[0]
  work = change.over(planned)
  if work.planned_for != planned.planned_for { check_not_past(work.planned_for, db.today(now)) }
  asked = was.filings.get(work.kind)?.asked else Map()
  db.jobs.put((lot_id, id), Job { ..job_for(work, asked: asked), last_asked: asked })
  work
}

pub fn job_for(work: Work, asked: Map<Text, Date> = Map()) -> Job {
  filings = Map.of([work], it => (it.kind, PlannedFiling { planned_for: it.planned_for, asked }))
  Job { title: work.title, filings }
}

export mutation drop(user: User, edit db: State, lot_id: Text, id: Text, seen: Seen<Work>) {
  seen.check_unchanged(access.job(db, access.kept_lot(db, user, lot_id), id).works()[0])
  db.jobs.remove((lot_id, id))
}

fn check_not_past(day: Date, today: Date) {
  if day < today { fail calls.invalid("That date has already passed.") }
}
