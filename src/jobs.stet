// The jobs that an agent plans, each with the filings that she means to make.
import calls { Edit, Seen }
import fields
import time { Date }
import server/backend { Now, Tx, User }
import ../share/fraction { Fraction }
import ../share/kinds { FilingKind, Readiness }
import ./access { KeptLot }
import ./decline { Decline }
import ./filing { Title }
import ./job { Filings, Job, PlannedFiling }
import ./filings { Authority, Proposal }
import ./lot { Property }
import ./office_time { OfficeClock }
import ./state { State }
import ./support { Support }
import ./tally { Tally }

// `planned_for` is its earliest day, and `behind` is its lowest total. `recordable` has the filings
// that can be recorded today, if `readiness` would hide that.
pub data ListedJob {
  key id: Text,
  lot_id: Text,
  address: Text,
  title: Text,
  kinds: Text,
  planned_for: Date,
  is_overdue: Bool,
  behind: Fraction,
  readiness: Readiness,
  recordable: List<FilingKind>,
}

pub ListedJob is fields.Fields

pub fn listed(db: State, user: User, kept: KeptLot, today: Date) -> List<ListedJob> {
  (ownership, letters) = (kept.lot.ownership, access.letters(db, user, kept.id))
  access.jobs(db, kept).map(((id, job)) => {
    declines = access.declines(db, user, kept.id, id)
    Support { readiness, filings, .. } = Support(ownership, letters, declines, job, today)
    weakest = filings.min_by(it => it.behind.parts_of(ownership.whole)) else panic("it has one")
    recordable = filings.filter(it => it.readiness.is_enough_today()).map(it => it.kind)
    ListedJob {
      id,
      lot_id: kept.id,
      address: kept.lot.property.address,
      title: job.title,
      kinds: kinds.labels(filings.map(it => it.kind)),
      planned_for: filings[0].planned_for,
      is_overdue: filings[0].planned_for < today,
      behind: weakest.behind,
      readiness,
      recordable: if readiness.is_enough_today() { [] } else { recordable },
    }
  })
}

// What an agent can change of a job.
pub data FilingDay { key kind: FilingKind, planned_for: Date }
pub data Plan { title: Title, filings: List<FilingDay> }

fn Plan.new(job: Job) -> Plan {
  filings = job.works().map(work => FilingDay { kind: work.kind, planned_for: work.planned_for })
  Plan { title: job.title, filings }
}

// A no is set aside while a letter of its owner's covers the filing's day.
pub data ShownDecline {
  owner: Text,
  share: Fraction,
  kind: FilingKind,
  reason: Text,
  declined_on: Date,
  is_set_aside: Bool,
}

pub data ShownJob {
  id: Text,
  lot_id: Text,
  property: Property,
  plan: Plan,
  today: Date,
  support: Support,
  asked: Map<Text, Date>,
  declines: List<ShownDecline>,
  proposals: List<Proposal>,
}

pub fn shown(db: State, user: User, kept: KeptLot, id: Str, clock: OfficeClock) -> ShownJob {
  (job, letters, today) = (access.job(db, kept, id), access.letters(db, user, kept.id), clock.today)
  declines = access.declines(db, user, kept.id, id).filter(no => no.lasts_in(kept.lot.ownership))
  support = Support(kept.lot.ownership, letters, declines, job, today)
  ShownJob {
    id,
    lot_id: kept.id,
    property: kept.lot.property,
    plan: Plan(job),
    today,
    support,
    asked: job.last_asked,
    declines: shown_declines(declines, support, clock),
    proposals: job.works().map(work => Proposal {
      work,
      day: today,
      authority: Authority(Tally(kept.lot.ownership, letters, work.kind, today), clock),
    }),
  }
}

// The oldest is first.
fn shown_declines(declines: [Decline], support: Support, clock: OfficeClock) -> List<ShownDecline> {
  owners = Map.of(support.owners, owner => (owner.id, owner))
  declines.sorted_by(no => no.declined_at).map(no => {
    owner = owners.get(no.owner_id) else panic("they own a share")
    ShownDecline {
      owner: owner.label,
      share: owner.share,
      kind: no.kind,
      reason: no.reason,
      declined_on: clock.day_of(no.declined_at),
      is_set_aside: owner.behind.any(it => it.kind == no.kind),
    }
  })
}

export mutation add(user: User, edit db: State, edit tx: Tx, lot_id: Text, plan: Plan) -> Text {
  kept = access.kept_lot(db, user, lot_id)
  today = OfficeClock(db, tx.now).today
  job = Job { title: plan.title, filings: planned_filings(plan, Map(), today) }
  id = tx.new_id()
  db.jobs.insert((kept.id, id), job)
  id
}

export mutation update(
  user: User,
  edit db: State,
  now: Now,
  lot_id: Text,
  id: Text,
  change: Edit<Plan>,
) -> Plan {
  was = access.job(db, access.kept_lot(db, user, lot_id), id)
  (plan, today) = (change.over(Plan(was)), OfficeClock(db, now).today)
  job = Job { ..was, title: plan.title, filings: planned_filings(plan, was.filings, today) }
  db.jobs.put((lot_id, id), job)
  Plan(job)
}

export mutation drop(user: User, edit db: State, lot_id: Text, id: Text, seen: Seen<Plan>) {
  seen.check_unchanged(Plan(access.job(db, access.kept_lot(db, user, lot_id), id)))
  db.remove_job(lot_id, id)
}

// A filing that the job had already keeps its requests, and may stay overdue.
fn planned_filings(plan: Plan, earlier: Filings, today: Date) -> Filings {
  var planned: Filings = Map()
  for FilingDay { kind, planned_for } in plan.filings {
    if planned.has(kind) {
      fail calls.invalid("A job can only have one filing of each kind.")
    }

    was = earlier.get(kind)
    if planned_for < today and was?.planned_for != planned_for {
      fail calls.invalid("That date has already passed.")
    }

    planned[kind] = PlannedFiling { planned_for, asked: was?.asked else Map() }
  }

  if planned.is_empty() { fail calls.invalid("A job needs at least one filing.") }
  planned
}
