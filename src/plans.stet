// The filings that an agent means to make.
import calls { Edit, Seen }
import fields
import time { Date }
import server/backend { Now, Tx, User }
import ../share/fraction { Fraction }
import ../share/kinds { Readiness }
import ./access { KeptLot }
import ./filing { Plan, Work }
import ./filings { Authority, Proposal }
import ./lot { Property }
import ./state { State }
import ./support { Support }
import ./tally { Tally }

pub data ListedPlan {
  key id: Text,
  lot_id: Text,
  address: Text,
  title: Text,
  kind: Text,
  planned_for: Date,
  is_overdue: Bool,
  behind: Fraction,
  readiness: Readiness,
}

pub ListedPlan is fields.Fields

pub fn listed(db: State, user: User, kept: KeptLot, today: Date) -> List<ListedPlan> {
  letters = access.letters(db, user, kept.id)
  access.plans(db, kept).map(((id, Plan { work, .. })) => {
    support = Support(kept.lot.ownership, letters, work, today)
    ListedPlan {
      id,
      lot_id: kept.id,
      address: kept.lot.property.address,
      title: work.title,
      kind: work.kind.label,
      planned_for: work.planned_for,
      is_overdue: work.planned_for < today,
      behind: support.behind,
      readiness: support.readiness,
    }
  })
}

pub data ShownPlan {
  id: Text,
  lot_id: Text,
  property: Property,
  work: Work,
  today: Date,
  counted_on: Date,
  support: Support,
  asked: Map<Text, Date>,
  proposal: Proposal,
}

pub fn shown(db: State, user: User, kept: KeptLot, id: Str, today: Date) -> ShownPlan {
  Plan { work, asked } = access.plan(db, kept, id)
  letters = access.letters(db, user, kept.id)
  authority = Authority(Tally(kept.lot.ownership, letters, work.kind, today))
  ShownPlan {
    id,
    lot_id: kept.id,
    property: kept.lot.property,
    work,
    today,
    counted_on: work.counted_on(today),
    support: Support(kept.lot.ownership, letters, work, today),
    asked,
    proposal: Proposal { work, day: today, authority },
  }
}

export mutation add(user: User, edit db: State, edit tx: Tx, lot_id: Text, work: Work) -> Text {
  kept = access.kept_lot(db, user, lot_id)
  check_not_past(work.planned_for, db.today(tx.now))
  id = tx.new_id()
  db.plans.insert((kept.id, id), Plan { work })
  id
}

export mutation update(
  user: User,
  edit db: State,
  now: Now,
  lot_id: Text,
  id: Text,
  change: Edit<Work>,
) -> Work {
  var plan = access.plan(db, access.kept_lot(db, user, lot_id), id)
  work = change.over(plan.work)
  if work.planned_for != plan.work.planned_for { check_not_past(work.planned_for, db.today(now)) }
  if work.kind != plan.work.kind { plan.asked = Map() }
  plan.work = work
  db.plans.put((lot_id, id), plan)
  work
}

export mutation drop(user: User, edit db: State, lot_id: Text, id: Text, seen: Seen<Work>) {
  seen.check_unchanged(access.plan(db, access.kept_lot(db, user, lot_id), id).work)
  db.plans.remove((lot_id, id))
}

fn check_not_past(day: Date, today: Date) {
  if day < today { fail calls.invalid("That date has already passed.") }
}
