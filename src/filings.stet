// Recording a filing, and reading its record.
import calls { Seen }
import fields
import time { Date }
import server/backend { Now, Tx, User }
import server/private_rows { Private }
import ../share/fraction { Fraction }
import ../share/kinds { FilingKind }
import ./access
import ./account
import ./filing { Filing, Reference, Work }
import ./lot { Lot, Property, Transfer, is_undone }
import ./namesakes { Namesakes }
import ./notices
import ./office_time { OfficeClock }
import ./jobs { ShownJob }
import ./state { State }
import ./tally { Tally }

pub data CitedLetter { id: Text, signed_as: Text, granted_on: Date, until: Date }
pub data CountedOwner { name: Text, label: Text, share: Fraction, letter: CitedLetter? }
pub data Authority { behind: Fraction, owners: List<CountedOwner> }

pub fn Authority.new(tally: Tally, clock: OfficeClock) -> Authority {
  namesakes = Namesakes(tally.lines.map(line => line.holding.owner))
  owners = tally.lines.map(line => CountedOwner {
    name: line.holding.owner.name,
    label: namesakes.label(line.holding.owner),
    share: tally.share_of(line),
    letter: line.letter.map(it => CitedLetter {
      id: it.id,
      signed_as: it.owner_name,
      granted_on: clock.day_of(it.granted_at),
      until: it.terms.until,
    }),
  })

  Authority { behind: tally.behind(), owners }
}

// What an agent is shown before she records a filing, and so agrees to.
pub data Proposal { work: Work, day: Date, authority: Authority }

// Returns the record's id.
export mutation record(
  user: User,
  edit db: State,
  edit tx: Tx,
  lot_id: Text,
  job_id: Text,
  kind: FilingKind,
  seen: Seen<Proposal>,
  reference: Reference,
) -> Text {
  kept = access.kept_lot(db, user, lot_id)
  if db.filings.has((lot_id, job_id)) {
    fail calls.invalid("That filing has already been recorded.")
  }

  (job, clock) = (access.job(db, kept, job_id), OfficeClock(db, tx.now))
  work = job.work(kind) else fail calls.not_found("That filing is no longer planned.")
  tally = Tally(kept.lot.ownership, access.letters(db, user, lot_id), work.kind, clock.today)
  if not tally.exceeds_half() {
    fail calls.invalid(
      "The shares behind you today total {tally.behind()}, and you need more than half."
    )
  }

  seen.check_unchanged(Proposal { work, day: clock.today, authority: Authority(tally, clock) })
  filing = Filing {
    work,
    reference,
    property: kept.lot.property,
    agent_name: account.name_of(db, user.id),
    filed_on: clock.today,
    transfer_count: kept.lot.transfers.size,
    authority: tally,
    job_id,
  }

  rest = job.without(kind)
  id = if rest is none { job_id } else { tx.new_id() }
  match rest {
    some(left) => db.jobs.put((lot_id, job_id), left)
    none => db.remove_job(lot_id, job_id)
  }

  db.filings.insert((lot_id, id), Private(user.id, filing))
  tell_backers(edit tx, filing)
  id
}

fn tell_backers(edit tx: Tx, filing: Filing) {
  text = """
    {filing.agent_name} has recorded a filing for {filing.property.address}, which relies on your letter.

    Work: {filing.work.title}
    Kind of filing: {filing.work.kind.label}
    Filed on: {filing.filed_on}
    """
  for line in filing.authority.lines {
    if line.letter is some(letter) {
      notices.send(edit tx, letter.owner_id, "A filing has relied on your letter", text)
    }
  }
}

// `has_late_transfer` says that a deed which may have been signed before the filing was only
// recorded after it. A deed has no time of day, so that includes one with the filing's own date.
pub data Record {
  title: Text,
  kind: FilingKind,
  reference: Text,
  property: Property,
  agent_name: Text,
  filed_on: Date,
  authority: Authority,
  has_late_transfer: Bool,
}

fn Record.new(filing: Filing, lot: Lot, clock: OfficeClock) -> Record {
  Filing { work, reference, property, agent_name, filed_on, transfer_count, authority, .. } = filing
  Record {
    title: work.title,
    kind: work.kind,
    reference,
    property,
    agent_name,
    filed_on,
    authority: Authority(authority, clock),
    has_late_transfer: has_late(lot.transfers[transfer_count..], filed_on),
  }
}

// `later` were recorded after the filing. A mistake and its undoing cancel out if both are among
// them, so an undoing only counts if it's the first.
fn has_late(later: [Transfer], filed_on: Date) -> Bool {
  for place, transfer in later {
    is_canceled = is_undone(later, place) or (transfer.is_undoing and place > 0)
    if transfer.dated <= filed_on and not is_canceled { return true }
  }

  false
}

// The record of a job's last filing takes over its id, so a screen that shows the job follows
// along.
pub type ShownFiling = planned(ShownJob) | recorded(Record)

export query one(user: User, db: State, now: Now, lot_id: Text, id: Text) -> ShownFiling {
  (kept, clock) = (access.kept_lot(db, user, lot_id), OfficeClock(db, now))
  match access.find_filing(db, user, lot_id, id) {
    some(filing) => :recorded(Record(filing, kept.lot, clock))
    none => :planned(jobs.shown(db, user, kept, id, clock))
  }
}

pub data ListedFiling {
  key id: Text,
  lot_id: Text,
  address: Text,
  title: Text,
  kind: Text,
  reference: Text,
  filed_on: Date,
  behind: Fraction,
}

pub ListedFiling is fields.Fields

export query list(user: User, db: State) -> List<ListedFiling> {
  access.kept_lots(db, user).flat_map(kept => listed(db, user, kept.id))
}

pub fn listed(db: State, user: User, lot_id: Str) -> List<ListedFiling> {
  access.filings(db, user, lot_id).map(((id, filing)) => ListedFiling {
    id,
    lot_id,
    address: filing.property.address,
    title: filing.work.title,
    kind: filing.work.kind.label,
    reference: filing.reference,
    filed_on: filing.filed_on,
    behind: filing.authority.behind(),
  })
}
