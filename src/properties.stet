// Lots as their owners see them. Nothing here depends on another owner's letters or answers.
import fields
import time { Date }
import server/backend { Now, User }
import ../share/fraction { Fraction }
import ../share/kinds { FilingKind }
import ./access { OwnedLot, Reliance }
import ./asking
import ./letter { Letter }
import ./letters { ShownLetter, Wording }
import ./lot { Property, Transfer, is_undone }
import ./office_time { OfficeClock }
import ./state { State }

pub data CoOwner { name: Text, share: Fraction, is_me: Bool }

// What an owner's letters come to for one kind of filing.
pub data Authorized { key kind: FilingKind, until: Date }

pub data AskedFiling { key kind: FilingKind, planned_for: Date }

// A job's card, with the filings that they've been asked about and are still worth asking about.
// `needed_on` is the latest of their days.
pub data Request { key id: Text, title: Text, filings: List<AskedFiling>, needed_on: Date }

pub data OwnDecline { job_id: Text, title: Text, kind: FilingKind, reason: Text, declined_on: Date }

pub data Stake {
  share: Fraction,
  wording: Wording,
  owners: List<CoOwner>,
  authorized: List<Authorized>,
  requests: List<Request>,
  declines: List<OwnDecline>,
}

// `number` counts only their own transfers, since the lot's numbers would give away the others.
pub data OwnTransfer {
  number: Int,
  kind: Text,
  seller: Text,
  buyer: Text,
  share: Fraction,
  dated: Date,
  recorded_on: Date,
  is_undone: Bool,
}

pub OwnTransfer is fields.Fields

// A former owner has no `stake`. The newest letters, filings and transfers are first.
pub data OwnProperty {
  key id: Text,
  property: Property,
  today: Date,
  stake: Stake?,
  letters: List<ShownLetter>,
  filings: List<Reliance>,
  transfers: List<OwnTransfer>,
}

export query list(user: User, db: State, now: Now) -> List<OwnProperty> {
  ids = access.property_ids(db, user)
  if ids.is_empty() { return [] }  // Every agent's first screen asks, and most need no clock.

  clock = OfficeClock(db, now)
  ids
    .map(id => own_property(db, user, id, clock))
    .sorted_by(own => (own.stake is none, own.property.address[..]))
}

export query one(user: User, db: State, now: Now, id: Text) -> OwnProperty {
  own_property(db, user, id, OfficeClock(db, now))
}

fn own_property(db: State, user: User, id: Str, clock: OfficeClock) -> OwnProperty {
  history = access.history(db, user, id)
  owned = access.find_owned_lot(db, user, id)
  own_letters = access.own_letters(db, user, id)
  OwnProperty {
    id,
    property: history.property,
    today: clock.today,
    stake: owned.map(lot => stake_in(db, user, lot, own_letters, clock)),
    letters: own_letters.reversed().map(own => letters.shown(own, history.tenure_ends, clock)),
    filings: access.reliances(db, user, id).sorted_by(filing => filing.filed_on).reversed(),
    transfers: own_transfers(history.transfers, clock).reversed(),
  }
}

fn own_transfers(transfers: [Transfer], clock: OfficeClock) -> List<OwnTransfer> {
  List.filled_by(transfers.size, i => {
    Transfer { kind, seller, buyer, share, dated, recorded_at, .. } = transfers[i]
    OwnTransfer {
      number: i + 1,
      kind: kind.label,
      seller: seller.name,
      buyer: buyer.name,
      share,
      dated,
      recorded_on: clock.day_of(recorded_at),
      is_undone: is_undone(transfers, i),
    }
  })
}

fn stake_in(
  db: State,
  user: User,
  owned: OwnedLot,
  own_letters: [Letter],
  clock: OfficeClock,
) -> Stake {
  (ownership, today) = (owned.lot.ownership, clock.today)
  asked = access.asked_about(db, user, owned)
  Stake {
    share: ownership.share_of(owned.holding.owner.id),
    wording: Wording(db, owned),
    owners: ownership.largest_first().map(holding => CoOwner {
      name: holding.owner.name,
      share: ownership.share_of(holding.owner.id),
      is_me: holding == owned.holding,
    }),
    authorized: FilingKind.all.filter_map(kind => {
      longest = try letter.longest_cover(own_letters, owned.holding, kind, today)
      some(Authorized { kind, until: longest.terms.until })
    }),
    requests: asked.filter_map(job => {
      works = asking.worth_asking(job.works, owned.holding, own_letters, job.declines, today)
      some(Request {
        id: job.id,
        title: job.title,
        filings: works.map(work => AskedFiling { kind: work.kind, planned_for: work.planned_for }),
        needed_on: try works.map(work => work.counted_on(today)).max(),
      })
    }),
    declines: asked.flat_map(job => job.declines.map(no => OwnDecline {
      job_id: job.id,
      title: job.title,
      kind: no.kind,
      reason: no.reason,
      declined_on: clock.day_of(no.declined_at),
    })),
  }
}
