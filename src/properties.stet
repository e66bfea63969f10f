// Lots as their owners see them. Nothing here depends on another owner's letters.
import time { Date }
import server/backend { Now, User }
import ../share/fraction { Fraction }
import ../share/kinds { FilingKind }
import ./access { OwnedLot, Reliance }
import ./filing { Work }
import ./letter { Letter }
import ./letters { ShownLetter, Wording }
import ./lot { Property }
import ./state { State }

pub data CoOwner { name: Text, share: Fraction, is_me: Bool }

// What an owner's letters come to for one kind of filing.
pub data Authorized { key kind: FilingKind, until: Date }

// A planned filing that they've been asked about, and that none of their letters covers.
pub data Request { key id: Text, work: Work, needed_on: Date }

pub data Stake {
  share: Fraction,
  wording: Wording,
  owners: List<CoOwner>,
  authorized: List<Authorized>,
  requests: List<Request>,
}

// A former owner has no `stake`. The newest letters and filings are first.
pub data OwnProperty {
  key id: Text,
  property: Property,
  today: Date,
  stake: Stake?,
  letters: List<ShownLetter>,
  filings: List<Reliance>,
}

export query list(user: User, db: State, now: Now) -> List<OwnProperty> {
  access.property_ids(db, user)
    .map(id => own_property(db, user, id, db.today(now)))
    .sorted_by(own => (own.stake is none, own.property.address[..]))
}

export query one(user: User, db: State, now: Now, id: Text) -> OwnProperty {
  own_property(db, user, id, db.today(now))
}

fn own_property(db: State, user: User, id: Str, today: Date) -> OwnProperty {
  owned = access.find_owned_lot(db, user, id)
  own_letters = access.own_letters(db, user, id)
  OwnProperty {
    id,
    property: own_letters.first()?.property else access.owned_lot(db, user, id).lot.property,
    today,
    stake: owned.map(lot => stake_in(db, lot, own_letters, today)),
    letters: own_letters.reversed().map(own => letters.shown(own, owned?.holding.tenure, today)),
    filings: access.reliances(db, user, id).sorted_by(filing => filing.filed_on).reversed(),
  }
}

fn stake_in(db: State, owned: OwnedLot, own_letters: [Letter], today: Date) -> Stake {
  ownership = owned.lot.ownership
  Stake {
    share: ownership.share_of(owned.holding.owner.id),
    wording: Wording(db, owned),
    owners: ownership.largest_first().map(holding => CoOwner {
      name: holding.owner.name,
      share: ownership.share_of(holding.owner.id),
      is_me: holding == owned.holding,
    }),
    authorized: FilingKind.all.filter_map(kind => {
      longest = try letter.longest_cover(own_letters, owned.holding, kind, today)
      some(Authorized { kind, until: longest.terms.until })
    }),
    requests: access.asked_about(db, owned)
      .filter(
        ((_, work)) => not own_letters.any(
          it => it.covers(owned.holding, work.kind, work.counted_on(today))
        )
      )
      .map(((id, work)) => Request { id, work, needed_on: work.counted_on(today) }),
  }
}
