// An agent's register of lots.
import calls
import email { Email }
import fields
import time { Date }
import unicode
import server/backend { After, Now, Tx, User }
import server/private_rows { Private }
import ../share/fraction { Fraction }
import ../share/kinds { FilingKind }
import ./access
import ./account_mail
import ./filings { ListedFiling }
import ./letter { Letter }
import ./letters { ShownLetter }
import ./lot { Lot, Property, Transfer, is_undone }
import ./namesakes { Namesakes }
import ./office_time { OfficeClock }
import ./owner_accounts
import ./ownership { Name, Owner, Ownership }
import ./jobs { ListedJob }
import ./state { State }
import ./tally { Tally }

pub data ListedLot { key id: Text, address: Text, parcel: Text, owners: Text }
pub ListedLot is fields.Fields

export query list(user: User, db: State) -> List<ListedLot> {
  access.kept_lots(db, user).map(kept => {
    Property { address, parcel } = kept.lot.property
    names = kept.lot.ownership.largest_first().map(holding => Text(holding.owner.name))
    ListedLot { id: kept.id, address, parcel, owners: names.join(", ") }
  })
}

// `parts` is there to sort by.
pub data ListedOwner { key id: Text, name: Name, email: Text, share: Fraction, parts: Int }
pub ListedOwner is fields.Fields

// `has_seller_left` says that they own none of the lot now.
pub data ListedTransfer {
  number: Int,
  kind: Text,
  seller: Text,
  buyer: Text,
  share: Fraction,
  dated: Date,
  is_undone: Bool,
  can_undo: Bool,
  has_seller_left: Bool,
}

pub ListedTransfer is fields.Fields

// What today's letters come to for one kind of filing. `good_through` is none unless that's enough.
pub data Standing { key kind: FilingKind, behind: Fraction, good_through: Date? }

pub data ShownLot {
  id: Text,
  property: Property,
  today: Date,
  owners: List<ListedOwner>,
  transfers: List<ListedTransfer>,
  standings: List<Standing>,
  letters: List<ShownLetter>,
  jobs: List<ListedJob>,
  filings: List<ListedFiling>,
}

export query one(user: User, db: State, now: Now, id: Text) -> ShownLot {
  kept = access.kept_lot(db, user, id)
  (lot, clock) = (kept.lot, OfficeClock(db, now))
  (granted, ends) = (access.letters(db, user, id), lot.tenure_ends())
  ShownLot {
    id,
    property: lot.property,
    today: clock.today,
    owners: listed_owners(lot),
    transfers: listed_transfers(lot),
    standings: standings(lot.ownership, granted, clock.today),
    letters: granted.map(it => letters.shown(it, ends, clock)),
    jobs: jobs.listed(db, user, kept, clock.today),
    filings: filings.listed(db, user, id),
  }
}

fn standings(ownership: Ownership, granted: [Letter], today: Date) -> List<Standing> {
  FilingKind.all.map(kind => {
    tally = Tally(ownership, granted, kind, today)
    Standing { kind, behind: tally.behind(), good_through: tally.good_through() }
  })
}

fn listed_owners(lot: Lot) -> List<ListedOwner> {
  lot.ownership.largest_first().map(holding => ListedOwner {
    id: holding.owner.id,
    name: holding.owner.name,
    email: holding.owner.email,
    share: lot.ownership.share_of(holding.owner.id),
    parts: holding.parts,
  })
}

fn listed_transfers(lot: Lot) -> List<ListedTransfer> {
  parties = lot.transfers.flat_map(transfer => [transfer.seller, transfer.buyer])
  namesakes = Namesakes(parties + lot.ownership.holdings.values().map(holding => holding.owner))
  List.filled_by(lot.transfers.size, i => {
    Transfer { kind, seller, buyer, share, dated, .. } = lot.transfers[i]
    ListedTransfer {
      number: i + 1,
      kind: kind.label,
      seller: namesakes.label(seller),
      buyer: namesakes.label(buyer),
      share,
      dated,
      is_undone: is_undone(lot.transfers, i),
      can_undo: i + 1 == lot.transfers.size and lot.undoable() is not none,
      has_seller_left: not lot.ownership.holdings.has(seller.id),
    }
  })
}

// `row` only tells the form's rows apart.
pub data FirstOwner { key row: Int, name: Name, email: Email, share: Fraction }
pub data NewLot { property: Property, owners: List<FirstOwner> }

export mutation add(user: User, new_lot: NewLot) -> After<NewLot, Text> {
  access.check_agent(user)
  account_mail.check_can_send()
  After(new_lot)
}

NewLot is backend.Change {
  fn save(self, user: User, edit db: State, edit tx: Tx) -> Text {
    access.check_agent(user)
    id = tx.new_id()
    check_parcel_is_new(db, user, id, @property)

    var shares = List<(Owner, Fraction)>()
    for first in @owners {
      shares.push(
        (owner_accounts.find_or_invite(edit db, edit tx, first.name, first.email), first.share)
      )
    }

    ownership = Ownership(shares) catch refusal { fail calls.invalid(refusal.sentence()) }
    db.lots.insert(id, Private(user.id, Lot { property: @property, ownership }))
    id
  }
}

// A parcel that was recorded twice could have two sets of owners.
pub fn check_parcel_is_new(db: State, user: User, id: Str, property: Property) {
  parcel = unicode.name_key(property.parcel)
  for other in access.kept_lots(db, user) {
    if other.id != id and unicode.name_key(other.lot.property.parcel) == parcel {
      fail calls.invalid("You've already recorded that parcel, as {other.lot.property.address}.")
    }
  }
}
