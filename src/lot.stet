// A lot, as it's saved.
import time { Date }
import ../share/fraction { Fraction }
import ../share/kinds { TransferKind }
import ./ownership { Owner, Ownership }

// A form shows the message that follows each `where`.
pub type Address = Text
  where not it.is_blank() and it.char_count() <= 200, "Enter an address of up to 200 characters."

pub type Parcel = Text
  where not it.is_blank() and it.char_count() <= 60, "Enter a parcel number of up to 60 characters."

// Which piece of land a lot is.
pub data Property { address: Address, parcel: Parcel }

// Seller and buyer stand for the two sides of a gift or an inheritance too. `share` is of the whole
// lot, and `dated` is the date on the deed. `is_undoing` says that it undoes the one before it.
pub data Transfer {
  kind: TransferKind,
  seller: Owner,
  buyer: Owner,
  share: Fraction,
  dated: Date,
  recorded_at: Moment,
  is_undoing: Bool = false,
}

// What `State.rules` asks of an undoing. It's kept apart from `Lot.undoing`, which it checks.
pub fn Transfer.reverses(self, mistake: Transfer) -> Bool {
  not mistake.is_undoing
    and @kind is :correction
    and @seller.id == mistake.buyer.id
    and @buyer.id == mistake.seller.id
    and @share == mistake.share
    and @dated == mistake.dated
}

// The transfers are in the order that they were recorded, and are numbered from 1.
pub data Lot { property: Property, ownership: Ownership, transfers: List<Transfer> = [] }

// If so, the next transfer's number is a tenure that none of its owners has.
pub fn Lot.has_only_past_tenures(self) -> Bool {
  claim result == every _, holding in @ownership.holdings { holding.tenure <= @transfers.size }

  @ownership.holdings.all((_, holding) => holding.tenure <= @transfers.size)
}

pub fn Lot.after(self, transfer: Transfer) -> Lot {
  claim if succeeds {
    result.property == @property and result.transfers == @transfers + [transfer]
  }

  claim if succeeds { result.is_one_transfer_after(self) }
  claim if succeeds and @has_only_past_tenures() { result.has_only_past_tenures() }

  Transfer { seller, buyer, share, .. } = transfer
  ownership = @ownership.after_transfer(seller.id, buyer, share, @transfers.size + 1)
  Lot { property: @property, ownership, transfers: @transfers + [transfer] }
}

// Only the latest transfer can be undone, and an undoing can't.
pub fn Lot.undoable(self) -> Transfer? {
  latest = try @transfers.last()
  if latest.is_undoing { none } else { latest }
}

// An undoing comes right after its mistake and is between the same two, so this works on the lot's
// list, and on one owner's part of it.
pub fn is_undone(transfers: [Transfer], place: Int) -> Bool {
  transfers.get(place + 1)?.is_undoing == true
}

// The correction that would undo the latest transfer. A name may have been corrected since.
pub fn Lot.undoing(self, now: Moment) -> Transfer? {
  claim (result is not none) == (@transfers.last()?.is_undoing == false)
  claim if result is some(made) {
    made.is_undoing
      and made.recorded_at == now
      and @transfers.last() is some(mistake)
      and made.reverses(mistake)
  }

  Transfer { seller, buyer, share, dated, .. } = try @undoable()
  Transfer {
    kind: :correction,
    seller: @ownership.holdings.get(buyer.id)?.owner else buyer,
    buyer: @ownership.holdings.get(seller.id)?.owner else seller,
    share,
    dated,
    recorded_at: now,
    is_undoing: true,
  }
}

// One transfer has been added to the record, and the shares have moved just as it says.
pub spec fn Lot.is_one_transfer_after(self, was: Lot) -> Bool {
  opaque

  transfer = @transfers.last() else return false
  Transfer { seller, buyer, share, .. } = transfer
  @transfers == was.transfers + [transfer]
    and ownership.moves_exactly(@ownership, was.ownership, seller.id, buyer.id, share)
    and ownership.keeps_tenures(@ownership, was.ownership, buyer, @transfers.size)
}

// After a mistake and its undoing, everyone has the share that they had before. Anyone who owned
// one throughout has the same tenure too, so their letters and noes speak for it as they did.
pub proof fn undoing_leaves_nobody_worse_off(was: Lot, mistaken: Lot, undone: Lot) {
  require mistaken.is_one_transfer_after(was) and undone.is_one_transfer_after(mistaken)
  require mistaken.transfers.last() is some(mistake)
    and undone.transfers.last() is some(undoing)
    and undoing.reverses(mistake)
  require mistaken.transfers.last() is some(sale) and sale.seller.id != sale.buyer.id

  (first, last) = (was.ownership, undone.ownership)
  claim every id: Text {
    last.parts_of(id) * first.whole == first.parts_of(id) * last.whole
  }

  claim every id: Text {
    if first.holdings.has(id) and mistaken.ownership.holdings.has(id) {
      last.tenure_of(id) == first.tenure_of(id)
    }
  }

  Transfer { seller, buyer, share, .. } = mistaken.transfers[was.transfers.size]
  ownership.moving_back_restores(first, mistaken.ownership, last, seller.id, buyer.id, share)
}

// When the transfer was recorded that took the last of an owner's share, by their id and tenure.
pub type TenureEnds = Map<(Text, Int), Moment>

// A transfer doesn't say what its seller had left, so this undoes each in turn, from the newest.
pub fn Lot.tenure_ends(self) -> TenureEnds {
  var ends: TenureEnds = Map(), left_at = Map<Text, Moment>(), shares = Map<Text, Fraction>()
  for i, transfer in reverse @transfers {
    Transfer { seller, buyer, share, recorded_at, .. } = transfer
    sellers_share = shares.get(seller.id) else @ownership.share_of(seller.id)
    buyers_share = shares.get(buyer.id) else @ownership.share_of(buyer.id)
    if sellers_share.numerator == 0 { left_at[seller.id] = recorded_at }
    if buyers_share == share and left_at.swap_remove(buyer.id) is some(moment) {
      ends[(buyer.id, i + 1)] = moment
    }

    shares[seller.id] = sellers_share.plus(share) else panic("the lot had that share")
    shares[buyer.id] = buyers_share.minus(share) else panic("the lot had that share")
  }

  for first_owner_id, moment in left_at { ends[(first_owner_id, 0)] = moment }

  ends
}
