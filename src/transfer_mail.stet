// What each side of a transfer is mailed. It may be read after the mail about a later one, so it
// says nothing of how the lot stands now.
import server/backend { Tx, User }
import ../share/fraction { Fraction }
import ./access
import ./account
import ./lot { Lot, Transfer }
import ./notices
import ./office_time { OfficeClock }
import ./state { State }

pub fn tell_both_sides(
  db: State,
  edit tx: Tx,
  clock: OfficeClock,
  agent: User,
  lot_id: Str,
  lot_before: Lot,
  lot_after: Lot,
  transfer: Transfer,
) {
  Transfer { seller, buyer, .. } = transfer
  facts = facts_of(transfer, lot_before, account.name_of(db, agent.id), clock)
  tenure = lot_after.ownership.tenure_of(buyer.id)
  buyer_has_letter = access.letters(db, agent, lot_id)
    .any(it => it.owner_id == buyer.id and it.is_in_force(tenure, clock.today))
  news = letters_sentence(transfer, lot_before, buyer_has_letter)

  to_seller: Text = "{facts}\n\n{holding_sentence(lot_after.ownership.share_of(seller.id))}"
  to_buyer: Text = "{facts}\n\n{holding_sentence(lot_after.ownership.share_of(buyer.id))}{news}"
  notices.send_without_fail(edit tx, seller.id, "A share has been transferred from you", to_seller)
  notices.send_without_fail(edit tx, buyer.id, "A share has been transferred to you", to_buyer)
}

fn facts_of(transfer: Transfer, lot_before: Lot, agent_name: Str, clock: OfficeClock) -> Text {
  Transfer { kind, seller, buyer, share, dated, recorded_at, .. } = transfer
  (property, undoes) = (lot_before.property, undoing_sentence(transfer, lot_before, clock))
  """
    {agent_name} has recorded a transfer of a share of {property.address} ({property.parcel}).{undoes}

    Kind of transfer: {kind.label}
    From: {seller.name}
    To: {buyer.name}
    Share of the whole lot: {share}
    Date of the deed: {dated}
    Recorded: {clock.for_mail(recorded_at)}
    """
}

fn undoing_sentence(transfer: Transfer, lot_before: Lot, clock: OfficeClock) -> Text {
  (true, some(mistake)) = (transfer.is_undoing, lot_before.transfers.last()) else return ""
  " It undoes the transfer that was recorded on {clock.for_mail(mistake.recorded_at)}."
}

// What the buyer is told of their letters.
fn letters_sentence(transfer: Transfer, lot_before: Lot, has_one_in_force: Bool) -> Text {
  if has_one_in_force {
    " Your letter of authority then spoke for this larger share."
  } else if transfer.is_undoing and not lot_before.ownership.holdings.has(transfer.buyer.id) {
    " The undone transfer had left you with none of it, so any letters and noes of yours from before then stay ended."
  } else {
    ""
  }
}

fn holding_sentence(held: Fraction) -> Text {
  amount: Text = if held.numerator == 0 {
    "none"
  } else if held.denominator == 1 {
    "all"
  } else {
    "{held}"
  }

  "Just after this transfer, you held {amount} of the lot."
}
