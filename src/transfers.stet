// Recording that a share has changed hands, and undoing that.
import calls { Seen }
import email { Email }
import time { Date }
import unicode
import server/backend { After, Tx, User }
import server/private_rows { Private }
import ../share/fraction { Fraction }
import ../share/kinds { TransferKind }
import ./access
import ./account_mail
import ./allowed_changes
import ./invitations
import ./lot { Lot, Transfer }
import ./notices
import ./office_time { OfficeClock }
import ./owner_accounts
import ./ownership { Name, Owner }
import ./state { State }
import ./transfer_mail

pub data Deed {
  kind: TransferKind,
  seller_id: Text,
  buyer_name: Name,
  buyer_email: Email,
  share: Fraction,
  dated: Date,
}

// `seen_count` is how many transfers the agent saw, so that she can't enter one again from a screen
// that's out of date.
export mutation record(
  user: User,
  lot_id: Text,
  seen_count: Seen<Int>,
  deed: Deed,
) -> After<Recording, ()> {
  access.check_agent(user)
  account_mail.check_can_send()
  After(Recording { lot_id, seen_count, entry: :deed(deed) })
}

// `seen_count` is as above, and so is the number of the transfer that she means to undo.
export mutation undo(user: User, lot_id: Text, seen_count: Seen<Int>) -> After<Recording, ()> {
  access.check_agent(user)
  account_mail.check_can_send()
  After(Recording { lot_id, seen_count, entry: :undoing })
}

type Entry = deed(Deed) | undoing
data Recording { lot_id: Text, seen_count: Seen<Int>, entry: Entry }

Recording is backend.Change {
  fn save(self, user: User, edit db: State, edit tx: Tx) {
    // If a share moves, mail is queued for each side, and none of it is for anyone else.
    claim after Lot.after(_, made) returned _ {
      notices.send_without_fail(user_id: made.seller.id) called
        and notices.send_without_fail(user_id: made.buyer.id) called
    }

    claim before notices.send_without_fail(_, reader_id, _, _) {
      any Lot.after(_, made) returned _ {
        reader_id == made.seller.id or reader_id == made.buyer.id
      }
    }

    lot_before = access.kept_lot(db, user, @lot_id).lot
    @seen_count.check_unchanged(
      lot_before.transfers.size,
      "Another transfer has just been recorded. Check the shares, and try again.",
    )

    clock = OfficeClock(db, tx.now)
    transfer = match @entry {
      :deed(deed) => from_deed(edit db, edit tx, lot_before, deed, clock.today)
      :undoing => undoing_in(edit db, edit tx, lot_before, clock.today)
    }

    lot_after = lot_before.after(transfer) catch refusal { fail calls.invalid(refusal.sentence()) }

    // Without these two steps, the search for a proof of `State.rules` may not find one.
    prove allowed_changes.has_lot(old db, @lot_id, lot_before)
    db.lots.put(@lot_id, Private(user.id, lot_after))
    prove allowed_changes.has_lot(db, @lot_id, lot_after)

    transfer_mail.tell_both_sides(
      db,
      edit tx,
      clock,
      user,
      @lot_id,
      lot_before,
      lot_after,
      transfer,
    )
  }
}

fn from_deed(edit db: State, edit tx: Tx, lot: Lot, deed: Deed, today: Date) -> Transfer {
  Deed { kind, seller_id, buyer_name, buyer_email, share, dated } = deed
  if dated > today {
    fail calls.invalid("Record a transfer once it has happened.", field: "dated")
  }

  seller = lot.ownership.holdings.get(seller_id)?.owner
    else fail calls.invalid("They don't own any of this lot.", field: "seller_id")

  invitations.send_for_transfer(edit db, edit tx, seller.id, "{buyer_email}")
  buyer = owner_accounts.find_or_invite(edit db, edit tx, buyer_name, buyer_email)
  check_address_is_theirs(lot, buyer)
  Transfer { kind, seller, buyer, share, dated, recorded_at: tx.now }
}

fn undoing_in(edit db: State, edit tx: Tx, lot: Lot, today: Date) -> Transfer {
  undoing = lot.undoing(tx.now) else fail calls.invalid("There's no transfer that can be undone.")

  // The office may have moved to a time zone where it's still the day before.
  if undoing.dated > today {
    fail calls.invalid("That deed's date hasn't come yet in the office's time zone.")
  }

  owner_accounts.check_can_own(tx, undoing.buyer)
  invitations.send_for_transfer(edit db, edit tx, undoing.seller.id, undoing.buyer.email)
  undoing
}

// A couple may share an inbox, and the buyer's share would then join the other's, under their
// letter.
fn check_address_is_theirs(lot: Lot, buyer: Owner) {
  holder = lot.ownership.holdings.get(buyer.id)?.owner else return
  if unicode.name_key(holder.name) != unicode.name_key(buyer.name) {
    fail calls.invalid(
      "That's {holder.name}'s address. Each owner needs their own.",
      field: "buyer_email",
    )
  }
}
