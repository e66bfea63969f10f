// What `State.rules` asks of each change. A row is none before it's added, and after it's removed.
import server/private_rows { Private }
import ./letter { Letter }
import ./state { State }

// The rules read everyone's rows. A claim in main.stet keeps any other code from using them to.
fn inside<T>(stored: Private<T>) -> read T {
  from stored

  stored.read(private_rows.read_as(stored.owner)) else panic("its owner can read it")
}

pub fn shares_move_by_transfer(before: State, after: State) -> Bool {
  after.lots.all_changes(before.lots, (_, old_row, new_row) => {
    (some(old_stored), some(new_stored)) = (old_row, new_row) else return true
    (was, lot) = (inside(old_stored), inside(new_stored))
    if lot.transfers == was.transfers { return lot.ownership == was.ownership }

    transfer = lot.transfers.last() else return false
    lot == (was.after(transfer) catch _ { return false })
  })
}

pub fn letters_stay_as_signed(before: State, after: State, now: Moment) -> Bool {
  after.letters.all_changes(before.letters, (key, old_row, new_row) => {
    stored = new_row else return false
    match old_row {
      none => is_from_present_owner(before, key.0, stored)
      some(old_stored) => is_withdrawal(inside(old_stored), inside(stored), now)
    }
  })
}

fn is_from_present_owner(db: State, lot_id: Str, stored: Private<Letter>) -> Bool {
  stored_lot = db.lots.get(lot_id) else return false
  (lot, letter) = (inside(stored_lot), inside(stored))
  letter.owner_id == stored.owner
    and lot.ownership.tenure_of(stored.owner) == letter.tenure
    and letter.agent_id == stored_lot.owner
    and letter.property == lot.property
}

fn is_withdrawal(was: Letter, letter: Letter, now: Moment) -> Bool {
  was.withdrawn_at is none and letter == Letter { ..was, withdrawn_at: now }
}
