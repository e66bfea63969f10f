// What `State.rules` asks of each change. A row is none before it's added, and after it's removed.
import server/private_rows { Private }
import ./state { State }

// The rules read everyone's rows. A claim in main.stet keeps any other code from using them to.
fn inside<T>(stored: Private<T>) -> read T {
  from stored

  stored.read(private_rows.read_as(stored.owner)) else panic("its owner can read it")
}

pub fn shares_move_by_transfer(before: State, after: State) -> Bool {
  after.lots.all_changes(before.lots, (_, old_row, new_row) => {
    (some(old_stored), some(new_stored)) = (old_row, new_row) else return true
    (was, lot) = (inside(old_stored), inside(new_stored))
    if lot.transfers == was.transfers { return lot.ownership == was.ownership }

    transfer = lot.transfers.last() else return false
    lot == (was.after(transfer) catch _ { return false })
  })
}
