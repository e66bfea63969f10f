// Why a letter never passes to a buyer, or comes back to someone who buys in again. No saved tenure
// is over its lot's count of transfers, so the next transfer's number is one that no letter has.
part of allowed_changes

// Reads every row, so it's only for a start.
pub fn finds_only_past_tenures(db: State) -> Bool {
  claim if result { has_only_past_tenures(db) }

  db.lots.all().values().all(stored => inside(stored).has_only_past_tenures())
    and db.letters.all()
      .to_list()
      .all(((key, stored)) => is_from_past_tenure(stored, db.lots.get(key.0)))
}

fn is_from_past_tenure(stored: Private<Letter>, lot_row: Private<Lot>?) -> Bool {
  stored_lot = lot_row else return false
  inside(stored).owner_id == stored.owner
    and inside(stored).tenure <= inside(stored_lot).transfers.size
}

pub spec fn has_only_past_tenures(db: State) -> Bool {
  opaque

  lots_do = every id: Text {
    if db.lots.row(id) is some(stored) { inside(stored).has_only_past_tenures() }
  }

  letters_do = every key: (Text, Text) {
    if db.letters.row(key) is some(stored) { is_from_past_tenure(stored, db.lots.row(key.0)) }
  }

  lots_do and letters_do
}

pub proof fn a_new_register_has_only_past_tenures() { claim has_only_past_tenures(State {}) }

// If an earlier letter speaks for a share after a change, that's the share of the account that
// granted it, and it spoke for their share before.
pub spec fn letters_never_pass_or_revive(before: State, after: State) -> Bool {
  opaque

  every key: (Text, Text) {
    if before.letters.row(key) is some(granted) {
      every id: Text {
        if speaks_for(after, key, id) { id == granted.owner and speaks_for(before, key, id) }
      }
    }
  }
}

// Whether the letter with that key puts that account's share behind what it authorizes.
spec fn speaks_for(db: State, key: (Text, Text), id: Text) -> Bool {
  db.letters.row(key) is some(stored)
    and db.lots.row(key.0) is some(stored_lot)
    and inside(stored_lot).ownership.holdings.get(id) is some(holding)
    and inside(stored).speaks_for(holding)
}

// It's enough that shares only move by transfer, and that a letter is only edited to withdraw it.
pub proof fn follows_from_the_rules(before: State, after: State) {
  require shares_move_as_recorded(before, after)
  require every key: (Text, Text) {
    if before.letters.row(key) is some(granted) and after.letters.row(key) is some(stored) {
      identical(stored, granted) or inside(stored).withdrawn_at is not none
    }
  }

  claim if has_only_past_tenures(before) { letters_never_pass_or_revive(before, after) }
}
