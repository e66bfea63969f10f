// Putting right what an agent has mistyped. A mistaken share is put right by a transfer.
import calls { Edit, Seen }
import server/backend { User }
import server/private_rows { Private }
import ./access
import ./lot { Lot, Property }
import ./lots
import ./ownership { Name }
import ./state { State }

export mutation set_property(
  user: User,
  edit db: State,
  id: Text,
  change: Edit<Property>,
) -> Property {
  lot = access.kept_lot(db, user, id).lot
  check_has_no_letters(db, id)
  property = change.over(lot.property)
  lots.check_parcel_is_new(db, user, id, property)
  db.lots.put(id, Private(user.id, Lot { ..lot, property }))
  property
}

export mutation remove_lot(user: User, edit db: State, id: Text, seen: Seen<Property>) {
  seen.check_unchanged(access.kept_lot(db, user, id).lot.property)
  check_has_no_letters(db, id)
  _ = db.declines.remove_range(:under(id))
  _ = db.jobs.remove_range(:under(id))
  db.lots.remove(id)
}

// Otherwise an agent could turn the owners' letters to a property that they never meant.
fn check_has_no_letters(db: State, lot_id: Str) {
  if db.letters.count_under(lot_id) > 0 {
    fail calls.invalid(
      "An owner has granted a letter for this lot, so it has to stay as they read it."
    )
  }
}

export mutation set_owner_name(
  user: User,
  edit db: State,
  id: Text,
  owner_id: Text,
  change: Edit<Name>,
) -> Name {
  lot = access.kept_lot(db, user, id).lot
  holding = lot.ownership.holdings.get(owner_id)
    else fail calls.invalid("They no longer own a share of this lot.")
  name = change.over(holding.owner.name)
  db.lots.put(id, Private(user.id, Lot {
    ..lot,
    ownership: lot.ownership.with_name(owner_id, name),
  }))

  name
}
