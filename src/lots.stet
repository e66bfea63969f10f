// An agent's register of lots.
import calls
import fields
import unicode
import server/backend { Tx, User }
import server/private_rows { Private }
import ./access
import ./lot { Lot, Property }
import ./state { State }

pub data ListedLot { key id: Text, address: Text, parcel: Text }
pub ListedLot is fields.Fields

export query list(user: User, db: State) -> List<ListedLot> {
  access.kept_lots(db, user).map(kept => {
    Property { address, parcel } = kept.lot.property
    ListedLot { id: kept.id, address, parcel }
  })
}

export mutation add(user: User, edit db: State, edit tx: Tx, property: Property) -> Text {
  access.check_agent(user)
  id = tx.new_id()
  check_parcel_is_new(db, user, id, property)
  db.lots.insert(id, Private(user.id, Lot { property }))
  id
}

// A parcel that was recorded twice could have two sets of owners.
fn check_parcel_is_new(db: State, user: User, id: Str, property: Property) {
  parcel = unicode.name_key(property.parcel)
  for other in access.kept_lots(db, user) {
    if other.id != id and unicode.name_key(other.lot.property.parcel) == parcel {
      fail calls.invalid("You've already recorded that parcel, as {other.lot.property.address}.")
    }
  }
}
