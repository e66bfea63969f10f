// Who may see and do what. Queries and mutations get their rows from these functions, and don't
// test the user themselves.
import calls
import server/backend { User }
import server/private_rows { Private }
import ./lot { Lot }
import ./roles { Role }
import ./state { State }

pub fn is_agent(user: User) -> Bool { user.role >= Role.agent.rank() }
pub fn is_admin(user: User) -> Bool { user.role >= Role.admin.rank() }

pub fn check_agent(user: User) {
  if not is_agent(user) { fail calls.forbidden("Only a permit agent can do that.") }
}

// Returns none if the row is someone else's.
pub fn own<T>(user: User, stored: Private<T>) -> read T? {
  from stored
  claim if result is not none { stored.owner == user.id }

  stored.read(private_rows.read_as(user.id))
}

// ## Agents

// A lot that's kept by the agent who is calling. Only this module can make one.
pub check KeptLot { pub readonly id: Text, pub readonly lot: Lot }

pub fn kept_lot(db: State, user: User, id: Str) -> KeptLot {
  check_agent(user)
  stored = db.lots.get(id) else fail no_such_lot()
  KeptLot { id, lot: own(user, stored) else fail no_such_lot() }
}

pub fn kept_lots(db: State, user: User) -> List<KeptLot> {
  check_agent(user)
  db.lots.all_with_key(it => it.agent, user.id).keys().map(id => kept_lot(db, user, id))
}

fn no_such_lot() -> calls.CallError { calls.not_found("You have no such lot.") }
