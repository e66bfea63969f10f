// Who may see and do what. Queries and mutations get their rows from these functions, and don't
// test the user themselves.
import calls
import time { Date }
import server/backend { Staff, Tx, User }
import server/private_rows { Private }
import ../share/fraction { Fraction }
import ../share/kinds { FilingKind }
import ./allowed_changes
import ./decline { Decline }
import ./filing { Filing, Work }
import ./job { Job }
import ./letter { Letter }
import ./lot { Lot, Property, TenureEnds, Transfer }
import ./ownership { Holding }
import ./roles { Role }
import ./state { State }

pub fn is_agent(user: User) -> Bool { user.role >= Role.agent.rank() }
pub fn is_admin(user: User) -> Bool { user.role >= Role.admin.rank() }

pub fn check_agent(user: User) {
  if not is_agent(user) { fail calls.forbidden("Only a permit agent can do that.") }
}

// Returns none if the row is someone else's.
pub fn own<T>(user: User, stored: Private<T>) -> read T? {
  from stored
  claim if result is not none { stored.owner == user.id }

  stored.read(private_rows.read_as(user.id))
}

// These two are all that an admin can learn about another agent's lots.
pub fn owns_a_share(db: State, _admin: Staff, account_id: Str) -> Bool {
  db.lots.count_by(it => it.owners, account_id) > 0
}

pub fn ever_owned_a_share(db: State, _admin: Staff, account_id: Str) -> Bool {
  db.has_ever_owned_a_share(account_id)
}

// ## Agents

// A lot that's kept by the agent who is calling. Only this module can make one.
pub check KeptLot { pub readonly id: Text, pub readonly lot: Lot }

pub fn kept_lot(db: State, user: User, id: Str) -> KeptLot {
  check_agent(user)
  stored = db.lots.get(id) else fail no_such_lot()
  KeptLot { id, lot: own(user, stored) else fail no_such_lot() }
}

pub fn kept_lots(db: State, user: User) -> List<KeptLot> {
  check_agent(user)
  db.lots.all_with_key(it => it.agent, user.id).keys().map(id => kept_lot(db, user, id))
}

fn no_such_lot() -> calls.CallError { calls.not_found("You have no such lot.") }

// Each comes with its id.
pub fn jobs(db: State, kept: KeptLot) -> List<(Text, Job)> {
  db.jobs.all().under(kept.id).map(row => (row.key().1, row.value()))
}

pub fn job(db: State, kept: KeptLot, id: Str) -> Job {
  db.jobs.get((kept.id, id)) else fail calls.not_found("That job is no longer planned.")
}

// Each comes with its id.
pub fn filings(db: State, user: User, lot_id: Str) -> List<(Text, Filing)> {
  db.filings.all()
    .under(lot_id)
    .keys()
    .filter_map(((_, id)) => some((id, try find_filing(db, user, lot_id, id))))
}

pub fn find_filing(db: State, user: User, lot_id: Str, id: Str) -> Filing? {
  own(user, try db.filings.get((lot_id, id)))
}

// ## Owners

// A lot can be read by its agent and its present owners.
pub fn visible_lot(db: State, user: User, id: Str) -> Lot? {
  claim if result is some(shown) {
    db.lots.row(id)?.owner == user.id or shown.ownership.holdings.has(user.id)
  }

  stored = try db.lots.get(id)
  lot = try stored.read(private_rows.read_as(stored.owner))
  if stored.owner == user.id or lot.ownership.holdings.has(user.id) { lot } else { none }
}

// A lot of which the caller owns `holding`.
pub check OwnedLot {
  pub readonly id: Text,
  pub readonly agent_id: Text,
  pub readonly lot: Lot,
  pub readonly holding: Holding,
}

pub fn owned_lot(db: State, user: User, id: Str) -> OwnedLot {
  find_owned_lot(db, user, id) else fail not_an_owner()
}

fn not_an_owner() -> calls.CallError { calls.not_found("You don't own a share of that lot.") }

pub fn find_owned_lot(db: State, user: User, id: Str) -> OwnedLot? {
  claim result?.holding.tenure == allowed_changes.tenure_of(db, id, user.id)

  lot = try visible_lot(db, user, id)
  holding = try lot.ownership.holdings.get(user.id)
  OwnedLot { id, agent_id: try db.lots.get(id)?.owner, lot, holding }
}

// The lots that the caller owns a share of, or ever has.
pub fn property_ids(db: State, user: User) -> List<Text> {
  db.lots.all_with_key(it => it.ever_owners, user.id).keys()
}

// All that someone may see of a lot once they've left it. The oldest transfer is first.
pub data History { property: Property, transfers: List<Transfer>, tenure_ends: TenureEnds }

pub fn history(db: State, user: User, id: Str) -> History {
  find_history(user, db.lots.get(id) else fail not_an_owner()) else fail not_an_owner()
}

// Returns none unless the caller owns a share, or ever has.
pub fn find_history(user: User, stored: Private<Lot>) -> History? {
  spec saved = stored.read(private_rows.read_as(stored.owner))

  // They're given no transfer between other people.
  claim if result is some(found) {
    every shown in found.transfers { shown.seller.id == user.id or shown.buyer.id == user.id }
  }

  // They're given each of their own, whatever has become of their share.
  claim if saved is some(kept) {
    every made in kept.transfers {
      if made.seller.id == user.id or made.buyer.id == user.id {
        result is some(found) and found.transfers.has(made)
      }
    }
  }

  // A stranger is given nothing.
  claim if result is not none and saved is some(kept) {
    kept.ownership.holdings.has(user.id)
      or any made in kept.transfers { made.seller.id == user.id or made.buyer.id == user.id }
  }

  lot = try stored.read(private_rows.read_as(stored.owner))
  transfers = lot.transfers.filter(it => it.seller.id == user.id or it.buyer.id == user.id)
  if transfers.is_empty() and not lot.ownership.holdings.has(user.id) { return none }

  var own_ends = lot.tenure_ends()
  own_ends.retain((key, _) => key.0 == user.id)
  History { property: lot.property, transfers, tenure_ends: own_ends }
}

// All that an owner may see of a job: its title, the filings that they've been asked about, and
// those of their own noes that no sale has ended.
pub data AskedJob { id: Text, title: Text, works: List<Work>, declines: List<Decline> }

// A job only reaches an owner by a request.
pub fn asked_about(db: State, user: User, owned: OwnedLot) -> List<AskedJob> {
  db.jobs.all().under(owned.id).keys().filter_map(((_, id)) => find_asked_job(db, user, owned, id))
}

pub fn find_asked_job(db: State, user: User, owned: OwnedLot, id: Str) -> AskedJob? {
  (found, owner_id) = (try db.jobs.get((owned.id, id)), owned.holding.owner.id)
  if not found.last_asked.has(owner_id) { return none }
  own_noes =
    declines_of(db, user, owned.id, id, owner_id).filter(no => no.speaks_for(owned.holding))
  AskedJob { id, title: found.title, works: found.asked_of(owner_id), declines: own_noes }
}

// All that an owner may see of a filing. `share` is their own, as it was then.
pub data Reliance {
  title: Text,
  kind: FilingKind,
  reference: Text,
  filed_on: Date,
  share: Fraction,
}

// Returns none unless the filing relied on the caller's letter.
pub fn reliance(user: User, stored: Private<Filing>) -> Reliance? {
  claim (result is not none)
    == (stored.read(private_rows.read_as(stored.owner)) is some(filed)
      and any counted in filed.authority.lines {
        counted.letter is some(cited) and cited.owner_id == user.id
      })

  Filing { work, reference, filed_on, authority, .. } =
    try stored.read(private_rows.read_as(stored.owner))
  line = try authority.lines.first_where(it => it.letter?.owner_id == user.id)
  Reliance {
    title: work.title,
    kind: work.kind,
    reference,
    filed_on,
    share: authority.share_of(line),
  }
}

pub fn reliances(db: State, user: User, lot_id: Str) -> List<Reliance> {
  db.filings.all().under(lot_id).values().filter_map(stored => reliance(user, stored))
}

// ## Letters

// A letter is between its owner and the agent whom it names.
pub fn visible_letter(user: User, stored: Private<Letter>) -> Letter? {
  claim if result is some(shown) { stored.owner == user.id or shown.agent_id == user.id }
  spec saved = stored.read(private_rows.read_as(stored.owner))
  claim if stored.owner == user.id or (saved?.agent_id == user.id and is_agent(user)) {
    result == saved
  }

  found = try stored.read(private_rows.read_as(stored.owner))
  if stored.owner == user.id or (found.agent_id == user.id and is_agent(user)) {
    found
  } else {
    none
  }
}

// Mail mustn't tell an agent of a letter or a no that she can no longer see.
pub fn agent_may_read(tx: Tx, agent_id: Str) -> Bool {
  tx.members.get(agent_id) is some(member) and member.role >= Role.agent.rank()
}

// A lot's agent gets all of its letters, and anyone else gets their own. The oldest is first.
pub fn letters(db: State, user: User, lot_id: Str) -> List<Letter> {
  // Each is a saved letter of this lot, as it stands.
  claim every found in result { allowed_changes.has_letter(db, lot_id, found) }

  // None that they may see is missed, and so left out of a total.
  claim every id: Text {
    if db.letters.row((lot_id, id)) is some(stored)
        and visible_letter(user, stored) is some(found) {
      result.has(found)
    }
  }

  db.letters.all().under(lot_id).values().filter_map(stored => visible_letter(user, stored))
}

// A lot's agent gets everyone's, and anyone else gets their own, as with its letters.
pub fn tenure_ends(db: State, user: User, lot_id: Str) -> TenureEnds {
  stored = db.lots.get(lot_id) else fail not_an_owner()
  if own(user, stored) is some(kept) { return kept.tenure_ends() }
  find_history(user, stored)?.tenure_ends else fail not_an_owner()
}

pub fn own_letters(db: State, user: User, lot_id: Str) -> List<Letter> {
  letters(db, user, lot_id).filter(found => found.owner_id == user.id)
}

pub fn letter(db: State, user: User, lot_id: Str, id: Str) -> Letter {
  stored = db.letters.get((lot_id, id)) else fail no_such_letter()
  visible_letter(user, stored) else fail no_such_letter()
}

pub fn own_letter(db: State, user: User, lot_id: Str, id: Str) -> Letter {
  stored = db.letters.get((lot_id, id)) else fail no_such_letter()
  if visible_letter(user, stored) is none { fail no_such_letter() }
  own(user, stored) else fail calls.forbidden("Only its owner can withdraw a letter.")
}

fn no_such_letter() -> calls.CallError { calls.not_found("You have no such letter.") }

// ## Noes

// A no is between its owner and the agent whom it names.
pub fn visible_decline(user: User, stored: Private<Decline>) -> Decline? {
  spec saved = stored.read(private_rows.read_as(stored.owner))
  claim if stored.owner == user.id or (saved?.agent_id == user.id and is_agent(user)) {
    result == saved
  } else {
    result is none
  }

  found = try stored.read(private_rows.read_as(stored.owner))
  if stored.owner == user.id or (found.agent_id == user.id and is_agent(user)) {
    found
  } else {
    none
  }
}

// A lot's agent gets everyone's. These two include any that a sale has ended.
pub fn declines(db: State, user: User, lot_id: Str, job_id: Str) -> List<Decline> {
  rows = db.declines.all().under((lot_id, job_id)).values()
  rows.filter_map(stored => visible_decline(user, stored))
}

pub fn declines_of(
  db: State,
  user: User,
  lot_id: Str,
  job_id: Str,
  owner_id: Str,
) -> List<Decline> {
  rows = db.declines.all().under((lot_id, job_id, owner_id)).values()
  rows.filter_map(stored => visible_decline(user, stored))
}
