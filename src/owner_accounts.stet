// An agent names an owner by email address. Their share belongs to the account with that address,
// which only someone who can read its mail is able to sign in to.
import calls
import email { Email }
import server/backend { Tx }
import server/members
import server/password_reset
import ./ownership { Name, Owner }
import ./roles { Role }
import ./state { database, State }

// Invites them if they have no account. An invitation that they already have is left to work.
pub fn find_or_invite(edit db: State, edit tx: Tx, name: Name, address: Email) -> Owner {
  member = tx.members.by_name("{address}") else invite_owner(edit db, edit tx, "{address}")
  if member.disabled { fail disabled("{address}") }
  if not db.names.has(member.id) { db.names.insert(member.id, name) }
  Owner { id: member.id, name, email: "{address}" }
}

// For someone who may have left the lot. An earlier release let such an account be deleted.
pub fn check_can_own(tx: Tx, owner: Owner) {
  member = tx.members.get(owner.id)
    else fail calls.invalid("The account of {owner.email} is gone. Record a correction instead.")
  if member.disabled { fail disabled(owner.email) }
}

fn disabled(address: Str) -> calls.CallError {
  calls.invalid("The account of {address} is disabled. Ask an admin to enable it first.")
}

// An invitation only lasts a week, and an owner may have no reason to use it for months.
pub fn renew_invitation(edit db: State, edit tx: Tx, owner_id: Str) {
  member = tx.members.get(owner_id) else return
  if member.invited and not member.disabled and member.role == Role.owner.rank() {
    _ = invite_owner(edit db, edit tx, member.name)
  }
}

// An invitation gives its account's role to whoever opens it, and only an admin may give a higher
// one.
pub type InvitedOwner = members.Member where it.role == Role.owner.rank()

pub fn invite_owner(edit db: State, edit tx: Tx, address: Str) -> InvitedOwner {
  member = password_reset.invite(edit tx, address, members.allowed_by_app(), database)
  db.note_invitation(member.id, tx.now)
  member
}
