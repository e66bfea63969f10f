// An agent names an owner by email address. Their share belongs to the account with that address,
// which only someone who can read its mail is able to sign in to.
import calls
import email { Email }
import server/backend { Tx }
import ./invitations
import ./ownership { Name, Owner }
import ./state { State }

// Invites them if they have no account. An invitation that they already have is left to work.
pub fn find_or_invite(edit db: State, edit tx: Tx, name: Name, address: Email) -> Owner {
  member =
    tx.members.by_name("{address}") else invitations.invite_owner(edit db, edit tx, "{address}")
  if member.disabled { fail disabled("{address}") }
  if not db.names.has(member.id) { db.names.insert(member.id, name) }
  Owner { id: member.id, name, email: "{address}" }
}

// For someone who may have left the lot. An earlier release let such an account be deleted.
pub fn check_can_own(tx: Tx, owner: Owner) {
  member = tx.members.get(owner.id)
    else fail calls.invalid("The account of {owner.email} is gone. Record a correction instead.")
  if member.disabled { fail disabled(owner.email) }
}

fn disabled(address: Str) -> calls.CallError {
  calls.invalid("The account of {address} is disabled. Ask an admin to enable it first.")
}
