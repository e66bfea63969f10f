// Who is mailed a link to choose a password, and when. Nothing else asks the library for a link, or
// uses `State.invitations`.
// - An admin can invite anyone, in any role.
// - Someone with no account is invited as an owner when their share is recorded.
// - An owner's invitation is renewed with each transfer of theirs and each request for a letter,
//   since they may have no reason to use it for months.
// - "Forgot your password?" renews it too, if they own a share or once did. Anyone else gets what
//   the library gives: a link to reset their password, or their invitation again while it lasts.
import server/backend { Session, Staff, Tx }
import server/backend_password_reset
import server/members { Member }
import server/password_reset
import server/rules
import ./roles { Role }
import ./state { database, InvitationTimes, State }

pub const lifetime = 168h

// ## By an admin

pub fn invite(edit db: State, edit tx: Tx, admin: Staff, address: Str, role: Role) -> Member {
  member = password_reset.invite(edit tx, address, members.as_staff(admin), database)
  members.set_role(edit tx, member.id, role.rank(), members.as_staff(admin), database)
  note_invited(edit db, member.id, tx.now)
  member
}

pub fn withdraw(edit db: State, edit tx: Tx, admin: Staff, member_id: Str) {
  members.withdraw_invitation(edit tx, member_id, members.as_staff(admin), database)
  db.invitations.remove(member_id)
}

// Disabling an account ends its invitation, and the library won't mail that again even once the
// account is enabled. `note_mailed_again` has to know that.
pub fn note_disabled(edit db: State, member_id: Str, now: Moment) {
  _ = db.invitations.update(member_id, times => { times.ends_at = now })
}

fn note_invited(edit db: State, member_id: Str, now: Moment) {
  db.invitations.put(member_id, InvitationTimes { ends_at: now + lifetime, mailed_at: now })
}

// ## For an owner

// An invitation gives its account's role to whoever opens it, and only an admin may give a higher
// one.
pub type MemberWithOwnerRole = Member where it.role == Role.owner.rank()

pub fn invite_owner(edit db: State, edit tx: Tx, address: Str) -> MemberWithOwnerRole {
  member = password_reset.invite(edit tx, address, members.allowed_by_app(), database)
  note_invited(edit db, member.id, tx.now)
  member
}

// Whether they've never signed in, and can be invited again without an admin.
fn is_renewable(member: Member) -> Bool {
  member.invited and not member.disabled and member.role == Role.owner.rank()
}

// The fresh invitation ends the one before.
pub fn renew(edit db: State, edit tx: Tx, member_id: Str) {
  member = tx.members.get(member_id) else return
  if is_renewable(member) { _ = invite_owner(edit db, edit tx, member.name) }
}

// Each side that has never signed in gets just one, even a buyer who had no account.
pub fn send_for_transfer(edit db: State, edit tx: Tx, seller_id: Str, buyer_address: Str) {
  renew(edit db, edit tx, seller_id)
  match tx.members.by_name(buyer_address) {
    some(buyer) => renew(edit db, edit tx, buyer.id)
    none => _ = invite_owner(edit db, edit tx, buyer_address)
  }
}

// ## By "Forgot your password?"

// The form mails nobody a link this soon after one that they haven't used.
const min_interval = 10m

// This succeeds whether or not the address has an account, so it can't be used to look for members.
pub fn send_on_request(session: Session, address: Str) {
  if database.members().by_name(address) is some(member)
      and is_renewable(member)
      and database.state().has_ever_owned_a_share(member.id) {
    count_attempt(session)
    database.change(rules.no_caller(), (db, tx) => {
      if not was_just_mailed(db, member.id, tx.now) { renew(edit db, edit tx, member.id) }
    })
  } else {
    backend_password_reset.request(session, address, database, min_interval: min_interval)
    database.change(rules.no_caller(), (db, tx) => note_mailed_again(edit db, tx, address))
  }
}

// A caller who asks too often has to be refused alike for any address. The library only counts an
// attempt as part of a request, so this makes one for a name that nobody has.
fn count_attempt(session: Session) { backend_password_reset.request(session, "", database) }

fn was_just_mailed(db: State, member_id: Str, now: Moment) -> Bool {
  db.invitations.get(member_id) is some(times) and now - times.mailed_at < min_interval
}

// The library doesn't say whether it has mailed an invitation again, so this follows its rule. That
// link counts toward `min_interval` if its reader then becomes an owner.
fn note_mailed_again(edit db: State, tx: Tx, address: Str) {
  member = tx.members.by_name(address) else return
  times = db.invitations.get(member.id) else return
  if member.invited and tx.now < times.ends_at and not was_just_mailed(db, member.id, tx.now) {
    db.invitations.put(member.id, InvitationTimes { ..times, mailed_at: tx.now })
  }
}
