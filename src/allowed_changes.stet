// What `State.rules` asks of each change. A row is none before it's added, and after it's removed.
part tenures

import server/private_rows { Private }
import ./decline { Decline, DeclineKey }
import ./filing { Filing }
import ./letter { Letter }
import ./lot { Lot }
import ./office_time { OfficeClock }
import ./ownership { Ownership }
import ./state { State }

// The rules read everyone's rows. A claim in main.stet keeps any other code from using them to.
fn inside<T>(stored: Private<T>) -> read T {
  from stored

  stored.read(private_rows.read_as(stored.owner)) else panic("its owner can read it")
}

pub spec fn has_lot(db: State, id: Str, lot: Lot) -> Bool {
  db.lots.row(id) is some(stored) and identical(inside(stored), lot)
}

pub fn new_lots_have_no_past(before: State, after: State) -> Bool {
  after.lots.all_changes(before.lots, (_, old_row, new_row) => {
    (none, some(stored)) = (old_row, new_row) else return true
    lot = inside(stored)
    lot.transfers.is_empty() and lot.ownership.holdings.all((_, holding) => holding.tenure == 0)
  })
}

pub fn shares_move_by_transfer(before: State, after: State) -> Bool {
  after.lots.all_changes(before.lots, (_, old_row, new_row) => {
    (some(old_stored), some(new_stored)) = (old_row, new_row) else return true
    (was, lot) = (inside(old_stored), inside(new_stored))
    if lot.transfers == was.transfers { return has_same_shares(lot.ownership, was.ownership) }

    transfer = lot.transfers.last() else return false
    lot == (was.after(transfer) catch _ { return false })
  })
}

// The same rule, as it's proved. The guard above has to make the transfer again, since the numbers
// that this compares are too large to work out.
pub spec fn shares_move_as_recorded(before: State, after: State) -> Bool {
  every id: Text {
    if before.lots.row(id) is some(old_stored) and after.lots.row(id) is some(new_stored) {
      (was, lot) = (inside(old_stored), inside(new_stored))
      lot.is_one_transfer_after(was)
        or (lot.transfers == was.transfers
          and ownership.moves_nothing(lot.ownership, was.ownership))
    }
  }
}

// The shares total one, so nobody can be missing if the others' are the same.
fn has_same_shares(ownership: Ownership, was: Ownership) -> Bool {
  ownership.whole == was.whole and ownership.holdings.all((id, holding) => {
    held = was.holdings.get(id) else return false
    holding.owner.id == held.owner.id
      and holding.parts == held.parts
      and holding.tenure == held.tenure
  })
}

pub fn new_transfers_are_truly_dated(before: State, after: State, now: Moment) -> Bool {
  after.lots.all_changes(before.lots, (_, old_row, new_row) => {
    (some(old_stored), some(new_stored)) = (old_row, new_row) else return true
    transfer = inside(new_stored).transfers.get(inside(old_stored).transfers.size) else return true
    transfer.recorded_at == now and transfer.dated <= OfficeClock(before, now).today
  })
}

pub fn undoings_reverse_the_latest(before: State, after: State) -> Bool {
  after.lots.all_changes(before.lots, (_, old_row, new_row) => {
    (some(old_stored), some(new_stored)) = (old_row, new_row) else return true
    earlier = inside(old_stored).transfers
    transfer = inside(new_stored).transfers.get(earlier.size) else return true
    not transfer.is_undoing or (earlier.last() is some(mistake) and transfer.reverses(mistake))
  })
}

pub fn lots_with_letters_stay(before: State, after: State) -> Bool {
  after.lots.all_changes(before.lots, (id, old_row, new_row) => {
    was = old_row else return true
    after.letters.count_under(id) == 0
      or (new_row is some(stored) and inside(stored).property == inside(was).property)
  })
}

pub fn letters_stay_as_signed(before: State, after: State, now: Moment) -> Bool {
  after.letters.all_changes(before.letters, (key, old_row, new_row) => {
    stored = new_row else return false
    match old_row {
      none => is_from_present_owner(before, key.0, stored) and is_new(inside(stored), key.1, now)
      some(old_stored) => is_withdrawal(inside(old_stored), inside(stored), now)
    }
  })
}

fn is_from_present_owner(db: State, lot_id: Str, stored: Private<Letter>) -> Bool {
  stored_lot = db.lots.get(lot_id) else return false
  (lot, letter) = (inside(stored_lot), inside(stored))
  holding = lot.ownership.holdings.get(stored.owner) else return false
  letter.owner_id == stored.owner
    and letter.owner_name == holding.owner.name
    and letter.tenure == holding.tenure
    and letter.agent_id == stored_lot.owner
    and db.names.get(letter.agent_id) == letter.agent_name
    and letter.property == lot.property
}

fn is_new(letter: Letter, id: Str, now: Moment) -> Bool {
  letter.id == id and letter.granted_at == now and letter.withdrawn_at is none
}

pub fn letters_change_in_their_tenure(before: State, after: State, user_id: Str) -> Bool {
  after.letters.all_changes(before.letters, (key, _, new_row) => {
    tenure_of(before, key.0, user_id) == inside(new_row else return true).tenure
  })
}

// This is none unless they own a share of the lot.
pub fn tenure_of(db: State, lot_id: Str, owner_id: Str) -> Int? {
  inside(try db.lots.get(lot_id)).ownership.tenure_of(owner_id)
}

fn is_withdrawal(was: Letter, letter: Letter, now: Moment) -> Bool {
  was.withdrawn_at is none and letter == Letter { ..was, withdrawn_at: now }
}

// A request shows as a new day beside the owner, in each filing that it names.
pub fn requests_leave_out_noes(before: State, after: State) -> Bool {
  after.jobs.all_changes(before.jobs, (key, old_row, new_row) => {
    (job, stored_lot) = (new_row else return true, before.lots.get(key.0) else return true)
    job.filings.all((kind, planned) => planned.asked.all((owner_id, day) => {
      if old_row?.filings.get(kind)?.asked.get(owner_id) == day { return true }
      stored = before.declines.get((key.0, key.1, owner_id, kind.name)) else return true
      inside(stored_lot).ownership.tenure_of(owner_id) != inside(stored).tenure
    }))
  })
}

// Anyone else can only remove one along with its job.
pub fn only_owners_change_noes(before: State, after: State, user_id: Str) -> Bool {
  after.declines.all_changes(before.declines, (key, _, new_row) => {
    key.2 == user_id or (new_row is none and not after.jobs.has((key.0, key.1)))
  })
}

pub fn new_noes_are_true(before: State, after: State, now: Moment) -> Bool {
  after.declines.all_changes(before.declines, (key, _, new_row) => {
    is_true_no(before, key, new_row else return true, now)
  })
}

pub fn is_true_no(db: State, key: DeclineKey, stored: Private<Decline>, now: Moment) -> Bool {
  no = inside(stored)
  stored.owner == key.2
    and no.owner_id == key.2
    and no.kind.name == key.3
    and tenure_of(db, key.0, key.2) == no.tenure
    and db.lots.get(key.0)?.owner == no.agent_id
    and no.declined_at == now
}

pub fn new_filings_are_authorized(before: State, after: State, user_id: Str) -> Bool {
  after.filings.all_changes(before.filings, (key, _, new_row) => {
    stored = new_row else return true
    stored_lot = before.lots.get(key.0) else return false
    stored.owner == user_id
      and stored_lot.owner == user_id
      and is_authorized(inside(stored), inside(stored_lot).ownership)
  })
}

// The filing has the lot's real shares, and each letter that it cites covers it.
fn is_authorized(filing: Filing, ownership: Ownership) -> Bool {
  Filing { authority, work, filed_on, .. } = filing
  authority.exceeds_half()
    and authority.whole == ownership.whole
    and authority.lines.map(line => line.holding) == ownership.largest_first()
    and authority.lines.all(line => {
      cited = line.letter else return true
      cited.covers(line.holding, work.kind, filed_on)
    })
}

pub fn new_filings_cite_real_letters(before: State, after: State) -> Bool {
  after.filings.all_changes(before.filings, (key, _, new_row) => {
    filing = inside(new_row else return true)
    filing.authority.lines.all(line => {
      cited = line.letter else return true
      has_letter(before, key.0, cited)
    })
  })
}

pub fn has_letter(db: State, lot_id: Str, letter: Letter) -> Bool {
  db.letters.all().under(lot_id).values().any(stored => inside(stored) == letter)
}

pub fn new_filings_match_the_register(before: State, after: State) -> Bool {
  after.filings.all_changes(before.filings, (key, _, new_row) => {
    stored = new_row else return true
    (filing, lot) = (inside(stored), inside(before.lots.get(key.0) else return false))
    filing.property == lot.property
      and filing.transfer_count == lot.transfers.size
      and before.names.get(stored.owner) == filing.agent_name
      and filing.job_id is some(job_id)
      and before.jobs.get((key.0, job_id))?.work(filing.work.kind) == filing.work
  })
}

pub fn new_filings_are_dated_today(before: State, after: State, now: Moment) -> Bool {
  after.filings.all_new_values(
    before.filings,
    stored => inside(stored).filed_on,
    day => day == OfficeClock(before, now).today,
  )
}
