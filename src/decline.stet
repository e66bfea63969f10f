// An owner's no to one kind of filing in one job, as it's saved.
import ../share/kinds { FilingKind }
import ./lot { Lot }
import ./ownership { Holding, Ownership }

// This may be blank.
pub type Reason = Text where it.char_count() <= 300, "Keep the reason to 300 characters."

// The ids of the lot, the job and the owner, and the kind's name.
pub type DeclineKey = (Text, Text, Text, Text)

// Like a letter, a no lasts for its owner's tenure.
pub data Decline {
  owner_id: Text,
  tenure: Int,
  agent_id: Text,
  kind: FilingKind,
  reason: Reason,
  declined_at: Moment,
}

pub fn Decline.speaks_for(self, holding: Holding) -> Bool {
  @owner_id == holding.owner.id and @tenure == holding.tenure
}

pub fn Decline.lasts_in(self, ownership: Ownership) -> Bool {
  ownership.holdings.get(@owner_id) is some(holding) and @speaks_for(holding)
}

// A no from the lot's past only speaks for a share after a transfer if that's its own owner's, and
// it spoke for them before. So it neither passes to a buyer nor comes back.
pub proof fn never_passes_or_revives(no: Decline, was: Lot, lot: Lot) {
  require lot.is_one_transfer_after(was) and no.tenure <= was.transfers.size
  claim every id, holding in lot.ownership.holdings {
    if no.speaks_for(holding) { id == no.owner_id and no.lasts_in(was.ownership) }
  }
}
