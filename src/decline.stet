// An owner's no to one kind of filing in one job, as it's saved.
import ../share/kinds { FilingKind }
import ./ownership { Holding, Ownership }

// This may be blank.
pub type Reason = Text where it.char_count() <= 300, "Keep the reason to 300 characters."

// Like a letter, a no lasts for its owner's tenure.
pub data Decline {
  owner_id: Text,
  tenure: Int,
  agent_id: Text,
  kind: FilingKind,
  reason: Reason,
  declined_at: Moment,
}

pub fn Decline.speaks_for(self, holding: Holding) -> Bool {
  @owner_id == holding.owner.id and @tenure == holding.tenure
}

pub fn Decline.lasts_in(self, ownership: Ownership) -> Bool {
  ownership.holdings.get(@owner_id) is some(holding) and @speaks_for(holding)
}
