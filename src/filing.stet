// Filings, as they're saved.
import time { Date }
import ../share/kinds { FilingKind }
import ./lot { Property }
import ./ownership { Name }
import ./tally { Tally }

pub type Title = Text
  where not it.is_blank() and it.char_count() <= 200, "Describe the work in up to 200 characters."

pub data Work { title: Title, kind: FilingKind, planned_for: Date }

// A filing can't be made in the past, so one that's overdue is counted as of today.
pub fn Work.counted_on(self, today: Date) -> Date {
  if @planned_for < today { today } else { @planned_for }
}

// The permit office's number for it, which may be blank.
pub type Reference = Text where it.char_count() <= 60, "Keep the number to 60 characters."

// `authority` is a copy of the shares and the letters as they stood, so nothing that happens to
// those can reach it. `transfer_count` is how many transfers the lot had then. `job_id` is none if
// it was recorded before there were jobs.
pub data Filing {
  work: Work,
  reference: Reference,
  property: Property,
  agent_name: Name,
  filed_on: Date,
  transfer_count: Size,
  authority: Tally,
  job_id: Text? = none,
}
