// Filings, as they're saved.
import time { Date }
import ../share/kinds { FilingKind }

pub type Title = Text
  where not it.is_blank() and it.char_count() <= 200, "Describe the work in up to 200 characters."

pub data Work { title: Title, kind: FilingKind, planned_for: Date }

// A filing can't be made in the past, so one that's overdue is counted as of today.
pub fn Work.counted_on(self, today: Date) -> Date {
  if @planned_for < today { today } else { @planned_for }
}

pub data Plan { work: Work }
