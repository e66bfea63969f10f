// Where each owner stands on a planned filing, as its agent is shown it.
import time { Date }
import ../share/fraction { Fraction }
import ../share/kinds { FilingKind, Readiness }
import ./filing { Work }
import ./letter { Letter }
import ./namesakes { Namesakes }
import ./ownership { Holding, Ownership }
import ./tally { Tally }

pub type Stance =
  | behind(until: Date)
  | ends_too_soon(until: Date)
  | expired(until: Date)
  | withdrew
  | other_kinds
  | no_letter

// `label` tells them from a namesake. `is_enough` says that their letter alone would take the total
// over half.
pub data OwnerStance {
  key id: Text,
  name: Text,
  label: Text,
  share: Fraction,
  stance: Stance,
  is_enough: Bool,
}

// `good_through` is the last day on which today's letters make more than half.
pub data Support {
  behind: Fraction,
  readiness: Readiness,
  good_through: Date?,
  owners: List<OwnerStance>,
  quickest_to_ask: List<Text>,
}

pub fn Support.new(ownership: Ownership, letters: [Letter], work: Work, today: Date) -> Support {
  on_the_day = Tally(ownership, letters, work.kind, work.counted_on(today))
  as_of_today = Tally(ownership, letters, work.kind, today)
  namesakes = Namesakes(on_the_day.lines.map(line => line.holding.owner))
  is_short = not on_the_day.exceeds_half()
  Support {
    behind: on_the_day.behind(),
    readiness: readiness(not is_short, as_of_today.exceeds_half()),
    good_through: as_of_today.good_through(),
    owners: on_the_day.lines.map(line => OwnerStance {
      id: line.holding.owner.id,
      name: line.holding.owner.name,
      label: namesakes.label(line.holding.owner),
      share: on_the_day.share_of(line),
      stance: match line.letter {
        some(found) => :behind(found.terms.until)
        none => why_not_behind(letters, line.holding, work.kind, today)
      },
      is_enough: is_short
        and line.letter is none
        and on_the_day.would_exceed_half(line.holding.parts),
    }),
    quickest_to_ask: on_the_day.quickest_to_ask().map(holding => namesakes.label(holding.owner)),
  }
}

table readiness(is_enough_on_the_day: Bool, is_enough_today: Bool) -> Readiness {
  true  | _     => :ready
  false | true  => :file_sooner
  false | false => :short
}

fn why_not_behind(letters: [Letter], holding: Holding, kind: FilingKind, today: Date) -> Stance {
  if letter.longest_cover(letters, holding, kind, today) is some(current) {
    return :ends_too_soon(current.terms.until)
  }

  theirs = letters.filter(it => it.owner_id == holding.owner.id and it.tenure == holding.tenure)
  if theirs.last_where(it => it.terms.kinds.has(kind)) is some(latest) {
    return if latest.withdrawn_at is none { :expired(latest.terms.until) } else { :withdrew }
  }

  if theirs.any(it => it.is_in_force(holding.tenure, today)) { :other_kinds } else { :no_letter }
}
