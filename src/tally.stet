// Totalling the shares behind a filing.
import time { Date }
import ../share/fraction { Denominator, Fraction }
import ../share/kinds { FilingKind }
import ./letter { Letter }
import ./ownership { Holding, Ownership }

// One owner's share, and the letter that puts it behind the filing, if any does.
pub data Line { holding: Holding, letter: Letter? }

// It has a line for each owner, and the largest share is first.
pub data Tally { whole: Denominator, lines: List<Line> }

pub fn Tally.new(ownership: Ownership, letters: [Letter], kind: FilingKind, day: Date) -> Tally {
  // The total is that of the present owners who have authorized the filing, each counted once.
  claim result.whole == ownership.whole
  claim result.lines.sum(parts_behind) == ownership.holdings.values().sum(holding => {
    if has_authorized(holding, letters, kind, day) { holding.parts } else { 0 }
  })

  // Nobody's share is ever counted on someone else's word, or after they've taken theirs back.
  claim every line in result.lines {
    if line.letter is some(cited) {
      cited.owner_id == line.holding.owner.id and cited.withdrawn_at is none
    }
  }

  // `State.rules` asks these of a recorded filing.
  claim result.lines.map(line => line.holding) == ownership.largest_first()
  claim every line in result.lines {
    if line.letter is some(cited) { letters.has(cited) and cited.covers(line.holding, kind, day) }
  }

  lines = ownership.largest_first()
    .map(holding => Line { holding, letter: letter.longest_cover(letters, holding, kind, day) })

  Tally { whole: ownership.whole, lines }
}

// This is the rule in the brief's words. It's kept apart from `Letter.covers`, which it checks.
spec fn has_authorized(holding: Holding, letters: [Letter], kind: FilingKind, day: Date) -> Bool {
  any granted in letters {
    granted.owner_id == holding.owner.id
      and granted.tenure == holding.tenure
      and granted.withdrawn_at is none
      and granted.terms.kinds.has(kind)
      and day <= granted.terms.until
  }
}

fn parts_behind(line: Line) -> Int {
  if line.letter is none { 0 } else { line.holding.parts }
}

pub fn Tally.behind(self) -> Fraction { Fraction(@lines.sum(parts_behind), @whole) }
pub fn Tally.share_of(self, line: Line) -> Fraction { Fraction(line.holding.parts, @whole) }

pub fn Tally.exceeds_half(self) -> Bool {
  // Those behind it own more than all the rest, so a tie loses.
  claim result == (@lines.sum(parts_behind) > @whole - @lines.sum(parts_behind))

  2 * @lines.sum(parts_behind) > @whole
}

// The last day on which these letters still make more than half.
pub fn Tally.good_through(self) -> Date? {
  last_days = @lines.filter_map(line => line.letter?.terms.until)
  last_days.sorted().last_where(day => 2 * @parts_lasting(day) > @whole)
}

fn Tally.parts_lasting(self, day: Date) -> Int {
  @lines.sum(line => if line.letter is some(found) and found.terms.until >= day {
    parts_behind(line)
  } else {
    0
  })
}

// How many more parts would take the total over half.
pub fn Tally.parts_lacking(self) -> Int { max(0, @whole / 2 + 1 - @lines.sum(parts_behind)) }
