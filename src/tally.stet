// Totalling the shares behind a filing.
import time { Date }
import ../share/fraction { Denominator, Fraction }
import ../share/kinds { FilingKind }
import ./letter { Letter }
import ./ownership { Holding, Ownership }

// One owner's share, and the letter that puts it behind the filing, if any does.
pub data Line { holding: Holding, letter: Letter? }

// It has a line for each owner, and the largest share is first.
pub data Tally { whole: Denominator, lines: List<Line> }

pub fn Tally.new(ownership: Ownership, letters: [Letter], kind: FilingKind, day: Date) -> Tally {
  lines = ownership.largest_first()
    .map(holding => Line { holding, letter: letter.longest_cover(letters, holding, kind, day) })

  Tally { whole: ownership.whole, lines }
}

fn parts_behind(line: Line) -> Int {
  if line.letter is none { 0 } else { line.holding.parts }
}

pub fn Tally.behind(self) -> Fraction { Fraction(@lines.sum(parts_behind), @whole) }
pub fn Tally.share_of(self, line: Line) -> Fraction { Fraction(line.holding.parts, @whole) }
pub fn Tally.exceeds_half(self) -> Bool { 2 * @lines.sum(parts_behind) > @whole }

// The last day on which these letters still make more than half.
pub fn Tally.good_through(self) -> Date? {
  last_days = @lines.filter_map(line => line.letter?.terms.until)
  last_days.sorted().last_where(day => 2 * @parts_lasting(day) > @whole)
}

fn Tally.parts_lasting(self, day: Date) -> Int {
  @lines.sum(line => if line.letter is some(found) and found.terms.until >= day {
    parts_behind(line)
  } else {
    0
  })
}

pub fn Tally.would_exceed_half(self, more_parts: Int) -> Bool {
  2 * (@lines.sum(parts_behind) + more_parts) > @whole
}

// The fewest owners whose letters would take the total over half.
pub fn Tally.quickest_to_ask(self) -> List<Holding> {
  var chosen = List<Holding>(), more_parts = 0
  for line in @lines {
    if @would_exceed_half(more_parts) { break }
    if line.letter is not none { continue }
    chosen.push(line.holding)
    more_parts += line.holding.parts
  }

  chosen
}
