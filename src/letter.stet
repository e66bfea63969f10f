// A letter of authority, and when it counts.
import time { Date }
import ../share/kinds { FilingKind, LetterStatus }
import ./lot { Property }
import ./ownership { Holding, Name }

// What an owner authorizes. `until` is the last day on which the letter counts.
pub data Terms { kinds: List<FilingKind>, until: Date }

// A letter has its own copy of the names and the property, so that it always reads as it was
// signed.
pub data Letter {
  key id: Text,
  owner_id: Text,
  owner_name: Name,
  tenure: Int,
  agent_id: Text,
  agent_name: Name,
  property: Property,
  terms: Terms,
  granted_at: Moment,
  withdrawn_at: Moment? = none,
}

// `tenure` is its owner's present one, or none if they own none of the lot.
pub fn Letter.is_in_force(self, tenure: Int?, day: Date) -> Bool {
  @withdrawn_at is none and tenure == @tenure and day <= @terms.until
}

// `sold_on` is the day on which the transfer that ended its tenure was recorded, if one has.
pub fn Letter.status(self, sold_on: Date?, today: Date) -> LetterStatus {
  if @withdrawn_at is not none { return :withdrawn }
  if sold_on is some(day) {
    return if day <= @terms.until { :sold } else { :expired }
  }

  if today > @terms.until { :expired } else { :in_force }
}

// Whether this letter puts that share behind a filing of that kind, on that day.
pub fn Letter.covers(self, holding: Holding, kind: FilingKind, day: Date) -> Bool {
  claim result == (@speaks_for(holding) and @terms.kinds.has(kind) and day <= @terms.until)

  @owner_id == holding.owner.id and @is_in_force(holding.tenure, day) and @terms.kinds.has(kind)
}

pub spec fn Letter.speaks_for(self, holding: Holding) -> Bool {
  @owner_id == holding.owner.id and @tenure == holding.tenure and @withdrawn_at is none
}

// Of the letters that cover that share, the one that lasts longest.
pub fn longest_cover(letters: [Letter], holding: Holding, kind: FilingKind, day: Date) -> Letter? {
  letters.filter(letter => letter.covers(holding, kind, day)).max_by(letter => letter.terms.until)
}
