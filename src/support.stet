// Where each owner stands on a job, as its agent is shown it.
import time { Date }
import ../share/fraction { Fraction }
import ../share/kinds { FilingKind, Readiness }
import ./decline { Decline }
import ./filing { Work }
import ./job { Job }
import ./letter { Letter }
import ./namesakes { Namesakes }
import ./ownership { Holding, Ownership }
import ./tally { Tally }

pub type Stance =
  | behind(until: Date)
  | declined
  | ends_too_soon(until: Date)
  | expired(until: Date)
  | withdrew
  | other_kinds
  | no_letter

pub data KindStance { kind: FilingKind, stance: Stance }

// `label` tells them from a namesake. `is_enough` says that the job would be ready if they granted
// all of `to_ask`.
pub data OwnerStance {
  key id: Text,
  name: Text,
  label: Text,
  share: Fraction,
  behind: List<KindStance>,
  to_ask: List<KindStance>,
  is_suggested: Bool,
  is_enough: Bool,
}

// `against` is held by those whose no stands. `good_through` is the last day on which today's
// letters make more than half.
pub data FilingSupport {
  key kind: FilingKind,
  planned_for: Date,
  counted_on: Date,
  behind: Fraction,
  against: Fraction,
  is_blocked: Bool,
  readiness: Readiness,
  good_through: Date?,
}

// The earliest filing is first, and so is the largest owner.
pub data Support { readiness: Readiness, filings: List<FilingSupport>, owners: List<OwnerStance> }

pub fn Support.new(
  ownership: Ownership,
  letters: [Letter],
  declines: [Decline],
  job: Job,
  today: Date,
) -> Support {
  holdings = ownership.largest_first()
  counts = job.works().map(work => Count(ownership, letters, declines, work, today))
  worst = counts.map(it => it.shown.readiness).max_by(it => Int(it)) else panic("it has a filing")
  (namesakes, suggested) = (Namesakes(holdings.map(it => it.owner)), suggest(counts, holdings))
  owners = List.filled_by(holdings.size, i => {
    Holding { owner, parts, .. } = holdings[i]
    stances = counts.map(count => KindStance { kind: count.shown.kind, stance: count.stances[i] })
    OwnerStance {
      id: owner.id,
      name: owner.name,
      label: namesakes.label(owner),
      share: ownership.share_of(owner.id),
      behind: stances.filter(it => it.stance is :behind(_)),
      to_ask: stances.filter(it => it.stance.is_worth_asking()),
      is_suggested: suggested.has(owner.id),
      is_enough: worst is not :ready
        and counts.all(count => count.parts_lacking <= count.parts_to_gain(i, parts)),
    }
  })

  Support { readiness: worst, filings: counts.map(count => count.shown), owners }
}

fn Stance.is_worth_asking(self) -> Bool { self is not (:behind(_) | :declined) }

// One filing on its day. It has a stance for each owner, from the largest down.
data Count { shown: FilingSupport, parts_lacking: Int, stances: List<Stance> }

fn Count.new(
  ownership: Ownership,
  letters: [Letter],
  declines: [Decline],
  work: Work,
  today: Date,
) -> Count {
  on_the_day = Tally(ownership, letters, work.kind, work.counted_on(today))
  as_of_today = Tally(ownership, letters, work.kind, today)
  decliners = Set.of(
    declines.filter(no => no.kind == work.kind and no.lasts_in(ownership)).map(no => no.owner_id)
  )
  stances = on_the_day.lines.map(line => match line.letter {
    some(found) => Stance.behind(found.terms.until)
    none if decliners.has(line.holding.owner.id) => :declined
    none => why_not_behind(letters, line.holding, work.kind, today)
  })

  parts_against = on_the_day.lines.sum(line => {
    if line.letter is none and decliners.has(line.holding.owner.id) {
      line.holding.parts
    } else {
      0
    }
  })

  is_blocked = 2 * parts_against >= ownership.whole
  shown = FilingSupport {
    kind: work.kind,
    planned_for: work.planned_for,
    counted_on: work.counted_on(today),
    behind: on_the_day.behind(),
    against: Fraction(parts_against, ownership.whole),
    is_blocked,
    readiness: readiness(on_the_day.exceeds_half(), as_of_today.exceeds_half(), is_blocked),
    good_through: as_of_today.good_through(),
  }

  Count { shown, parts_lacking: on_the_day.parts_lacking(), stances }
}

// What the owner at that place, who holds `parts`, would add by agreeing.
fn Count.parts_to_gain(self, place: Int, parts: Int) -> Int {
  if @stances[place].is_worth_asking() { parts } else { 0 }
}

// Goes down the owners, supposing that each one who is taken agrees. Returns their ids.
fn suggest(counts: [Count], holdings: [Holding]) -> Set<Text> {
  var lacking = counts.map(count => count.parts_lacking), taken = Set<Text>()
  for place, holding in holdings {
    for i, count in counts {
      gain = count.parts_to_gain(place, holding.parts)
      if gain > 0 and lacking[i] > 0 and not count.shown.is_blocked {
        taken.add(holding.owner.id)
        lacking[i] -= gain
      }
    }
  }

  taken
}

table readiness(is_enough_on_the_day: Bool, is_enough_today: Bool, is_blocked: Bool) -> Readiness {
  true  | _     | _     => :ready
  false | true  | _     => :file_sooner
  false | false | false => :short
  false | false | true  => :out_of_reach
}

fn why_not_behind(letters: [Letter], holding: Holding, kind: FilingKind, today: Date) -> Stance {
  if letter.longest_cover(letters, holding, kind, today) is some(current) {
    return :ends_too_soon(current.terms.until)
  }

  theirs = letters.filter(it => it.owner_id == holding.owner.id and it.tenure == holding.tenure)
  if theirs.last_where(it => it.terms.kinds.has(kind)) is some(latest) {
    return if latest.withdrawn_at is none { :expired(latest.terms.until) } else { :withdrew }
  }

  if theirs.any(it => it.is_in_force(holding.tenure, today)) { :other_kinds } else { :no_letter }
}
