// What needs an agent's attention, across all of her lots.
import time { Date }
import server/backend { Now, User }
import ./access { KeptLot }
import ./letter { Letter }
import ./letters { ShownLetter }
import ./office_time { OfficeClock }
import ./ownership { Holding }
import ./jobs { ListedJob }
import ./state { State }

pub data EndingLetter { lot_id: Text, letter: ShownLetter }

pub data Overview { today: Date, lot_count: Int, jobs: List<ListedJob>, ending: List<EndingLetter> }

const days_of_warning = 30

// This is none for someone who isn't an agent, since everyone's first screen asks for it.
export query mine(user: User, db: State, now: Now) -> Overview? {
  if not access.is_agent(user) { return none }

  (lots, clock) = (access.kept_lots(db, user), OfficeClock(db, now))
  Overview {
    today: clock.today,
    lot_count: lots.size,
    jobs: lots.flat_map(kept => jobs.listed(db, user, kept, clock.today)),
    ending: lots
      .flat_map(kept => ending_letters(db, user, kept, clock))
      .sorted_by(it => it.letter.terms.until),
  }
}

fn ending_letters(db: State, user: User, kept: KeptLot, clock: OfficeClock) -> List<EndingLetter> {
  (granted, today) = (access.letters(db, user, kept.id), clock.today)
  granted.filter_map(letter => {
    holding = try kept.lot.ownership.holdings.get(letter.owner_id)
    days_left = letter.terms.until.day_number() - today.day_number()
    if not letter.is_in_force(holding.tenure, today) or days_left > days_of_warning { return none }
    if is_renewed(letter, holding, granted) { return none }
    some(EndingLetter { lot_id: kept.id, letter: ShownLetter(letter, :in_force, clock) })
  })
}

fn is_renewed(letter: Letter, holding: Holding, granted: [Letter]) -> Bool {
  day_after = letter.terms.until.plus_days(1) else return false
  letter.terms.kinds.all(kind => granted.any(other => other.covers(holding, kind, day_after)))
}
