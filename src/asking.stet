// What an owner is worth asking about. A request and a card both come from here.
import time { Date }
import ./decline { Decline }
import ./filing { Work }
import ./letter { Letter }
import ./ownership { Holding }

pub fn worth_asking(
  works: [Work],
  holding: Holding,
  letters: [Letter],
  declines: [Decline],
  today: Date,
) -> List<Work> {
  works.filter(work => {
    not declines.any(no => no.speaks_for(holding) and no.kind == work.kind)
      and not is_covered(work, holding, letters, today)
  })
}

pub fn is_covered(work: Work, holding: Holding, letters: [Letter], today: Date) -> Bool {
  letters.any(letter => letter.covers(holding, work.kind, work.counted_on(today)))
}
