// What an owner is worth asking about. A request and a card both come from here.
import time { Date }
import ./decline { Decline }
import ./filing { Work }
import ./letter { Letter }
import ./ownership { Holding }

pub fn worth_asking(
  works: [Work],
  holding: Holding,
  letters: [Letter],
  declines: [Decline],
  today: Date,
) -> List<Work> {
  // It's just those that they haven't declined, and that no letter of theirs covers on the day.
  claim every work in result { works.has(work) }
  claim every work in works {
    has_declined = any no in declines {
      no.owner_id == holding.owner.id and no.tenure == holding.tenure and no.kind == work.kind
    }

    has_granted = any granted in letters {
      granted.speaks_for(holding)
        and granted.terms.kinds.has(work.kind)
        and work.planned_for <= granted.terms.until
        and today <= granted.terms.until
    }

    result.has(work) == (not has_declined and not has_granted)
  }

  works.filter(work => {
    not is_declined(work, holding, declines) and not is_covered(work, holding, letters, today)
  })
}

fn is_declined(work: Work, holding: Holding, declines: [Decline]) -> Bool {
  declines.any(no => no.speaks_for(holding) and no.kind == work.kind)
}

fn is_covered(work: Work, holding: Holding, letters: [Letter], today: Date) -> Bool {
  letters.any(letter => letter.covers(holding, work.kind, work.counted_on(today)))
}

// So a request can't give away another owner's letter or answer.
pub proof fn others_change_no_request(
  works: [Work],
  holding: Holding,
  letters: [Letter],
  declines: [Decline],
  today: Date,
) {
  own_letters = letters.filter(it => it.owner_id == holding.owner.id)
  own_noes = declines.filter(it => it.owner_id == holding.owner.id)
  claim every work: Work {
    worth_asking(works, holding, letters, declines, today).has(work)
      == worth_asking(works, holding, own_letters, own_noes, today).has(work)
  }
}
