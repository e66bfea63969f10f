// A job, as it's saved.
import time { Date }
import server/store
import ../share/kinds { FilingKind }
import ./filing { Title, Work }

// `asked` has the day on which each owner was last asked about this filing, by their id.
pub data PlannedFiling { planned_for: Date, asked: Map<Text, Date> = Map() }
pub type Filings = Map<FilingKind, PlannedFiling>

// `last_asked` is like `asked` for the whole job, and outlasts the filings that a request named.
pub data Job { title: Title, filings: Filings, last_asked: Map<Text, Date> = Map() }
  where filings.size > 0

pub Job is store.Row {
  version = 2

  fn upgrade(take old: JobV1) -> Job {
    var filings: Filings = Map()
    filings[old.work.kind] = PlannedFiling { planned_for: old.work.planned_for, asked: old.asked }
    Job { title: old.work.title, filings, last_asked: old.asked }
  }
}

// Before there were jobs, each filing had a plan of its own.
data JobV1 { work: Work, asked: Map<Text, Date> = Map() }
pub JobV1 is store.Row

pub fn Job.work(self, kind: FilingKind) -> Work? {
  Work { title: @title, kind, planned_for: try @filings.get(kind)?.planned_for }
}

// The earliest is first.
pub fn Job.works(self) -> List<Work> {
  FilingKind.all.filter_map(kind => @work(kind)).sorted_by(work => work.planned_for)
}

// Returns none if that's its last filing, with which it ends.
pub fn Job.without(self, kind: FilingKind) -> Job? {
  var rest = copy @filings
  _ = rest.swap_remove(kind)
  if rest.is_empty() { none } else { Job { ..self, filings: rest } }
}

pub fn Job.asked_of(self, owner_id: Str) -> List<Work> {
  @works().filter(work => @filings.get(work.kind)?.asked.has(owner_id) == true)
}

pub fn Job.note_request(edit self, owner_id: Str, named: [Work], today: Date) {
  for work in named {
    if edit @filings.get(work.kind) is some(planned) { planned.asked[owner_id] = today }
  }

  @last_asked[owner_id] = today
}
