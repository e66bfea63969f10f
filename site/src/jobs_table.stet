// Planned jobs, with the soonest first.
import locale
import extra/data_table
import ../../share/kinds
import ../../src/jobs { ListedJob }
import ./badges { ReadinessBadge }
import ./shares { Meter }
import ./tables { Pages }

pub view JobsTable(jobs: List<ListedJob>, shows_lot: Bool) {
  live columns = [
    data_table.column("title", "Work", cell_class: "wrap"),
    data_table.column("address", "Lot", hidden: not shows_lot, cell_class: "wrap"),
    data_table.column("kinds", "Filings", cell_class: "wrap"),
    data_table.column("planned_for", "Earliest day"),
    data_table.column("behind", "Lowest total", sortable: false),
    data_table.column("readiness", "Status", cell_class: "wrap"),
  ]
  live table = data_table.table(jobs, job => job.id, @columns, default_sort: "planned_for")

  <data_table.Table table={@table} label="Planned jobs" empty="No job is planned.">
    view cell(job, field) {
      match field {
        "title" => <a class="row-link" href="/filings/{job.lot_id}/{job.id}">{job.title}</a>
        "planned_for" if job.is_overdue => <span class="danger">
          "{locale.date(job.planned_for)} (overdue)"
        </span>
        "planned_for" => "{locale.date(job.planned_for)}"
        "behind" => <Meter behind={job.behind}/>
        "readiness" => <div>
          <ReadinessBadge readiness={job.readiness}/>
          if not job.recordable.is_empty() {
            " "
            <small class="hint success">
              "{kinds.labels(job.recordable)} can be recorded today"
            </small>
          }
        </div>
        else => "{@table.cell_text(job, field)}"
      }
    }
  </data_table.Table>
  <Pages table={@table}/>
}
