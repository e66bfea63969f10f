// Planned filings, with the soonest first.
import locale
import extra/data_table
import ../../src/plans { ListedPlan }
import ./shares { Meter, ReadinessBadge }
import ./tables { Pages }

pub view PlansTable(plans: List<ListedPlan>, shows_lot: Bool) {
  live columns = [
    data_table.column("title", "Work", cell_class: "wrap"),
    data_table.column("address", "Lot", hidden: not shows_lot),
    data_table.column("kind", "Kind"),
    data_table.column("planned_for", "Planned for"),
    data_table.column("behind", "Behind you", sortable: false),
    data_table.column("readiness", "Status"),
  ]
  live table = data_table.table(plans, plan => plan.id, @columns, default_sort: "planned_for")

  <data_table.Table table={@table} label="Planned filings" empty="No filing is planned.">
    view cell(plan, field) {
      match field {
        "title" => <a class="row-link" href="/filings/{plan.lot_id}/{plan.id}">{plan.title}</a>
        "planned_for" if plan.is_overdue => <span class="danger">
          "{locale.date(plan.planned_for)} (overdue)"
        </span>
        "planned_for" => "{locale.date(plan.planned_for)}"
        "behind" => <Meter behind={plan.behind}/>
        "readiness" => <ReadinessBadge readiness={plan.readiness}/>
        else => "{@table.cell_text(plan, field)}"
      }
    }
  </data_table.Table>
  <Pages table={@table}/>
}
