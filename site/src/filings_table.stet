// Recorded filings, with the latest first.
import locale
import extra/data_table
import ../../src/filings { ListedFiling }
import ./shares { Meter }
import ./tables { Pages }

pub view FilingsTable(recorded: List<ListedFiling>, shows_lot: Bool) {
  live columns = [
    data_table.column("title", "Work", cell_class: "wrap"),
    data_table.column("address", "Lot", hidden: not shows_lot, cell_class: "wrap"),
    data_table.column("kind", "Kind"),
    data_table.column("reference", "Number", cell_class: "wrap"),
    data_table.column("filed_on", "Filed"),
    data_table.column("behind", "Authority", sortable: false),
  ]
  live table = data_table.table(recorded, filing => filing.id, @columns, default_sort: "-filed_on")

  if shows_lot and not recorded.is_empty() { <data_table.Search table={@table}/> }
  <data_table.Table table={@table} label="Recorded filings" empty="No filing has been recorded.">
    view cell(filing, field) {
      match field {
        "title" => <a class="row-link" href="/filings/{filing.lot_id}/{filing.id}">
          {filing.title}
        </a>
        "filed_on" => "{locale.date(filing.filed_on)}"
        "behind" => <Meter behind={filing.behind}/>
        else => "{@table.cell_text(filing, field)}"
      }
    }
  </data_table.Table>
  <Pages table={@table}/>
}
