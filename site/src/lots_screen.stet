// An agent's register of lots.
import icons { Icon }
import extra/data_table { DataTable }
import ../../src/lots
import ./layout { Shell }

view LotsScreen() at "/lots" in Shell {
  live rows = await Server.lots.list()
  live columns = [
    data_table.column("address", "Lot"),
    data_table.column("parcel", "Parcel"),
    data_table.column("owners", "Owners", cell_class: "wrap"),
  ]
  live table = data_table.table(@rows, row => row.id, @columns, default_sort: "address")

  <title>"Lots"</title>
  <header>
    <h1>"Lots"</h1>
    <a class="button primary" href="/lots/new"><Icon name={icons.plus}/>"Record a lot"</a>
  </header>
  if @rows.is_empty() {
    <div class="empty">
      <Icon name={icons.land_plot}/>
      <h2>"No lots yet"</h2>
      <p>"Record a lot with its owners and their shares, as the deed has them."</p>
    </div>
  } else {
    <DataTable table={@table} label="Lots">
      view cell(row, field) {
        match field {
          "address" => <a class="row-link" href="/lots/{row.id}">{row.address}</a>
          else => "{@table.cell_text(row, field)}"
        }
      }
    </DataTable>
  }
}
