// How a lot's shares have changed hands.
import locale
import extra/data_table
import ../../src/lots { ListedTransfer }
import ./tables { Pages }

pub view TransfersTable(transfers: List<ListedTransfer>) {
  live columns = [
    data_table.column("kind", "Transfer"),
    data_table.column("seller", "From", cell_class: "wrap"),
    data_table.column("buyer", "To", cell_class: "wrap"),
    data_table.column("share", "Share", sortable: false),
    data_table.column("dated", "Deed dated"),
  ]
  live table = data_table.table(transfers.reversed(), row => "{row.number}", @columns)

  <data_table.Table table={@table} label="Transfers" empty="No share has changed hands.">
    view cell(transfer, field) {
      match field {
        "dated" => "{locale.date(transfer.dated)}"
        else => "{@table.cell_text(transfer, field)}"
      }
    }
  </data_table.Table>
  <Pages table={@table}/>
}
