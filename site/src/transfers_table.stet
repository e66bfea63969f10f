// The table of transfers. An agent's and an owner's differ only in their last column.
import fields
import locale
import time { Date }
import extra/data_table
import ../../share/fraction { Fraction }
import ../../src/lots { ListedTransfer }
import ../../src/properties { OwnTransfer }
import ./shares { Exact }
import ./tables { Pages }

// What the table needs of a row, besides the text of its fields.
pub data Details { number: Int, share: Fraction, dated: Date, is_undone: Bool }

pub trait TransferRow { details(self) -> Details uses nothing }

pub ListedTransfer is TransferRow {
  fn details(self) -> Details {
    Details { number: @number, share: @share, dated: @dated, is_undone: @is_undone }
  }
}

pub OwnTransfer is TransferRow {
  fn details(self) -> Details {
    Details { number: @number, share: @share, dated: @dated, is_undone: @is_undone }
  }
}

pub view TransfersTable<T: TransferRow + fields.Fields + Owned + Copy>(
  transfers: List<T>,
  label: Str,
  last_column: data_table.Column,
  last_cell: view(T),
) {
  live columns = [
    data_table.column("kind", "Transfer"),
    data_table.column("seller", "From", cell_class: "wrap"),
    data_table.column("buyer", "To", cell_class: "wrap"),
    data_table.column("share", "Share", sortable: false),
    data_table.column("dated", "Deed dated"),
    last_column,
  ]
  live table = data_table.table(transfers, row => "{row.details().number}", @columns)

  <data_table.Table table={@table} label={label} empty="No share has changed hands.">
    view cell(transfer, field) {
      details = transfer.details()
      match field {
        "kind" => <span>
          "{@table.cell_text(transfer, field)}"
          if details.is_undone { " " <span class="badge warning">"Undone"</span> }
        </span>
        "seller" | "buyer" => "{@table.cell_text(transfer, field)}"
        "share" => <Exact share={details.share}/>
        "dated" => "{locale.date(details.dated)}"
        else => last_cell(transfer)
      }
    }
  </data_table.Table>
  <Pages table={@table}/>
}
