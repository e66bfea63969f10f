// The columns that an agent's table of transfers and an owner's share. Each adds one of its own.
import locale
import time { Date }
import extra/data_table
import ../../share/fraction { Fraction }
import ./shares { Exact }

pub fn columns_ending_in(last: data_table.Column) -> List<data_table.Column> {
  [
    data_table.column("kind", "Transfer"),
    data_table.column("seller", "From", cell_class: "wrap"),
    data_table.column("buyer", "To", cell_class: "wrap"),
    data_table.column("share", "Share", sortable: false),
    data_table.column("dated", "Deed dated"),
    last,
  ]
}

// `text` is what the table would show for the field by itself.
pub view TransferCell(field: Str, text: Str, share: Fraction, dated: Date, is_undone: Bool) {
  match field {
    "kind" => <span>
      {text}
      if is_undone { " " <span class="badge warning">"Undone"</span> }
    </span>
    "share" => <Exact share={share}/>
    "dated" => "{locale.date(dated)}"
    else => "{text}"
  }
}
