// How a lot's shares have changed hands.
import calls { Seen }
import locale
import extra/data_table
import widgets/dialog
import widgets/toasts
import ../../src/lots { ListedTransfer }
import ../../src/transfers
import ./shares { Exact }
import ./tables { Pages }

pub view TransfersTable(lot_id: Str, transfers: List<ListedTransfer>) {
  live columns = [
    data_table.column("kind", "Transfer"),
    data_table.column("seller", "From", cell_class: "wrap"),
    data_table.column("buyer", "To", cell_class: "wrap"),
    data_table.column("share", "Share", sortable: false),
    data_table.column("dated", "Deed dated"),
    data_table.actions_column("Undo a mistake", width: 88),
  ]
  live table = data_table.table(transfers.reversed(), row => "{row.number}", @columns)

  action undo(mistake: ListedTransfer) {
    skip if running

    if await dialog.confirm(
      "Undo the transfer of {mistake.share} from {mistake.seller} to {mistake.buyer}?",
      detail: effects_of_undoing(mistake),
      accept: "Undo transfer",
      is_destructive: true,
    ) {
      // allow(unchecked-edit): it's the transfer that she was asked about, and no refresh changes it.
      await Server.transfers.undo(lot_id, Seen.of(mistake.number))
      toasts.show("The transfer is undone.", kind: :success)
    }
  }

  <data_table.Table table={@table} label="Transfers" empty="No share has changed hands.">
    view cell(transfer, field) {
      match field {
        "kind" => <KindOfTransfer kind={transfer.kind} is_undone={transfer.is_undone}/>
        "share" => <Exact share={transfer.share}/>
        "dated" => "{locale.date(transfer.dated)}"
        "actions" => if transfer.can_undo {
          <button class="small" on.click={undo(transfer)}>"Undo"</button>
        }
        else => "{@table.cell_text(transfer, field)}"
      }
    }
  </data_table.Table>
  <Pages table={@table}/>
}

fn effects_of_undoing(mistake: ListedTransfer) -> Text {
  usual =
    "A correction will pass the share back, and both will be mailed. That can't itself be undone."
  if not mistake.has_seller_left { return usual }
  "{usual} {mistake.seller} was left with no share, which ended any letter or no of theirs for good, so you'll need to ask them again."
}

pub view KindOfTransfer(kind: Str, is_undone: Bool) {
  <span>
    {kind}
    if is_undone { " " <span class="badge warning">"Undone"</span> }
  </span>
}
