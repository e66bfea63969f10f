// How a lot's shares have changed hands.
import calls { Seen }
import extra/data_table
import widgets/dialog
import widgets/toasts
import ../../src/lots { ListedTransfer }
import ../../src/transfers
import ./tables { Pages }
import ./transfer_columns { TransferCell, columns_ending_in }

pub view LotTransfers(lot_id: Str, transfers: List<ListedTransfer>) {
  live columns = columns_ending_in(data_table.actions_column("Undo a mistake", width: 88))
  live table = data_table.table(transfers.reversed(), row => "{row.number}", @columns)

  action undo(mistake: ListedTransfer) {
    skip if running

    if await dialog.confirm(
      "Undo the transfer of {mistake.share} from {mistake.seller} to {mistake.buyer}?",
      detail: effects_of_undoing(mistake),
      accept: "Undo transfer",
      is_destructive: true,
    ) {
      // allow(unchecked-edit): it's the transfer that she was asked about, and no refresh changes it.
      await Server.transfers.undo(lot_id, Seen.of(mistake.number))
      toasts.show("The transfer is undone.", kind: :success)
    }
  }

  <data_table.Table table={@table} label="Transfers" empty="No share has changed hands.">
    view cell(transfer, field) {
      if field != "actions" {
        <TransferCell
          field={field}
          text={@table.cell_text(transfer, field)}
          share={transfer.share}
          dated={transfer.dated}
          is_undone={transfer.is_undone}
        />
      } else if transfer.can_undo {
        <button class="small" on.click={undo(transfer)}>"Undo"</button>
      }
    }
  </data_table.Table>
  <Pages table={@table}/>
}

fn effects_of_undoing(mistake: ListedTransfer) -> Text {
  usual =
    "A correction will pass the share back, and both will be mailed. That can't itself be undone."
  if not mistake.has_seller_left { return usual }
  "{usual} {mistake.seller} was left with no share, which ended any letter or no of theirs for good, so you'll need to ask them again."
}
