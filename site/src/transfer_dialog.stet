// Recording that a share has changed hands.
import calls
import widgets/dialog
import widgets/toasts
import ../../share/kinds { TransferKind }
import ../../src/lots { ListedOwner, ShownLot }
import ../../src/transfers
import ./layout { Field }

pub view TransferDialog(lot: ShownLot, on.close) {
  live decision = calls.deciding_on(Int(lot.transfers.size))
  var seller_id = ""
  live seller = lot.owners.first_where(owner => owner.id == @seller_id)

  <dialog.Dialog aria-label="New transfer" on.close={on.close()}>
    <form
      on.submit={
        await Server.transfers.record(lot.id, @decision.seen, form)
        toasts.show("The transfer is recorded.", kind: :success)
        await on.close()
      }
    >
      <h2>"New transfer"</h2>
      <label>
        "From"
        <select name="seller_id" required on.change={@seller_id = value}>
          <option value="">"Choose an owner"</option>
          for owner in lot.owners {
            <option value={owner.id}>"{label_of(owner)} ({owner.share})"</option>
          }
        </select>
      </label>
      <Field
        label="Share that changes hands"
        name="share"
        value={@seller.map(owner => "{owner.share}") else ""}
        hint="Give it as a share of the whole lot. Half of a third is 1/6."
        required
      />
      <BuyerFields owners={lot.owners}/>
      <div class="pair">
        <label>
          "How"
          <select name="kind">
            for kind in TransferKind.all { <option value={kind.name}>{kind.label}</option> }
          </select>
        </label>
        <Field label="Date of the deed" name="dated" type="date" value="{lot.today}" required/>
      </div>
      <p class="muted">
        "No letter passes with the share. A transfer stays on record, and can only be put right by another."
      </p>
      <footer>
        <button type="button" on.click={on.close()}>"Cancel"</button>
        <button class="primary">"Record transfer"</button>
      </footer>
    </form>
  </dialog.Dialog>
}

// Two owners can have the same name, but not the same address.
fn label_of(owner: ListedOwner) -> Text { "{owner.name}, {owner.email}" }

view BuyerFields(owners: List<ListedOwner>) {
  var buyer_id = ""

  <label>
    "To"
    <select value={edit @buyer_id}>
      <option value="">"A new owner"</option>
      for owner in owners { <option value={owner.id}>{label_of(owner)}</option> }
    </select>
  </label>
  if owners.first_where(owner => owner.id == @buyer_id) is some(buyer) {
    <input type="hidden" name="buyer_name" value={buyer.name}/>
    <input type="hidden" name="buyer_email" value={buyer.email}/>
  } else {
    <div class="pair">
      <Field label="Their name" name="buyer_name" required autocomplete="off"/>
      <Field label="Their email" name="buyer_email" type="email" required autocomplete="off"/>
    </div>
  }
}
