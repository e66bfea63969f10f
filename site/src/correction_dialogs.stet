// Putting right what an agent has mistyped.
import calls
import editing { Draft }
import router
import widgets/dialog
import ../../src/corrections
import ../../src/lots { ListedOwner, ShownLot }
import ./layout { Field }

pub view PropertyDialog(lot: ShownLot, on.close) {
  var draft = Draft.of(lot.property)

  <dialog.Dialog aria-label="Correct this lot" on.close={on.close()}>
    <form
      edits={edit @draft}
      key={lot.id}
      on.submit={
        await Server.corrections.set_property(lot.id, form)
        await on.close()
      }
    >
      <h2>"Correct this lot"</h2>
      <p class="muted">"You can do this until an owner grants a letter for it."</p>
      <Field label="Address" value={edit @draft.address} required/>
      <Field label="Parcel number" value={edit @draft.parcel} required/>
      <footer>
        <button type="button" on.click={on.close()}>"Cancel"</button>
        <button class="primary">"Save"</button>
      </footer>
    </form>
  </dialog.Dialog>
}

pub view RemoveLotButton(lot: ShownLot) {
  live decision = calls.deciding_on(lot.property)

  <button
    class="ghost"
    on.click={
      if await dialog.confirm(
        "Remove {lot.property.address}?",
        detail: "Its shares, transfers and planned jobs go with it.",
        accept: "Remove lot",
        is_destructive: true,
      ) {
        await Server.corrections.remove_lot(lot.id, @decision.seen)
        router.replace("/lots")
      }
    }
  >
    "Remove"
  </button>
}

pub view OwnerNameDialog(lot_id: Str, owner: ListedOwner, on.close) {
  var draft = Draft.of(owner.name)

  <dialog.Dialog aria-label="Correct a name" on.close={on.close()}>
    <form
      edits={edit @draft}
      key={owner.id}
      on.submit={
        await Server.corrections.set_owner_name(lot_id, owner.id, form)
        await on.close()
      }
    >
      <h2>"Correct a name"</h2>
      <p class="muted">
        "The share stays with {owner.email}. If it's someone else's, record a transfer."
      </p>
      <Field label="Name on the deed" value={edit @draft} required/>
      <footer>
        <button type="button" on.click={on.close()}>"Cancel"</button>
        <button class="primary">"Save"</button>
      </footer>
    </form>
  </dialog.Dialog>
}
