// One lot, as its agent sees it.
import icons { Icon }
import widgets/tabs
import ../../src/lots
import ./layout { Shell }
import ./lot_owners { OwnersTable }
import ./lot_transfers { TransfersTable }
import ./transfer_dialog { TransferDialog }

table Tab   | label: Str {
  owners    | "Owners"
  transfers | "Transfers"
}

view LotScreen(id: Text, edit tab: Tab = :owners) at "/lots/{id}" in Shell {
  live lot = await Server.lots.one(id)
  var is_transferring = false

  <title>{@lot.property.address}</title>
  <header>
    <hgroup>
      <h1>{@lot.property.address}</h1>
      <p>"{@lot.property.parcel} · {@lot.owners.size.with_noun("owner", "owners")}"</p>
    </hgroup>
    <button on.click={@is_transferring = true}>
      <Icon name={icons.arrow_right_left}/>"Record a transfer"
    </button>
  </header>
  <tabs.Tabs id="lot" aria-label="Records" items={Tab.all} selected={@tab} on.select={@tab = value}>
    view label(item) { "{item.label}" }
  </tabs.Tabs>
  <tabs.Panel id="lot">
    match @tab {
      :owners => <OwnersTable owners={@lot.owners}/>
      :transfers => <TransfersTable transfers={@lot.transfers}/>
    }
  </tabs.Panel>
  if @is_transferring {
    <TransferDialog lot={@lot} on.close={@is_transferring = false}/>
  }
}
