// One lot, as its agent sees it.
import icons { Icon }
import widgets/tabs
import ../../src/lots
import ./correction_dialogs { PropertyDialog, RemoveLotButton }
import ./filings_table { FilingsTable }
import ./layout { Shell }
import ./lot_letters { LettersTable, Standings }
import ./lot_owners { OwnersTable }
import ./lot_transfers { LotTransfers }
import ./job_dialogs { NewJobDialog }
import ./jobs_table { JobsTable }
import ./transfer_dialog { TransferDialog }

table Tab   | label: Str {
  owners    | "Owners"
  letters   | "Letters"
  planned   | "Planned"
  recorded  | "Recorded"
  transfers | "Transfers"
}

view LotScreen(id: Text, edit tab: Tab = :owners) at "/lots/{id}" in Shell {
  live lot = await Server.lots.one(id)
  var is_correcting = false
  var is_planning = false
  var is_transferring = false

  <title>{@lot.property.address}</title>
  <header>
    <hgroup>
      <h1>{@lot.property.address}</h1>
      <p>"{@lot.property.parcel} · {@lot.owners.size.with_noun("owner", "owners")}"</p>
    </hgroup>
    if @lot.letters.is_empty() {
      <button class="ghost" on.click={@is_correcting = true}>"Correct"</button>
      <RemoveLotButton lot={@lot}/>
    }
    <button on.click={@is_transferring = true}>
      <Icon name={icons.arrow_right_left}/>"Record a transfer"
    </button>
    <button class="primary" on.click={@is_planning = true}>
      <Icon name={icons.plus}/>"Plan a job"
    </button>
  </header>
  <Standings standings={@lot.standings}/>
  <tabs.Tabs id="lot" aria-label="Records" items={Tab.all} selected={@tab} on.select={@tab = value}>
    view label(item) { "{item.label}" }
  </tabs.Tabs>
  <tabs.Panel id="lot">
    match @tab {
      :owners => <OwnersTable lot_id={id} owners={@lot.owners}/>
      :letters => <LettersTable lot_id={id} granted={@lot.letters}/>
      :planned => <JobsTable jobs={@lot.jobs} shows_lot={false}/>
      :recorded => <FilingsTable recorded={@lot.filings} shows_lot={false}/>
      :transfers => <LotTransfers lot_id={id} transfers={@lot.transfers}/>
    }
  </tabs.Panel>
  if @is_correcting {
    <PropertyDialog lot={@lot} on.close={@is_correcting = false}/>
  }
  if @is_planning {
    <NewJobDialog lot_id={id} today={@lot.today} on.close={@is_planning = false}/>
  }
  if @is_transferring {
    <TransferDialog lot={@lot} on.close={@is_transferring = false}/>
  }
}
