// One filing, as its agent sees it.
import calls
import icons { Icon }
import locale
import router
import widgets/dialog
import ../../src/filings
import ../../src/plans { ShownPlan }
import ./filing_record { FilingRecord }
import ./layout { Shell }
import ./plan_dialogs { EditPlanDialog }
import ./plan_support { Backers, Verdict, WorthAsking }
import ./record_dialog { RecordDialog }

view FilingScreen(lot_id: Text, id: Text) at "/filings/{lot_id}/{id}" in Shell {
  live filing = await Server.filings.one(lot_id, id)

  match @filing {
    :planned(plan) => <PlannedFiling plan={plan}/>
    :recorded(record) => <FilingRecord lot_id={lot_id} record={record}/>
  }
}

view PlannedFiling(plan: ShownPlan) {
  var is_editing = false
  var is_recording = false

  <title>{plan.work.title}</title>
  <header>
    <hgroup>
      <h1>{plan.work.title}</h1>
      <p>
        <a href="/lots/{plan.lot_id}">{plan.property.address}</a>
        " · {plan.work.kind.label} · Planned for {locale.date(plan.work.planned_for)}"
      </p>
    </hgroup>
    <button class="ghost" on.click={@is_editing = true}><Icon name={icons.pencil}/>"Change"</button>
    <DropButton plan={plan}/>
    <button
      class="primary"
      disabled={plan.support.readiness is :short}
      on.click={@is_recording = true}
    >
      <Icon name={icons.stamp}/>"Record as filed"
    </button>
  </header>
  <Verdict plan={plan}/>
  <div class="columns top"><WorthAsking plan={plan}/><Backers support={plan.support}/></div>
  if @is_recording {
    <RecordDialog plan={plan} on.close={@is_recording = false}/>
  }
  if @is_editing {
    <EditPlanDialog plan={plan} on.close={@is_editing = false}/>
  }
}

view DropButton(plan: ShownPlan) {
  live decision = calls.deciding_on(plan.work)

  <button
    class="ghost"
    on.click={
      if await dialog.confirm(
        "Drop this filing?",
        detail: "The owners' letters stay in force.",
        accept: "Drop filing",
        is_destructive: true,
      ) {
        await Server.plans.drop(plan.lot_id, plan.id, @decision.seen)
        router.replace("/lots/{plan.lot_id}")
      }
    }
  >
    <Icon name={icons.x}/>"Drop"
  </button>
}
