// One filing, as its agent sees it.
import calls
import icons { Icon }
import locale
import router
import widgets/dialog
import ../../src/filings
import ../../src/plans { ShownPlan }
import ./layout { Shell }
import ./plan_dialogs { EditPlanDialog }
import ./plan_support { Backers, Verdict, WorthAsking }

view FilingScreen(lot_id: Text, id: Text) at "/filings/{lot_id}/{id}" in Shell {
  live filing = await Server.filings.one(lot_id, id)

  if @filing is :planned(plan) { <PlannedFiling plan={plan}/> }
}

view PlannedFiling(plan: ShownPlan) {
  var is_editing = false

  <title>{plan.work.title}</title>
  <header>
    <hgroup>
      <h1>{plan.work.title}</h1>
      <p>
        <a href="/lots/{plan.lot_id}">{plan.property.address}</a>
        " · {plan.work.kind.label} · Planned for {locale.date(plan.work.planned_for)}"
      </p>
    </hgroup>
    <button class="ghost" on.click={@is_editing = true}><Icon name={icons.pencil}/>"Change"</button>
    <DropButton plan={plan}/>
  </header>
  <Verdict plan={plan}/>
  <div class="columns top"><WorthAsking plan={plan}/><Backers support={plan.support}/></div>
  if @is_editing {
    <EditPlanDialog plan={plan} on.close={@is_editing = false}/>
  }
}

view DropButton(plan: ShownPlan) {
  live decision = calls.deciding_on(plan.work)

  <button
    class="ghost"
    on.click={
      if await dialog.confirm(
        "Drop this filing?",
        detail: "The owners' letters stay in force.",
        accept: "Drop filing",
        is_destructive: true,
      ) {
        await Server.plans.drop(plan.lot_id, plan.id, @decision.seen)
        router.replace("/lots/{plan.lot_id}")
      }
    }
  >
    <Icon name={icons.x}/>"Drop"
  </button>
}
