// Planning a job, and changing the plan.
import editing { Draft }
import icons { Icon }
import router
import time { Date }
import widgets/dialog
import ../../share/kinds { FilingKind }
import ../../src/jobs { FilingDay, Plan, ShownJob }
import ./layout { Field }

pub view NewJobDialog(lot_id: Str, today: Date, on.close) {
  var draft = Draft<Plan>.blank().preset((edit new) => {
    new.filings.add().set(FilingDay { kind: :alteration, planned_for: today })
  })

  <dialog.Dialog aria-label="New job" on.close={on.close()}>
    <form
      edits={edit @draft}
      key={lot_id}
      on.submit={
        id = await Server.jobs.add(lot_id, form)
        router.push("/filings/{lot_id}/{id}")
      }
    >
      <h2>"New job"</h2>
      <PlanFields plan={edit @draft}/>
      <footer>
        <button type="button" on.click={on.close()}>"Cancel"</button>
        <button class="primary">"Plan job"</button>
      </footer>
    </form>
  </dialog.Dialog>
}

pub view EditJobDialog(job: ShownJob, on.close) {
  var draft = Draft.of(job.plan)

  <dialog.Dialog aria-label="Change the job" on.close={on.close()}>
    <form
      edits={edit @draft}
      key={job.id}
      on.submit={
        await Server.jobs.update(job.lot_id, job.id, form)
        await on.close()
      }
    >
      <h2>"Change the job"</h2>
      <PlanFields plan={edit @draft}/>
      <footer>
        <button type="button" on.click={on.close()}>"Cancel"</button>
        <button class="primary">"Save"</button>
      </footer>
    </form>
  </dialog.Dialog>
}

view PlanFields(edit plan: Draft<Plan>) {
  live unused = FilingKind.all.filter(kind => not @plan.filings.any(it => it.kind.value() == kind))

  <Field
    label="Work"
    value={edit @plan.title}
    hint="The owners whom you ask will read this."
    required
    autofocus
  />
  for i, filing in @plan.filings {
    label = filing.kind.value()?.label else continue
    <div class="filing-fields">
      <Field
        label="{label}: day to file"
        type="date"
        value={edit @plan.filings[i].planned_for}
        required
      />
      <button
        type="button"
        class="ghost icon"
        aria-label="Remove {label}"
        on.click={_ = @plan.filings.remove(i)}
      >
        <Icon name={icons.x}/>
      </button>
    </div>
  }
  <div class="row" role="group" aria-label="Add a filing">
    for kind in @unused {
      <button
        type="button"
        class="small"
        aria-label="Add {kind.label}"
        on.click={@plan.filings.add().kind.set(kind)}
      >
        <Icon name={icons.plus}/>{kind.label}
      </button>
    }
  </div>
}
