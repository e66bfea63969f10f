// Planning a filing, and changing the plan.
import editing { Draft }
import router
import time { Date }
import widgets/dialog
import ../../share/kinds { FilingKind }
import ../../src/filing { Work }
import ../../src/jobs { ShownJob }
import ./layout { Field }

pub view NewJobDialog(lot_id: Str, today: Date, on.close) {
  var draft = Draft<Work>.blank().preset((edit new) => {
    new.kind.set(:alteration)
    new.planned_for.set(today)
  })

  <dialog.Dialog aria-label="New filing" on.close={on.close()}>
    <form
      edits={edit @draft}
      key={lot_id}
      on.submit={
        id = await Server.jobs.add(lot_id, form)
        router.push("/filings/{lot_id}/{id}")
      }
    >
      <h2>"New filing"</h2>
      <WorkFields work={edit @draft}/>
      <footer>
        <button type="button" on.click={on.close()}>"Cancel"</button>
        <button class="primary">"Plan filing"</button>
      </footer>
    </form>
  </dialog.Dialog>
}

pub view EditJobDialog(job: ShownJob, on.close) {
  var draft = Draft.of(job.work)

  <dialog.Dialog aria-label="Change the plan" on.close={on.close()}>
    <form
      edits={edit @draft}
      key={job.id}
      on.submit={
        await Server.jobs.update(job.lot_id, job.id, form)
        await on.close()
      }
    >
      <h2>"Change the plan"</h2>
      <WorkFields work={edit @draft}/>
      <footer>
        <button type="button" on.click={on.close()}>"Cancel"</button>
        <button class="primary">"Save"</button>
      </footer>
    </form>
  </dialog.Dialog>
}

view WorkFields(edit work: Draft<Work>) {
  <Field
    label="Work"
    value={edit @work.title}
    hint="The owners whom you ask will read this."
    required
    autofocus
  />
  <div class="pair">
    <label>
      "Kind of filing"
      <select value={edit @work.kind}>
        for kind in FilingKind.all { <option value={kind.name}>{kind.label}</option> }
      </select>
    </label>
    <Field label="Day to file" type="date" value={edit @work.planned_for} required/>
  </div>
}
