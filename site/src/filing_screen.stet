// A job or a recorded filing, as its agent sees it.
import calls
import icons { Icon }
import router
import widgets/dialog
import ../../src/filings
import ../../src/jobs { ShownJob }
import ./badges { ReadinessBadge }
import ./filing_record { FilingRecord }
import ./layout { Shell }
import ./job_dialogs { EditJobDialog }
import ./job_owners { Backers, Declines, WorthAsking }
import ./job_verdict { Verdict }

view FilingScreen(lot_id: Text, id: Text) at "/filings/{lot_id}/{id}" in Shell {
  live filing = await Server.filings.one(lot_id, id)

  match @filing {
    :planned(job) => <JobScreen job={job}/>
    :recorded(record) => <FilingRecord lot_id={lot_id} record={record}/>
  }
}

view JobScreen(job: ShownJob) {
  var is_editing = false

  <title>{job.plan.title}</title>
  <header>
    <hgroup>
      <h1>{job.plan.title}</h1>
      <p class="job-status">
        <a href="/lots/{job.lot_id}">{job.property.address}</a>
        " · {job.support.filings.size.with_noun("filing", "filings")} · "
        <ReadinessBadge readiness={job.support.readiness}/>
      </p>
    </hgroup>
    <button class="ghost" on.click={@is_editing = true}><Icon name={icons.pencil}/>"Change"</button>
    <DropButton job={job}/>
  </header>
  <div class="verdicts">
    for filing in job.support.filings { <Verdict job={job} filing={filing}/> }
  </div>
  <div class="columns top"><WorthAsking job={job}/><Backers support={job.support}/></div>
  if not job.declines.is_empty() { <Declines job={job}/> }
  if @is_editing {
    <EditJobDialog job={job} on.close={@is_editing = false}/>
  }
}

view DropButton(job: ShownJob) {
  live decision = calls.deciding_on(job.plan)

  <button
    class="ghost"
    on.click={
      if await dialog.confirm(
        "Drop this job?",
        detail: "The owners' letters stay in force, and so does any filing that you've recorded.",
        accept: "Drop job",
        is_destructive: true,
      ) {
        await Server.jobs.drop(job.lot_id, job.id, @decision.seen)
        router.replace("/lots/{job.lot_id}")
      }
    }
  >
    <Icon name={icons.x}/>"Drop"
  </button>
}
