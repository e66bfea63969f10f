// The first screen. An agent gets what needs her attention, and an owner gets their properties.
import icons { Icon }
import locale
import ../../share/kinds
import ../../src/overview { EndingLetter, Overview }
import ../../src/properties { OwnProperty }
import ./layout { Shell }
import ./owner_requests { Requests }
import ./jobs_table { JobsTable }
import ./property_list { PropertyList }

view HomeScreen() at "/" in Shell {
  live desk = await Server.overview.mine()
  live owned = await Server.properties.list()

  if @desk is some(desk) {
    <Desk desk={desk} owned={@owned}/>
  } else {
    <PropertyList owned={@owned}/>
  }
}

view Desk(desk: Overview, owned: List<OwnProperty>) {
  <title>"Overview"</title>
  <header>
    <hgroup><h1>"Overview"</h1><p>{locale.date(desk.today, style: :full)}</p></hgroup>
    <a class="button primary" href="/lots/new"><Icon name={icons.plus}/>"Record a lot"</a>
  </header>
  for own in owned { <Requests own={own}/> }
  if desk.lot_count == 0 {
    <FirstSteps/>
  } else {
    <dl class="stats">
      <div><dt>"Ready to file"</dt><dd>"{desk.jobs.count(it => it.readiness is :ready)}"</dd></div>
      <div>
        <dt>"To file sooner"</dt><dd>"{desk.jobs.count(it => it.readiness is :file_sooner)}"</dd>
      </div>
      <div>
        <dt>"Waiting for letters"</dt><dd>"{desk.jobs.count(it => it.readiness is :short)}"</dd>
      </div>
      <div>
        <dt>"Out of reach"</dt><dd>"{desk.jobs.count(it => it.readiness is :out_of_reach)}"</dd>
      </div>
      <div><dt>"Lots"</dt><dd>"{desk.lot_count}"</dd></div>
    </dl>
    <section>
      <h2>"Planned jobs"</h2>
      if desk.jobs.is_empty() {
        <p class="muted">"Open one of " <a href="/lots">"your lots"</a> " to plan a job."</p>
      } else {
        <JobsTable jobs={desk.jobs} shows_lot={true}/>
      }
    </section>
    if not desk.ending.is_empty() { <EndingLetters ending={desk.ending}/> }
  }
}

view FirstSteps() {
  <ol class="card stack first-steps">
    <li>
      <b>"Record a lot. "</b> "Enter its owners and their shares. Each is invited to sign in."
    </li>
    <li>
      <b>"Plan a job. "</b>
      "See which owners are behind each of its filings, and ask the others for a letter."
    </li>
    <li>
      <b>"Record each filing. "</b>
      "Once you have more than half, it keeps that authority for good."
    </li>
  </ol>
}

view EndingLetters(ending: List<EndingLetter>) {
  <section>
    <h2>"Letters that end soon"</h2>
    <ul class="list ending">
      for item in ending key item.letter.id {
        letter = item.letter
        <li>
          <div>
            <a href="/letters/{item.lot_id}/{letter.id}">{letter.owner_name}</a>
            <small>"{letter.property.address} · {kinds.labels(letter.terms.kinds)}"</small>
          </div>
          <span class="badge warning">"Ends {locale.date(letter.terms.until)}"</span>
        </li>
      }
    </ul>
  </section>
}
