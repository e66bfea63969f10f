// A job's lists of owners: those worth asking, those behind it and those who have said no.
import avatar { Avatar }
import locale
import widgets/toasts
import ../../share/kinds { FilingKind }
import ../../src/jobs { ShownJob }
import ../../src/requests
import ../../src/support { KindStance, OwnerStance, Stance, Support }
import ./shares { Exact }

pub view WorthAsking(job: ShownJob) {
  live others = job.support.owners.filter(owner => not owner.to_ask.is_empty())

  <section class="to-ask">
    <header>
      <h2>
        if job.support.readiness is :ready { "Not needed" } else { "Still worth asking" }
      </h2>
      <button
        class="small"
        disabled={@others.all(owner => job.asked.get(owner.id) == job.today)}
        on.click={
          count = await Server.requests.ask_all(job.lot_id, job.id)
          toasts.show("You've asked {count.with_noun("owner", "owners")}.", kind: :success)
        }
      >
        "Ask all"
      </button>
    </header>
    if @others.is_empty() { <p class="muted">"There's nobody left to ask."</p> }
    if suggestion(job.support) is some(text) { <p class="suggestion">{text}</p> }
    <ul class="list">
      for owner in @others {
        <li>
          <OwnerLines owner={owner} stances={owner.to_ask}>
            if owner.is_suggested { <span class="badge suggested">"Suggested"</span> }
            if owner.is_enough { <span class="badge primary">"Would be enough"</span> }
          </OwnerLines>
          <AskButton job={job} owner={owner}/>
        </li>
      }
    </ul>
  </section>
}

fn suggestion(support: Support) -> Text? {
  labels = support.owners.filter(owner => owner.is_suggested).map(owner => owner.label)
  whose = match labels {
    [] => return none
    [only] => "A letter from {only}"
    [first, second] => "Letters from {first} and {second}"
    else => "Letters from the {labels.size} suggested owners"
  }

  blocked = support.filings.filter(it => it.is_blocked).map(it => it.kind)
  if blocked.is_empty() {
    "{whose} would do it."
  } else {
    "{whose} would do it, apart from: {kinds.labels(blocked)}."
  }
}

view AskButton(job: ShownJob, owner: OwnerStance) {
  live asked_on = job.asked.get(owner.id)

  if @asked_on == job.today {
    <span class="muted">"Asked today"</span>
  } else {
    <button
      class="small"
      aria-label="Ask {owner.label}"
      data-tip={@asked_on.map(day => "Last asked on {locale.date(day)}")}
      on.click={await Server.requests.ask(job.lot_id, job.id, owner.id)}
    >
      if @asked_on is none { "Ask" } else { "Ask again" }
    </button>
  }
}

pub view Backers(support: Support) {
  live backers = support.owners.filter(owner => not owner.behind.is_empty())

  <section class="backers">
    <h2>"Behind you"</h2>
    if @backers.is_empty() { <p class="muted">"No letter covers any of this job yet."</p> }
    <ul class="list">
      for owner in @backers {
        <li><OwnerLines owner={owner} stances={owner.behind}/></li>
      }
    </ul>
  </section>
}

pub view Declines(job: ShownJob) {
  <section class="declines">
    <h2>"Declined"</h2>
    <ul class="list">
      for i, no in job.declines key i {
        <li>
          <div>
            <span class="who">"{no.owner} · " <b><Exact share={no.share}/></b></span>
            <small>"{no.kind.label}: Said no on {locale.date(no.declined_on)}"</small>
            if not no.reason.is_blank() { <small class="reason">{no.reason}</small> }
          </div>
          if no.is_set_aside {
            <span class="badge">"Set aside by their letter"</span>
          } else if not job.plan.filings.any(it => it.kind == no.kind) {
            <span class="badge">"No longer in the job"</span>
          }
        </li>
      }
    </ul>
  </section>
}

view OwnerLines(owner: OwnerStance, stances: List<KindStance>, children: view()) {
  <Avatar name={owner.name} aria-hidden="true"/>
  <div>
    <span class="who">"{owner.label} · " <b><Exact share={owner.share}/></b></span>
    children()
    for line in lines_for(stances) { <small>{line}</small> }
  </div>
}

// Filings on which an owner stands alike share a line.
fn lines_for(stances: [KindStance]) -> List<Text> {
  var alike = Map<Text, List<FilingKind>>()
  for item in stances {
    alike.get_or_insert(describe(item.stance), []).push(item.kind)
  }

  alike.map((reason, named) => "{kinds.labels(named)}: {reason}")
}

fn describe(stance: Stance) -> Text {
  match stance {
    :behind(until) => "Letter runs through {locale.date(until)}"
    :declined => "Declined"
    :ends_too_soon(until) => "Letter ends too soon, on {locale.date(until)}"
    :expired(until) => "Letter ended on {locale.date(until)}"
    :withdrew => "Withdrew their letter"
    :other_kinds => "Letter is for other kinds of filing"
    :no_letter => "No letter in force"
  }
}
