// Whether each of a job's filings has enough of the owners behind it, and whom to ask if it
// doesn't.
import avatar { Avatar }
import icons { Icon }
import locale
import widgets/toasts
import ../../share/fraction { Fraction }
import ../../share/kinds { FilingKind }
import ../../src/jobs { ShownJob }
import ../../src/requests
import ../../src/support { FilingSupport, KindStance, OwnerStance, Stance, Support }
import ./badges { ReadinessBadge }
import ./record_dialog { RecordDialog }
import ./shares { Exact, Segment, ShareBar }

pub view Verdict(job: ShownJob, filing: FilingSupport) {
  var is_recording = false
  live behind = filing.behind
  live segments = job.support.owners.map(owner => Segment {
    name: owner.label,
    share: owner.share,
    is_behind: owner.behind.any(it => it.kind == filing.kind),
  })

  live day = if filing.counted_on == job.today {
    "today"
  } else {
    "on {locale.date(filing.counted_on)}"
  }

  <div class="card stack verdict">
    <div class="row">
      <h2>{filing.kind.label}</h2>
      <span class="muted">"Planned for {locale.date(filing.planned_for)}"</span>
      <button
        class="end"
        class.primary={filing.readiness is :ready | :file_sooner}
        aria-label="Record as filed: {filing.kind.label}"
        disabled={filing.readiness is not (:ready | :file_sooner)}
        on.click={@is_recording = true}
      >
        <Icon name={icons.stamp}/>"Record as filed"
      </button>
    </div>
    <div class="row">
      <p class="total">
        if @behind.numerator == 0 {
          <strong>"None"</strong> " of the lot is behind you {@day}"
        } else if @behind.denominator == 1 {
          <strong>"All"</strong> " of the lot is behind you {@day}"
        } else {
          <strong><Exact share={@behind}/></strong>
          " of the lot ({@behind.percent_text()}) is behind you {@day}"
        }
      </p>
      <span class="end"><ReadinessBadge readiness={filing.readiness}/></span>
    </div>
    <ShareBar segments={@segments}/>
    <p role="status">{advice(filing)}</p>
  </div>
  if @is_recording and job.proposals.first_where(it => it.work.kind == filing.kind) is some(shown) {
    <RecordDialog job={job} proposal={shown} on.close={@is_recording = false}/>
  }
}

fn advice(filing: FilingSupport) -> Text {
  last_day = locale.date(filing.good_through else return advice_while_short(filing))
  if filing.readiness is :ready {
    "That's more than half, and the letters keep it so through {last_day}."
  } else {
    way = if filing.is_blocked {
      "File by then, since the owners of {share_text(filing.against)} of the lot have said no."
    } else {
      "File by then, or ask for longer letters."
    }

    "You have more than half today, but only through {last_day}. {way}"
  }
}

fn advice_while_short(filing: FilingSupport) -> Text {
  if filing.is_blocked {
    "The owners of {share_text(filing.against)} of the lot have said no, so you can't reach more than half."
  } else if filing.behind.denominator == 2 {
    "Exactly half isn't enough."
  } else {
    "You need more than half."
  }
}

fn share_text(share: Fraction) -> Text {
  if share.denominator == 1 { "all" } else { "{share}" }
}

pub view WorthAsking(job: ShownJob) {
  live others = job.support.owners.filter(owner => not owner.to_ask.is_empty())

  <section class="to-ask">
    <header>
      <h2>
        if job.support.readiness is :ready { "Not needed" } else { "Still worth asking" }
      </h2>
      <button
        class="small"
        disabled={@others.all(owner => job.asked.get(owner.id) == job.today)}
        on.click={
          count = await Server.requests.ask_all(job.lot_id, job.id)
          toasts.show("You've asked {count.with_noun("owner", "owners")}.", kind: :success)
        }
      >
        "Ask all"
      </button>
    </header>
    if @others.is_empty() { <p class="muted">"There's nobody left to ask."</p> }
    if suggestion(job.support) is some(text) { <p class="suggestion">{text}</p> }
    <ul class="list">
      for owner in @others {
        <li>
          <OwnerLines owner={owner} stances={owner.to_ask}>
            if owner.is_suggested { <span class="badge suggested">"Suggested"</span> }
            if owner.is_enough { <span class="badge primary">"Would be enough"</span> }
          </OwnerLines>
          <AskButton job={job} owner={owner}/>
        </li>
      }
    </ul>
  </section>
}

fn suggestion(support: Support) -> Text? {
  labels = support.owners.filter(owner => owner.is_suggested).map(owner => owner.label)
  whose = match labels {
    [] => return none
    [only] => "A letter from {only}"
    [first, second] => "Letters from {first} and {second}"
    else => "Letters from the {labels.size} suggested owners"
  }

  blocked = support.filings.filter(it => it.is_blocked).map(it => it.kind)
  if blocked.is_empty() {
    "{whose} would do it."
  } else {
    "{whose} would do it, apart from: {kinds.labels(blocked)}."
  }
}

view AskButton(job: ShownJob, owner: OwnerStance) {
  live asked_on = job.asked.get(owner.id)

  if @asked_on == job.today {
    <span class="muted">"Asked today"</span>
  } else {
    <button
      class="small"
      aria-label="Ask {owner.label}"
      data-tip={@asked_on.map(day => "Last asked on {locale.date(day)}")}
      on.click={await Server.requests.ask(job.lot_id, job.id, owner.id)}
    >
      if @asked_on is none { "Ask" } else { "Ask again" }
    </button>
  }
}

pub view Backers(support: Support) {
  live backers = support.owners.filter(owner => not owner.behind.is_empty())

  <section class="backers">
    <h2>"Behind you"</h2>
    if @backers.is_empty() { <p class="muted">"No letter covers any of this job yet."</p> }
    <ul class="list">
      for owner in @backers {
        <li><OwnerLines owner={owner} stances={owner.behind}/></li>
      }
    </ul>
  </section>
}

pub view Declines(job: ShownJob) {
  <section class="declines">
    <h2>"Declined"</h2>
    <ul class="list">
      for i, no in job.declines key i {
        <li>
          <div>
            <span class="who">"{no.owner} · " <b><Exact share={no.share}/></b></span>
            <small>"{no.kind.label}: Said no on {locale.date(no.declined_on)}"</small>
            if not no.reason.is_blank() { <small class="reason">{no.reason}</small> }
          </div>
          if no.is_set_aside {
            <span class="badge">"Set aside by their letter"</span>
          } else if not job.plan.filings.any(it => it.kind == no.kind) {
            <span class="badge">"No longer in the job"</span>
          }
        </li>
      }
    </ul>
  </section>
}

view OwnerLines(owner: OwnerStance, stances: List<KindStance>, children: view()) {
  <Avatar name={owner.name} aria-hidden="true"/>
  <div>
    <span class="who">"{owner.label} · " <b><Exact share={owner.share}/></b></span>
    children()
    for line in lines_for(stances) { <small>{line}</small> }
  </div>
}

// Filings on which an owner stands alike share a line.
fn lines_for(stances: [KindStance]) -> List<Text> {
  var alike = Map<Text, List<FilingKind>>()
  for item in stances {
    alike.get_or_insert(describe(item.stance), []).push(item.kind)
  }

  alike.map((reason, named) => "{kinds.labels(named)}: {reason}")
}

fn describe(stance: Stance) -> Text {
  match stance {
    :behind(until) => "Letter runs through {locale.date(until)}"
    :declined => "Declined"
    :ends_too_soon(until) => "Letter ends too soon, on {locale.date(until)}"
    :expired(until) => "Letter ended on {locale.date(until)}"
    :withdrew => "Withdrew their letter"
    :other_kinds => "Letter is for other kinds of filing"
    :no_letter => "No letter in force"
  }
}
