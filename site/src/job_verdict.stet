// Whether one of a job's filings has enough of the owners behind it.
import icons { Icon }
import locale
import ../../share/fraction { Fraction }
import ../../src/jobs { ShownJob }
import ../../src/support { FilingSupport }
import ./badges { ReadinessBadge }
import ./record_dialog { RecordDialog }
import ./shares { Exact, Segment, ShareBar }

pub view Verdict(job: ShownJob, filing: FilingSupport) {
  var is_recording = false
  live can_record = filing.readiness.is_enough_today()
  live behind = filing.behind
  live segments = job.support.owners.map(owner => Segment {
    name: owner.label,
    share: owner.share,
    is_behind: owner.behind.any(it => it.kind == filing.kind),
  })

  live day = if filing.counted_on == job.today {
    "today"
  } else {
    "on {locale.date(filing.counted_on)}"
  }

  <div class="card stack verdict">
    <div class="row">
      <h2>{filing.kind.label}</h2>
      <span class="muted">"Planned for {locale.date(filing.planned_for)}"</span>
      <button
        class="end"
        class.primary={@can_record}
        aria-label="Record as filed: {filing.kind.label}"
        disabled={not @can_record}
        on.click={@is_recording = true}
      >
        <Icon name={icons.stamp}/>"Record as filed"
      </button>
    </div>
    <div class="row">
      <p class="total">
        if @behind.numerator == 0 {
          <strong>"None"</strong> " of the lot is behind you {@day}"
        } else if @behind.denominator == 1 {
          <strong>"All"</strong> " of the lot is behind you {@day}"
        } else {
          <strong><Exact share={@behind}/></strong>
          " of the lot ({@behind.percent_text()}) is behind you {@day}"
        }
      </p>
      <span class="end"><ReadinessBadge readiness={filing.readiness}/></span>
    </div>
    <ShareBar segments={@segments}/>
    <p role="status">{advice(filing)}</p>
  </div>
  if @is_recording and job.proposals.first_where(it => it.work.kind == filing.kind) is some(shown) {
    <RecordDialog job={job} proposal={shown} on.close={@is_recording = false}/>
  }
}

fn advice(filing: FilingSupport) -> Text {
  last_day = locale.date(filing.good_through else return advice_while_short(filing))
  if filing.readiness is :ready {
    "That's more than half, and the letters keep it so through {last_day}."
  } else {
    way = if filing.is_blocked {
      "File by then, since the owners of {share_text(filing.against)} of the lot have said no."
    } else {
      "File by then, or ask for longer letters."
    }

    "You have more than half today, but only through {last_day}. {way}"
  }
}

fn advice_while_short(filing: FilingSupport) -> Text {
  if filing.is_blocked {
    "The owners of {share_text(filing.against)} of the lot have said no, so you can't reach more than half."
  } else if filing.behind.denominator == 2 {
    "Exactly half isn't enough."
  } else {
    "You need more than half."
  }
}

fn share_text(share: Fraction) -> Text {
  if share.denominator == 1 { "all" } else { "{share}" }
}
