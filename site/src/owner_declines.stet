// The filings that an owner has declined.
import locale
import ../../src/declines
import ../../src/properties { OwnDecline, Stake }

pub view OwnDeclines(lot_id: Str, stake: Stake) {
  <section>
    <h2>"What you've declined"</h2>
    <ul class="list declines">
      for no in stake.declines key (no.job_id, no.kind) {
        <DeclineRow lot_id={lot_id} stake={stake} no={no}/>
      }
    </ul>
  </section>
}

view DeclineRow(lot_id: Str, stake: Stake, no: OwnDecline) {
  <li>
    <div>
      "{no.title} · {no.kind.label}"
      <small>"Declined on {locale.date(no.declined_on)}"</small>
      if not no.reason.is_blank() { <small class="reason">{no.reason}</small> }
      if stake.authorized.first_where(it => it.kind == no.kind) is some(authorized) {
        <small class="warning">
          "Your letter still counts for this, through {locale.date(authorized.until)}."
        </small>
      }
    </div>
    <button
      class="small"
      aria-label="Take back your no to {no.title}, {no.kind.label}"
      on.click={await Server.declines.take_back(lot_id, no.job_id, no.kind)}
    >
      "Take back"
    </button>
  </li>
}
