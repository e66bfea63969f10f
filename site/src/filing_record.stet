// The record of a filing, to read or print.
import locale
import ../../src/filings { CountedOwner, Record }
import ./print_button { PrintButton }
import ./shares { Segment, Share, ShareBar }

pub view FilingRecord(lot_id: Str, record: Record) {
  live owners = record.authority.owners.sorted_by(owner => owner.letter is none)
  live segments = @owners.map(owner => Segment {
    name: owner.name,
    share: owner.share,
    is_behind: owner.letter is not none,
  })

  <title>{record.title}</title>
  <article class="card stack paper">
    <header class="row">
      <hgroup>
        <h1>{record.title}</h1>
        <p>
          "{record.kind.label} filing"
          if not record.reference.is_blank() { " · No. {record.reference}" }
        </p>
      </hgroup>
      <span class="badge success end">"Recorded"</span>
    </header>
    <p>
      <b>{record.agent_name}</b>
      " filed this for "
      <a href="/lots/{lot_id}">{record.property.address}</a>
      " ({record.property.parcel}) on " <b>{locale.date(record.filed_on, style: :long)}</b>
      ", with letters from the owners of more than half of the lot."
    </p>
    <ShareBar segments={@segments}/>
    <dl class="ledger">
      for i, owner in @owners key i { <OwnerLine lot_id={lot_id} owner={owner}/> }
      <div class="sum">
        <dt>"Total behind the filing"</dt><dd><Share share={record.authority.behind}/></dd>
      </div>
    </dl>
    if record.has_late_transfer {
      <div class="alert warning">
        <span>
          <a href="/lots/{lot_id}?tab=transfers">"A transfer"</a>
          " that's dated on or before the day of this filing was only recorded after it, so these shares don't include it."
        </span>
      </div>
    }
    <footer>
      "These are the shares and letters as they stood. No later sale or withdrawal changes this record."
    </footer>
  </article>
  <PrintButton/>
}

view OwnerLine(lot_id: Str, owner: CountedOwner) {
  <div class.muted={owner.letter is none}>
    <dt>
      {owner.name}
      <small>
        if owner.letter is some(letter) {
          <a href="/letters/{lot_id}/{letter.id}">"Letter of {locale.date(letter.granted_on)}"</a>
          ", through {locale.date(letter.until)}"
          if letter.signed_as != owner.name { ", granted as {letter.signed_as}" }
        } else {
          "Not counted"
        }
      </small>
    </dt>
    <dd><Share share={owner.share}/></dd>
  </div>
}
