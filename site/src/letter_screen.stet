// A letter in full, to read or print.
import locale
import ../../src/letters
import ../../src/office_time { OfficeTime }
import ./badges { LetterBadge }
import ./layout { Shell }
import ./print_button { PrintButton }

view LetterScreen(lot_id: Text, id: Text) at "/letters/{lot_id}/{id}" in Shell {
  live letter = await Server.letters.one(lot_id, id)

  <title>"Letter from {@letter.owner_name}"</title>
  <article class="card stack paper">
    <header class="row">
      <h1>"Letter of Authority"</h1>
      <span class="end"><LetterBadge status={@letter.status}/></span>
    </header>
    <p>
      "I, " <b>{@letter.owner_name}</b> ", an owner of " <b>{@letter.property.address}</b>
      " ({@letter.property.parcel}), authorize " <b>{@letter.agent_name}</b>
      " to make these kinds of filing for it, through "
      <b>{locale.date(@letter.terms.until, style: :long)}</b> ":"
    </p>
    <ul>
      for kind in @letter.terms.kinds { <li><b>"{kind.label}. "</b> "{kind.meaning}."</li> }
    </ul>
    <p>
      "This letter speaks for whatever share I hold on the day of a filing. It doesn't pass to a buyer, and I may withdraw it at any time."
    </p>
    <footer>
      <p>"Granted by {@letter.owner_name} on {day_and_time(@letter.granted_at)}."</p>
      if @letter.withdrawn_at is some(withdrawn_at) {
        <p class="danger">"Withdrawn on {day_and_time(withdrawn_at)}."</p>
      }
    </footer>
  </article>
  <PrintButton/>
}

fn day_and_time(at: OfficeTime) -> Text {
  "{locale.date(at.date)}, {locale.time(at.time)} {at.zone}"
}
