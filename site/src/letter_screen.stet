// A letter in full, to read or print.
import icons { Icon }
import locale
import widgets/dialog
import widgets/toasts
import ../../share/kinds { LetterStatus }
import ../../src/letters { ShownLetter }
import ../../src/office_time { OfficeTime }
import ./layout { Shell }

view LetterScreen(lot_id: Text, id: Text) at "/letters/{lot_id}/{id}" in Shell {
  live letter = await Server.letters.one(lot_id, id)

  <title>"Letter from {@letter.owner_name}"</title>
  <article class="card stack paper">
    <header class="row">
      <h1>"Letter of Authority"</h1>
      <span class="end"><LetterBadge status={@letter.status}/></span>
    </header>
    <p>
      "I, " <b>{@letter.owner_name}</b> ", an owner of " <b>{@letter.property.address}</b>
      " ({@letter.property.parcel}), authorize " <b>{@letter.agent_name}</b>
      " to make these kinds of filing for it, through "
      <b>{locale.date(@letter.terms.until, style: :long)}</b> ":"
    </p>
    <ul>
      for kind in @letter.terms.kinds { <li><b>"{kind.label}. "</b> "{kind.meaning}."</li> }
    </ul>
    <p>
      "This letter speaks for whatever share I hold on the day of a filing. It doesn't pass to a buyer, and I may withdraw it at any time."
    </p>
    <footer>
      <p>"Granted by {@letter.owner_name} on {day_and_time(@letter.granted_at)}."</p>
      if @letter.withdrawn_at is some(withdrawn_at) {
        <p class="danger">"Withdrawn on {day_and_time(withdrawn_at)}."</p>
      }
    </footer>
  </article>
  <PrintButton/>
}

fn day_and_time(at: OfficeTime) -> Text {
  "{locale.date(at.date)}, {locale.time(at.time)} {at.zone}"
}

pub view PrintButton() {
  <div class="paper-actions">
    <button on.click={Window.print()}><Icon name={icons.printer}/>"Print"</button>
  </div>
}

pub view LetterBadge(status: LetterStatus) {
  <span class="badge" class.success={status is :in_force} class.danger={status is :withdrawn}>
    {status.label}
  </span>
}

pub view WithdrawButton(lot_id: Str, letter: ShownLetter) {
  <button
    aria-label="Withdraw {kinds.labels(letter.terms.kinds)}, through {locale.date(letter.terms.until)}"
    on.click={
      detail = "It stops counting at once. Your other letters stay in force, and filings that have been recorded keep their authority."
      if await dialog.confirm(
        "Withdraw this letter?",
        detail: detail,
        accept: "Withdraw letter",
        is_destructive: true,
      ) {
        await Server.letters.withdraw(lot_id, letter.id)
        toasts.show("Your letter is withdrawn.")
      }
    }
  >
    "Withdraw"
  </button>
}
