// One lot, as an owner sees it.
import icons { Icon }
import locale
import extra/data_table
import widgets/dialog
import widgets/toasts
import ../../share/kinds { FilingKind }
import ../../src/access { Reliance }
import ../../src/letters { ShownLetter }
import ../../src/properties { OwnTransfer, Stake }
import ./badges { LetterBadge }
import ./grant_dialog { GrantDialog }
import ./layout { Shell }
import ./owner_declines { OwnDeclines }
import ./owner_requests { Requests }
import ./shares { Exact, Share }
import ./tables { Pages }
import ./transfer_columns { TransferCell, columns_ending_in }

view PropertyScreen(id: Text) at "/properties/{id}" in Shell {
  live own = await Server.properties.one(id)
  var is_granting = false

  <title>{@own.property.address}</title>
  <header>
    <hgroup><h1>{@own.property.address}</h1><p>{@own.property.parcel}</p></hgroup>
    if @own.stake is not none {
      <button class="primary" on.click={@is_granting = true}>
        <Icon name={icons.signature}/>"Grant a letter"
      </button>
    }
  </header>
  <Requests own={@own}/>
  if @own.stake is some(stake) {
    <div class="columns top"><Authorized stake={stake}/><CoOwners stake={stake}/></div>
    if not stake.declines.is_empty() { <OwnDeclines lot_id={id} stake={stake}/> }
    if @is_granting {
      <GrantDialog key={id} own={@own} wording={stake.wording} on.close={@is_granting = false}/>
    }
  } else {
    <p class="alert">
      "You no longer own a share of this lot."
      if not @own.letters.is_empty() { " Your letters have ended, and didn't pass to anyone." }
    </p>
  }
  <section>
    <h2>"Your letters"</h2>
    if @own.letters.is_empty() { <p class="muted">"You haven't granted any."</p> }
    <ul class="list letters">
      for letter in @own.letters { <LetterRow lot_id={id} letter={letter}/> }
    </ul>
  </section>
  if not @own.filings.is_empty() { <Reliances filings={@own.filings}/> }
  <OwnTransfers transfers={@own.transfers}/>
}

view Authorized(stake: Stake) {
  <div class="card stack">
    <h2>"What you authorize {stake.wording.agent_name} to file"</h2>
    <dl class="ledger authorized">
      for kind in FilingKind.all {
        <div>
          <dt>{kind.label}</dt>
          if stake.authorized.first_where(it => it.kind == kind) is some(authorized) {
            <dd class="status success">"Through {locale.date(authorized.until)}"</dd>
          } else {
            <dd class="muted">"Not authorized"</dd>
          }
        </div>
      }
    </dl>
  </div>
}

view CoOwners(stake: Stake) {
  <div class="card stack">
    <h2>"Who owns it"</h2>
    <dl class="ledger co-owners">
      for i, owner in stake.owners key i {
        <div>
          <dt>
            {owner.name} if owner.is_me { " (you)" }
          </dt>
          <dd><Share share={owner.share}/></dd>
        </div>
      }
    </dl>
    <small class="muted">
      "A filing needs more than half of the lot. Other owners can't see your letters."
    </small>
  </div>
}

view LetterRow(lot_id: Str, letter: ShownLetter) {
  <li tabindex="-1">
    <div>
      <a href="/letters/{lot_id}/{letter.id}">{kinds.labels(letter.terms.kinds)}</a>
      <small>
        "Granted {locale.date(letter.granted_at.date)}, through {locale.date(letter.terms.until)}"
      </small>
    </div>
    <LetterBadge status={letter.status}/>
    if letter.status is :in_force { <WithdrawButton lot_id={lot_id} letter={letter}/> }
  </li>
}

view WithdrawButton(lot_id: Str, letter: ShownLetter) {
  <button
    aria-label="Withdraw {kinds.labels(letter.terms.kinds)}, through {locale.date(letter.terms.until)}"
    on.click={
      detail = "It stops counting at once. Your other letters stay in force, and filings that have been recorded keep their authority."
      if await dialog.confirm(
        "Withdraw this letter?",
        detail: detail,
        accept: "Withdraw letter",
        is_destructive: true,
      ) {
        await Server.letters.withdraw(lot_id, letter.id)
        toasts.show("Your letter is withdrawn.")
      }
    }
  >
    "Withdraw"
  </button>
}

view Reliances(filings: List<Reliance>) {
  <section>
    <h2>"Filed with your letters"</h2>
    <ul class="list reliances">
      for i, filing in filings key i {
        <li>
          <div>
            {filing.title}
            <small>
              "{filing.kind.label} · Filed {locale.date(filing.filed_on)}"
              if not filing.reference.is_blank() { " · No. {filing.reference}" }
            </small>
          </div>
          <span class="muted">"Your share then: " <Exact share={filing.share}/></span>
        </li>
      }
    </ul>
  </section>
}

view OwnTransfers(transfers: List<OwnTransfer>) {
  live columns = columns_ending_in(data_table.column("recorded_on", "Recorded"))
  live table = data_table.table(transfers, row => "{row.number}", @columns)

  <section>
    <h2>"Your transfers"</h2>
    if transfers.is_empty() {
      <p class="muted">"No share has been transferred to or from you."</p>
    } else {
      <data_table.Table table={@table} label="Your transfers">
        view cell(transfer, field) {
          if field == "recorded_on" {
            "{locale.date(transfer.recorded_on)}"
          } else {
            <TransferCell
              field={field}
              text={@table.cell_text(transfer, field)}
              share={transfer.share}
              dated={transfer.dated}
              is_undone={transfer.is_undone}
            />
          }
        }
      </data_table.Table>
      <Pages table={@table}/>
    }
  </section>
}
