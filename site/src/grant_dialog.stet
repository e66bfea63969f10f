// The form in which an owner grants a letter.
import calls
import widgets/dialog
import widgets/toasts
import ../../share/kinds { FilingKind }
import ../../src/letters { Wording }
import ../../src/properties { OwnProperty, Request }
import ./layout { Field }

pub view GrantDialog(own: OwnProperty, wording: Wording, request: Request? = none, on.close) {
  live decision = calls.deciding_on(wording)

  // These don't follow the job, or the agent could change the terms as the owner reads them. A
  // letter that's asked for allows a month for its last filing to slip.
  var asked_kinds = request?.filings.map(it => it.kind) else []
  var last_day = match request {
    some(asked) => asked.needed_on.plus_months(1) else asked.needed_on
    none => own.today.plus_months(6) else own.today
  }

  <dialog.Dialog aria-label="New letter" on.close={on.close()}>
    <form
      on.submit={
        _ = await Server.letters.grant(own.id, @decision.seen, form)
        toasts.show("Your letter is in force.", kind: :success)
        await on.close()
      }
    >
      <h2>"New letter of authority"</h2>
      <p>
        "I, " <b>{wording.owner_name}</b> ", authorize "
        <b>{wording.agent_name}</b>
        " to make these filings for "
        <b>"{wording.property.address} ({wording.property.parcel})"</b> ":"
      </p>
      <fieldset name="kinds" class="kinds" aria-label="Kinds of filing">
        for kind in FilingKind.all {
          <label>
            <input
              type="checkbox"
              name="kinds"
              value={kind.name}
              checked={@asked_kinds.has(kind)}
              aria-label={kind.label}
            />
            <span>{kind.label} <small class="muted">{kind.meaning}</small></span>
          </label>
        }
      </fieldset>
      <Field label="Last day" name="until" type="date" value="{@last_day}" required/>
      <p class="muted">
        "It speaks for whatever share you hold, and never passes to a buyer. You can withdraw it at any time, but that won't undo a filing that has been recorded."
      </p>
      <footer>
        <button type="button" on.click={on.close()}>"Cancel"</button>
        <button class="primary">"Grant letter"</button>
      </footer>
    </form>
  </dialog.Dialog>
}
