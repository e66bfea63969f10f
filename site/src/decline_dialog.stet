// The form in which an owner says no.
import locale
import widgets/dialog
import widgets/toasts
import ../../src/declines
import ../../src/properties { Request }

pub view DeclineDialog(lot_id: Str, agent_name: Str, request: Request, on.close) {
  <dialog.Dialog aria-label="Say no" on.close={on.close()}>
    <form
      on.submit={
        await Server.declines.add(lot_id, request.id, form)
        toasts.show("Your no is saved.", kind: :success)
        await on.close()
      }
    >
      <h2>"Say no"</h2>
      <p>"Which filings of " <b>{request.title}</b> " do you decline?"</p>
      <fieldset name="declined" class="kinds" aria-label="Filings to decline">
        for filing in request.filings {
          <label>
            <input
              type="checkbox"
              name="declined"
              value={filing.kind.name}
              aria-label={filing.kind.label}
            />
            <span>
              {filing.kind.label}
              <small class="muted">"Planned for {locale.date(filing.planned_for)}"</small>
            </span>
          </label>
        }
      </fieldset>
      <div><label>"Reason (optional)" <textarea name="reason" rows="3"></textarea></label></div>
      <p class="muted">
        "Only {agent_name} sees your no, and you can take it back. It doesn't end a letter that you've granted. To stop one from counting, withdraw it."
      </p>
      <footer>
        <button type="button" on.click={on.close()}>"Cancel"</button>
        <button class="primary">"Send my no"</button>
      </footer>
    </form>
  </dialog.Dialog>
}
