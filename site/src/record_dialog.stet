// The last look before a filing is recorded.
import calls
import locale
import widgets/dialog
import widgets/toasts
import ../../src/filings { Proposal }
import ../../src/jobs { ShownJob }
import ./layout { Field }
import ./shares { Share }

// It needn't close itself, since it goes when its filing leaves the job.
pub view RecordDialog(job: ShownJob, proposal: Proposal, on.close) {
  live decision = calls.deciding_on(proposal)
  live kind = proposal.work.kind.label.lower_ascii()
  live authority = proposal.authority

  <dialog.Dialog aria-label="Record this filing" on.close={on.close()}>
    <form
      on.submit={
        _ = await Server.filings.record(
          job.lot_id, job.id, proposal.work.kind, @decision.seen, form,
        )
        toasts.show("The {@kind} filing is recorded.", kind: :success)
      }
    >
      <h2>"Record the {@kind} filing"</h2>
      <p>"It will be dated today, {locale.date(job.today)}, and rest on these owners' letters."</p>
      <dl class="ledger">
        for i, owner in @authority.owners.filter(it => it.letter is not none) key i {
          <div><dt>{owner.label}</dt><dd><Share share={owner.share}/></dd></div>
        }
        <div class="sum"><dt>"Total"</dt><dd><Share share={@authority.behind}/></dd></div>
      </dl>
      <Field
        label="Application number"
        name="reference"
        hint="This is optional. A record can't be changed afterward."
        autocomplete="off"
      />
      <footer>
        <button type="button" on.click={on.close()}>"Cancel"</button>
        <button class="primary">"Record filing"</button>
      </footer>
    </form>
  </dialog.Dialog>
}
