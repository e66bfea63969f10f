// The letters that an owner has been asked for.
import locale
import ../../src/letters { Wording }
import ../../src/properties { OwnProperty, Request }
import ./decline_dialog { DeclineDialog }
import ./grant_dialog { GrantDialog }

pub view Requests(own: OwnProperty) {
  stake = own.stake else return

  for request in stake.requests {
    <RequestCard own={own} wording={stake.wording} request={request}/>
  }
}

view RequestCard(own: OwnProperty, wording: Wording, request: Request) {
  var is_granting = false
  var is_declining = false

  <div class="card row request">
    <div>
      <small class="muted">"{wording.agent_name} asks for your letter"</small>
      <h2>{request.title}</h2>
      for filing in request.filings {
        <p>
          "{filing.kind.label} filing for {own.property.address}, planned for {locale.date(filing.planned_for)}"
        </p>
      }
    </div>
    <button class="end" aria-label="Say no to {request.title}" on.click={@is_declining = true}>
      "Say no"
    </button>
    <button
      class="primary"
      aria-label="Review the letter for {request.title}"
      on.click={@is_granting = true}
    >
      "Review the letter"
    </button>
  </div>
  if @is_declining {
    <DeclineDialog
      lot_id={own.id}
      agent_name={wording.agent_name}
      request={request}
      on.close={@is_declining = false}
    />
  }
  if @is_granting {
    <GrantDialog
      key={request.id}
      own={own}
      wording={wording}
      request={copy request}
      on.close={@is_granting = false}
    />
  }
}
