// The letters that an owner has been asked for.
import locale
import ../../src/letters { Wording }
import ../../src/properties { OwnProperty, Request }
import ./grant_dialog { GrantDialog }

pub view Requests(own: OwnProperty) {
  stake = own.stake else return

  for request in stake.requests {
    <RequestCard own={own} wording={stake.wording} request={request}/>
  }
}

view RequestCard(own: OwnProperty, wording: Wording, request: Request) {
  live work = request.work
  var is_granting = false

  <div class="card row request">
    <div>
      <small class="muted">"{wording.agent_name} asks for your letter"</small>
      <h2>{@work.title}</h2>
      <p>
        "{@work.kind.label} filing for {own.property.address}, planned for {locale.date(@work.planned_for)}"
      </p>
    </div>
    <button
      class="primary end"
      aria-label="Review the letter for {@work.title}"
      on.click={@is_granting = true}
    >
      "Review the letter"
    </button>
  </div>
  if @is_granting {
    <GrantDialog own={own} wording={wording} request={request} on.close={@is_granting = false}/>
  }
}
