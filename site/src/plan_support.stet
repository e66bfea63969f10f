// Whether a planned filing has enough of the owners behind it, and whom to ask if it doesn't.
import avatar { Avatar }
import locale
import ../../src/plans { ShownPlan }
import ../../src/requests
import ../../src/support { OwnerStance, Stance, Support }
import ./shares { ReadinessBadge, Segment, ShareBar }

pub view Verdict(plan: ShownPlan) {
  live behind = plan.support.behind
  live segments = plan.support.owners.map(owner => Segment {
    name: owner.label,
    share: owner.share,
    is_behind: owner.stance is :behind(_),
  })

  live day = if plan.counted_on == plan.today {
    "today"
  } else {
    "on {locale.date(plan.counted_on)}"
  }

  <div class="card stack verdict">
    <div class="row">
      <p class="total">
        if @behind.numerator == 0 {
          <strong>"None"</strong> " of the lot is behind you {@day}"
        } else if @behind.denominator == 1 {
          <strong>"All"</strong> " of the lot is behind you {@day}"
        } else {
          <strong>"{@behind}"</strong> " of the lot ({@behind.percent_text()}) is behind you {@day}"
        }
      </p>
      <span class="end"><ReadinessBadge readiness={plan.support.readiness}/></span>
    </div>
    <ShareBar segments={@segments}/>
    <p role="status">{advice(plan.support)}</p>
  </div>
}

fn advice(support: Support) -> Text {
  last_day = locale.date(support.good_through else return advice_while_short(support))
  if support.readiness is :ready {
    "That's more than half, and the letters keep it so through {last_day}."
  } else {
    "You have more than half today, but only through {last_day}. File by then, or ask for longer letters."
  }
}

fn advice_while_short(support: Support) -> Text {
  finding = if support.behind.denominator == 2 {
    "Exactly half isn't enough."
  } else {
    "You need more than half."
  }

  way = match support.quickest_to_ask {
    [only] => "A letter from {only} would do it."
    [first, second] => "Letters from {first} and {second} would do it."
    else => "That takes letters from at least {support.quickest_to_ask.size} more owners."
  }

  "{finding} {way}"
}

pub view WorthAsking(plan: ShownPlan) {
  live others = plan.support.owners.filter(owner => owner.stance is not :behind(_))

  <section class="to-ask">
    <h2>
      if plan.support.readiness is :ready { "Not needed" } else { "Still worth asking" }
    </h2>
    if @others.is_empty() { <p class="muted">"Every owner is behind this filing."</p> }
    <ul class="list">
      for owner in @others {
        <OwnerRow owner={owner}>
          <AskButton plan={plan} owner={owner}/>
        </OwnerRow>
      }
    </ul>
  </section>
}

view AskButton(plan: ShownPlan, owner: OwnerStance) {
  live asked_on = plan.asked.get(owner.id)

  if @asked_on == plan.today {
    <span class="muted">"Asked today"</span>
  } else {
    <button
      class="small"
      aria-label="Ask {owner.label}"
      data-tip={@asked_on.map(day => "Last asked on {locale.date(day)}")}
      on.click={await Server.requests.ask(plan.lot_id, plan.id, owner.id)}
    >
      if @asked_on is none { "Ask" } else { "Ask again" }
    </button>
  }
}

pub view Backers(support: Support) {
  live backers = support.owners.filter(owner => owner.stance is :behind(_))

  <section class="backers">
    <h2>"Behind you"</h2>
    if @backers.is_empty() { <p class="muted">"No letter covers this filing yet."</p> }
    <ul class="list">
      for owner in @backers { <OwnerRow owner={owner}/> }
    </ul>
  </section>
}

view OwnerRow(owner: OwnerStance, children: view()) {
  <li>
    <Avatar name={owner.name} aria-hidden="true"/>
    <div>
      <span class="who">"{owner.label} · " <b>"{owner.share}"</b></span>
      if owner.is_enough { <span class="badge primary">"Would be enough"</span> }
      <small>{describe(owner.stance)}</small>
    </div>
    children()
  </li>
}

fn describe(stance: Stance) -> Text {
  match stance {
    :behind(until) => "Letter runs through {locale.date(until)}"
    :ends_too_soon(until) => "Letter ends too soon, on {locale.date(until)}"
    :expired(until) => "Letter ended on {locale.date(until)}"
    :withdrew => "Withdrew their letter"
    :other_kinds => "Letter is for other kinds of filing"
    :no_letter => "No letter in force"
  }
}
