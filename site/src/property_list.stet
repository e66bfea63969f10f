// An owner's properties, under the requests that are waiting for them.
import icons { Icon }
import ../../share/kinds
import ../../src/properties { OwnProperty }
import ./owner_requests { Requests }
import ./shares { Exact }

pub view PropertyList(owned: List<OwnProperty>) {
  <title>"Your properties"</title>
  <hgroup>
    <h1>"Your properties"</h1>
    <p>"Your share only counts toward a filing if you've granted a letter for it."</p>
  </hgroup>
  if owned.is_empty() {
    <div class="empty">
      <Icon name={icons.house}/>
      <h2>"No properties yet"</h2>
      <p>"One will appear here when a permit agent records your share under this email address."</p>
    </div>
  }
  for own in owned { <Requests own={own}/> }
  <div class="cards">
    for own in owned { <PropertyCard own={own}/> }
  </div>
}

view PropertyCard(own: OwnProperty) {
  <article class="card stack">
    <hgroup>
      <h2><a href="/properties/{own.id}">{own.property.address}</a></h2>
      <p>{own.property.parcel}</p>
    </hgroup>
    if own.stake is some(stake) {
      <p>"Your share is " <b><Exact share={stake.share}/></b> " ({stake.share.percent_text()})."</p>
      if stake.authorized.is_empty() {
        <p class="muted">"{stake.wording.agent_name} has no letter in force from you."</p>
      } else {
        <p class="success">
          "You authorize {stake.wording.agent_name} for: {kinds.labels(stake.authorized.map(it => it.kind))}."
        </p>
      }
    } else {
      <p class="muted">"You no longer own a share."</p>
    }
  </article>
}
