// One lot, as its agent sees it.
import ../../src/lots
import ./layout { Shell }
import ./lot_owners { OwnersTable }

view LotScreen(id: Text) at "/lots/{id}" in Shell {
  live lot = await Server.lots.one(id)

  <title>{@lot.property.address}</title>
  <header>
    <hgroup>
      <h1>{@lot.property.address}</h1>
      <p>"{@lot.property.parcel} · {@lot.owners.size.with_noun("owner", "owners")}"</p>
    </hgroup>
  </header>
  <OwnersTable owners={@lot.owners}/>
}
