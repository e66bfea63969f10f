// Recording a lot with its first owners.
import editing { Draft }
import icons { Icon }
import router
import ../../share/fraction { Fraction }
import ../../src/lots { FirstOwner, NewLot }
import ./layout { Field, Shell }

view NewLotScreen() at "/lots/new" in Shell {
  var draft = Draft<NewLot>.blank().preset((edit new) => {
    for row in 0..2 { new.owners.add().row.set(row) }
  })

  // A blank share is still to come, but one that can't be read leaves no total.
  live typed = @draft.owners.filter(owner => not owner.share.text().is_blank())
  live shares = @typed.filter_map(owner => owner.share.value())
  live total = if @shares.size == @typed.size { some(fraction.total(@shares)) } else { none }

  fn split_equally() {
    count = fraction.Denominator.of(@draft.owners.size) else return
    for edit owner in @draft.owners { owner.share.set(Fraction(1, count)) }
  }

  <title>"Record a lot"</title>
  <hgroup>
    <h1>"Record a lot"</h1>
    <p>"Enter the owners as the deed has them. Anyone without an account is invited by email."</p>
  </hgroup>
  <form
    class="card wide-form"
    edits={edit @draft}
    key={1}
    on.submit={
      id = await Server.lots.add(form)
      router.push("/lots/{id}")
    }
  >
    <div class="columns">
      <Field label="Address" value={edit @draft.property.address} required autofocus/>
      <Field label="Parcel number" value={edit @draft.property.parcel} required/>
    </div>
    <h2>"Owners"</h2>
    for i, _owner in @draft.owners {
      <OwnerFields
        number={i + 1}
        owner={edit @draft.owners[i]}
        on.remove={_ = @draft.owners.remove(i)}
      />
    }
    <div class="row">
      <button type="button" on.click={@draft.owners.add().row.set(Random.below(1 << 50))}>
        <Icon name={icons.plus}/>"Add an owner"
      </button>
      <button type="button" class="ghost" on.click={split_equally()}>"Split equally"</button>
      <output
        class="status end"
        class.success={@total is some(:one)}
        class.warning={@total is not some(:one)}
      >
        {
          @total?.sentence()
            else "A share can't be read. Give it as a part of the lot, such as 1/3."
        }
      </output>
    </div>
    <footer>
      <button type="button" on.click={router.push("/lots")}>"Cancel"</button>
      <button class="primary">"Record lot"</button>
    </footer>
  </form>
}

view OwnerFields(number: Int, edit owner: Draft<FirstOwner>, on.remove) {
  <div class="owner-fields">
    <Field
      label="Name"
      aria-label="Name of owner {number}"
      value={edit @owner.name}
      required
      autocomplete="off"
    />
    <Field
      label="Email"
      aria-label="Email of owner {number}"
      type="email"
      value={edit @owner.email}
      required
      autocomplete="off"
    />
    <Field
      label="Share"
      aria-label="Share of owner {number}"
      placeholder="1/3 or 25%"
      value={edit @owner.share}
      required
    />
    <button
      type="button"
      class="ghost icon"
      aria-label="Remove owner {number}"
      on.click={on.remove()}
    >
      <Icon name={icons.x}/>
    </button>
  </div>
}
