import test_tabs { css }
import server/scenarios
import ./helpers {
  another_lot, grant, granting, mill_lane, new_lot, owner_id, plan, recording, says, shares,
  shown_lot,
}
import ./letters
import ./main { play }
import ./people { agent }
import ./properties

with scenarios

test "an agent corrects a lot that has no letters, and then removes it" with test_tabs {
  play(() => {
    mill = mill_lane()
    (_, for_old_address) =
      (plan(mill, :zoning, "2027-04-15"), granting(mill, mill.ann, [:zoning], "2027-06-30"))
    tab = mill.rita.open_tab("/lots/{mill.id}")
    tab.click("Correct")
    tab.type("Address", "21 Mill Lane")
    tab.click("Save")
    expect tab.texts(css("h1")) == ["21 Mill Lane"]
    expect mill.ann.send(for_old_address) fails e and e.code == "changed_elsewhere"

    tab.click("Remove")
    tab.click("Remove lot")
    expect tab.is_visible("No lots yet") and mill.ann.send(Server.properties.list()).is_empty()
  })
}

test "a parcel number can't be corrected to another of hers, though another agent can record it" {
  play(() => {
    mill = mill_lane()
    oak = another_lot(mill, "3 Oak Row", [("di", "1")])
    property = shown_lot(oak).property
    change = Edit.of(property, Property { ..property, parcel: "parcel of 12 mill lane" })
    expect mill.rita.send(Server.corrections.set_property(oak.id, change)) fails e
      and e.message == "You've already recorded that parcel, as 12 Mill Lane."
    expect shown_lot(oak).property == property

    _ = agent("sam").send(Server.lots.add(new_lot("12 Mill Lane", [("ann", "1")])))
    expect mill.ann.send(Server.properties.list()).size == 2
  })
}

test "a lot that has had a letter can't be renamed or removed" with test_tabs {
  play(() => {
    mill = mill_lane()
    mill.cy.send(Server.letters.withdraw(mill.id, grant(mill, mill.cy, [:zoning], "2027-06-30")))
    property = shown_lot(mill).property
    change = Edit.of(property, Property { ..property, address: "Elm Row" })
    expect mill.rita.send(Server.corrections.set_property(mill.id, change)) fails e
      and e.message.contains("has to stay")
    expect mill.rita.send(Server.corrections.remove_lot(mill.id, Seen.of(property))) fails e
      and e.message.contains("has to stay")
    expect not mill.rita.open_tab("/lots/{mill.id}").is_visible("Remove")
  })
}

test "correcting an owner's name leaves their share and their letter as they were" with test_tabs {
  play(() => {
    mill = mill_lane()
    (id, tab) =
      (grant(mill, mill.bo, [:zoning], "2027-06-30"), mill.rita.open_tab("/lots/{mill.id}"))
    renaming =
      Server.corrections.set_owner_name(mill.id, owner_id(mill, "bo"), Edit.of("bo", "Bob"))
    expect mill.ann.send(renaming) fails e and e.kind is :forbidden
    tab.click("Correct the name of bo")
    tab.type("Name on the deed", "Beau")
    tab.click("Save")
    expect shares(mill) == "ann 1/2, Beau 1/3, cy 1/6"
    letter = mill.rita.send(Server.letters.one(mill.id, id))
    expect letter.owner_name == "bo" and letter.status is :in_force

    // A new name mustn't make the letter look like someone else's.
    (_, filing_id) =
      (grant(mill, mill.ann, [:zoning], "2027-06-30"), plan(mill, :zoning, "2027-03-01"))
    _ = mill.rita.send(recording(mill, filing_id))
    tab.visit("/filings/{mill.id}/{filing_id}")
    expect says(tab, "granted as bo")
  })
}
