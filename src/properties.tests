import calls { Edit }
import test_tabs { BrowserTab, css }
import server/scenarios { becomes_true, wait }
import ./account { joined }
import ./helpers { MillLane, grant, mill_lane, owner_id, plan, says, sell, shown_lot, work }
import ./main { play }
import ./plans
import ./requests

with scenarios

test "an owner grants a letter, reads it and withdraws it" with test_tabs {
  play(() => {
    tab = mill_lane().bo.open_tab("/")
    expect says(tab, "Your share is 1/3") and says(tab, "rita has no letter in force from you.")
    tab.click("12 Mill Lane")
    expect tab.texts(css(".co-owners dt")) == ["ann", "bo (you)", "cy"]
    expect tab.texts(css(".co-owners b")) == ["1/2", "1/3", "1/6"]

    tab.click("Grant a letter")
    tab.click("Grant letter")
    expect says(tab, "Choose at least one kind of filing.")
    tab.click("Plumbing")
    tab.click("Alteration")
    tab.type("Last day", "2027-06-30")
    tab.click("Grant letter")
    (yes, no) = ("Through Jun 30, 2027", "Not authorized")
    expect tab.texts(css(".authorized dd")) == [yes, no, no, no, yes, no]

    tab.click("Alteration, Plumbing")
    expect says(tab, "I, bo, an owner of 12 Mill Lane (Parcel of 12 Mill Lane), authorize rita")
    expect says(tab, "through June 30, 2027")
      and tab.texts(css("li b")) == ["Alteration.", "Plumbing."]
    tab.back()
    tab.click("Withdraw Alteration, Plumbing, through Jun 30, 2027")
    tab.click("Withdraw letter")
    expect tab.texts(css(".letters .badge")) == ["Withdrawn"]
    expect tab.texts(css(".authorized dd")) == List<Text>.filled(6, no)
  })
}

test "an owner with two letters is shown the later day, and then what's left" with test_tabs {
  play(() => {
    mill = mill_lane()
    _ = grant(mill, mill.bo, [:alteration], "2027-09-30")
    _ = grant(mill, mill.bo, [:alteration, :zoning], "2027-04-30")
    tab = mill.bo.open_tab("/properties/{mill.id}")
    expect tab.texts(css(".authorized .success"))
      == ["Through Sep 30, 2027", "Through Apr 30, 2027"]
    tab.click("Withdraw Alteration, through Sep 30, 2027")
    tab.click("Withdraw letter")
    expect tab.texts(css(".authorized .success")) == List.filled(2, "Through Apr 30, 2027")
    tab.visit("/")
    expect says(tab, "You authorize rita for: Alteration, Zoning.")
  })
}

test "a letter is granted once, whatever the network does" with test_tabs {
  play(() => {
    mill = mill_lane()
    tab = mill.ann.open_tab("/properties/{mill.id}")
    tab.click("Grant a letter")
    tab.click("Zoning")
    tab.set_network(each(:lost_request(1), :lost_reply(1)))
    tab.click("Grant letter")
    wait(45s)
    expect tab.texts(css(".letters .badge")) == ["In force"] and not tab.is_visible("Grant letter")
  })
}

// Bo has been asked about a filing, and is reading the letter for it. Returns the filing's id too.
fn reviewing(mill: MillLane) -> (BrowserTab, Text) {
  id = plan(mill, :zoning, "2027-04-15")
  mill.rita.send(Server.requests.ask(mill.id, id, owner_id(mill, "bo")))
  tab = mill.bo.open_tab("/")
  tab.click("Review the letter for Rear extension")
  (tab, id)
}

test "an agent can't lengthen a letter by putting its filing off as the owner reads"
    with test_tabs {
  play(() => {
    mill = mill_lane()
    (tab, id) = reviewing(mill)
    change = Edit.of(work(:zoning, "2027-04-15"), work(:zoning, "2037-04-15"))
    _ = mill.rita.send(Server.plans.update(mill.id, id, change))
    wait(15s)
    tab.click("Grant letter")
    expect shown_lot(mill).letters.map(it => "{it.terms.until}") == ["2027-05-15"]
  })
}

test "an owner is stopped if the agent changes her name as they read" with test_tabs {
  play(() => {
    mill = mill_lane()
    (tab, _) = reviewing(mill)
    _ = mill.rita.send(Server.account.set_name(Edit.of("rita", "Wreckers Ltd")))
    tab.click("Grant letter")
    expect shown_lot(mill).letters.is_empty()
  })
}

test "a former owner keeps only their letters, and a stranger sees nothing" with test_tabs {
  play(() => {
    (mill, mal) = (mill_lane(), joined("mal"))
    _ = grant(mill, mill.cy, [:zoning], "2027-06-30")
    tab = mill.cy.open_tab("/properties/{mill.id}")
    sell(mill, "cy", "di", "1/6")
    expect becomes_true(15s, () => says(tab, "You no longer own a share of this lot."))
    expect tab.texts(css(".letters .badge")) == ["Ended by transfer"]
    expect not tab.is_visible("Grant a letter") and not tab.is_visible("Who owns it")
    expect mal.open_tab("/").is_visible("No properties yet")
    expect mal.send(Server.properties.one(mill.id)) fails e and e.kind is :not_found
  })
}
