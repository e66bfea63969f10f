import calls { Edit }
import test_tabs { BrowserTab, css }
import server/scenarios { becomes_true, wait }
import ./account { joined }
import ./corrections
import ./helpers {
  MillLane, day, grant, mill_lane, owner_id, plan, replan, says, sell, shown_job, shown_lot,
}
import ./letter { Terms }
import ./main { play }
import ./requests

with scenarios

test "an owner grants a letter, reads it and withdraws it" with test_tabs {
  play(() => {
    tab = mill_lane().bo.open_tab("/")
    expect says(tab, "Your share is 1/3") and says(tab, "rita has no letter in force from you.")
    tab.click("12 Mill Lane")
    expect tab.texts(css(".co-owners dt")) == ["ann", "bo (you)", "cy"]
    expect tab.texts(css(".co-owners b")) == ["1/2", "1/3", "1/6"]

    tab.click("Grant a letter")
    tab.click("Grant letter")
    expect says(tab, "Choose at least one kind of filing.")
    tab.click("Plumbing")
    tab.click("Alteration")
    tab.type("Last day", "2027-06-30")
    tab.click("Grant letter")
    (yes, no) = ("Through Jun 30, 2027", "Not authorized")
    expect tab.texts(css(".authorized dd")) == [yes, no, no, no, yes, no]

    tab.click("Alteration, Plumbing")
    expect says(tab, "I, bo, an owner of 12 Mill Lane (Parcel of 12 Mill Lane), authorize rita")
    expect says(tab, "through June 30, 2027")
      and tab.texts(css("li b")) == ["Alteration.", "Plumbing."]
    tab.back()
    tab.click("Withdraw Alteration, Plumbing, through Jun 30, 2027")
    tab.click("Withdraw letter")
    expect tab.texts(css(".letters .badge")) == ["Withdrawn"]
    expect tab.texts(css(".authorized dd")) == List<Text>.filled(6, no)
  })
}

test "an owner with two letters is shown the later day, and then what's left" with test_tabs {
  play(() => {
    mill = mill_lane()
    _ = grant(mill, mill.bo, [:alteration], "2027-09-30")
    _ = grant(mill, mill.bo, [:alteration, :zoning], "2027-04-30")
    tab = mill.bo.open_tab("/properties/{mill.id}")
    expect tab.texts(css(".authorized .success"))
      == ["Through Sep 30, 2027", "Through Apr 30, 2027"]
    tab.click("Withdraw Alteration, through Sep 30, 2027")
    tab.click("Withdraw letter")
    expect tab.texts(css(".authorized .success")) == List.filled(2, "Through Apr 30, 2027")
    tab.visit("/")
    expect says(tab, "You authorize rita for: Alteration, Zoning.")
  })
}

test "a letter is granted once, whatever the network does" with test_tabs {
  play(() => {
    mill = mill_lane()
    tab = mill.ann.open_tab("/properties/{mill.id}")
    tab.click("Grant a letter")
    tab.click("Zoning")
    tab.set_network(each(:lost_request(1), :lost_reply(1)))
    tab.click("Grant letter")
    wait(45s)
    expect tab.texts(css(".letters .badge")) == ["In force"] and not tab.is_visible("Grant letter")
  })
}

// Bo has been asked about a filing, and is reading the letter for it. Returns the job's id too.
fn reviewing(mill: MillLane) -> (BrowserTab, Text) {
  id = plan(mill, :zoning, "2027-04-15")
  mill.rita.send(Server.requests.ask(mill.id, id, owner_id(mill, "bo")))
  wait(24h)  // so that he can be asked again
  tab = mill.bo.open_tab("/")
  tab.click("Review the letter for Rear extension")
  (tab, id)
}

test "an agent can't lengthen a letter by putting its filing off as the owner reads"
    with test_tabs {
  play(() => {
    mill = mill_lane()
    (tab, id) = reviewing(mill)
    replan(mill, id, [(:zoning, "2037-04-15")])
    wait(15s)
    tab.click("Grant letter")
    expect shown_lot(mill).letters.map(it => "{it.terms.until}") == ["2027-05-15"]
  })
}

test "an owner is stopped if the agent changes her name as they read" with test_tabs {
  play(() => {
    mill = mill_lane()
    (tab, _) = reviewing(mill)
    _ = mill.rita.send(Server.account.set_name(Edit.of("rita", "Wreckers Ltd")))
    tab.click("Grant letter")
    expect shown_lot(mill).letters.is_empty()
  })
}

// All that an agent can change of what goes into a letter.
type Meddling = address | parcel | agent_name | owner_name | planned_day | planned_kind
type Meddlings = List<Meddling> where it.size <= 3

fn meddle(mill: MillLane, job_id: Str, bo_id: Str, meddling: Meddling) {
  shown = shown_job(mill, job_id)
  (property, planned) = (shown.property, shown.plan.filings[0])
  match meddling {
    :address | :parcel => {
      moved = if meddling is :address {
        Property { ..property, address: "Elm Row" }
      } else {
        Property { ..property, parcel: "99" }
      }

      _ = mill.rita.send(Server.corrections.set_property(mill.id, Edit.of(property, moved)))
    }
    :agent_name => {
      name = mill.rita.send(Server.account.me()).name
      _ = mill.rita.send(Server.account.set_name(Edit.of(name, "Wreckers Ltd")))
    }
    :owner_name => {
      name = shown_lot(mill).owners.first_where(it => it.id == bo_id)?.name else panic("he owns")
      _ = mill.rita.send(Server.corrections.set_owner_name(mill.id, bo_id, Edit.of(name, "Zed")))
    }
    :planned_day => replan(mill, job_id, [(planned.kind, "2037-04-15")])
    :planned_kind => {
      if planned.kind is :demolition { return }
      replan(mill, job_id, [(:demolition, "{planned.planned_for}")])
      mill.rita.send(Server.requests.ask(mill.id, job_id, bo_id))
    }
  }
}

test "whatever the agent changes meanwhile, a letter says just what its owner read" (
  meddlings: Meddlings,
  has_screen_caught_up: Bool,
) with test_tabs {
  set_time_limit(5m)
  play(() => {
    mill = mill_lane()
    ((tab, id), bo_id) = (reviewing(mill), owner_id(mill, "bo"))
    var wording = tab.texts(css("dialog p b"))
    tab.set_network(:offline)
    for meddling in meddlings { meddle(mill, id, bo_id, meddling) }
    tab.set_network(:ok)
    if has_screen_caught_up { wait(1m) }
    tab.click("Grant letter")

    // He's stopped just if it has been reworded, and can then read it again and go on.
    is_reworded = meddlings.any(it => it is not (:planned_day | :planned_kind))
    expect shown_lot(mill).letters.is_empty() == is_reworded
    if is_reworded {
      wait(1m)
      wording = tab.texts(css("dialog p b"))
      tab.click("Grant letter")
    }

    [letter] = shown_lot(mill).letters else panic("he granted one")
    Property { address, parcel } = letter.property
    expect wording == [letter.owner_name, letter.agent_name, "{address} ({parcel})"]
    expect letter.terms == Terms { kinds: [:zoning], until: day("2027-05-15") }
  })
}

test "a former owner keeps their letters, and a stranger sees nothing" with test_tabs {
  play(() => {
    (mill, mal) = (mill_lane(), joined("mal"))
    _ = grant(mill, mill.cy, [:zoning], "2027-06-30")
    tab = mill.cy.open_tab("/properties/{mill.id}")
    sell(mill, "cy", "di", "1/6")
    expect becomes_true(15s, () => says(tab, "You no longer own a share of this lot."))
    expect tab.texts(css(".letters .badge")) == ["Ended by transfer"]
    expect not tab.is_visible("Grant a letter") and not tab.is_visible("Who owns it")
    expect mal.open_tab("/").is_visible("No properties yet")
    expect mal.send(Server.properties.one(mill.id)) fails e and e.kind is :not_found
  })
}
