import test_tabs { css }
import server/scenarios { checkpoint, wait }
import ./account { signed_in }
import ./helpers {
  grant, granting, mail_to, mill_lane, new_lot, owner_id, plan, recording, says, sell, shown_lot,
  replan,
}
import ./letters
import ./lots
import ./main { play }
import ./people { agent, id_of }
import ./properties
import ./roles { Role }

with scenarios

test "an owner who is asked gets a mail, and can grant just that letter" with test_tabs {
  play(() => {
    (mill, since) = (mill_lane(), checkpoint())
    office = mill.rita.open_tab("/filings/{mill.id}/{plan(mill, :zoning, "2027-12-01")}")
    office.click("Ask bo")
    expect office.is_visible("Asked today") and not office.is_visible("Ask bo")
    expect mail_to("bo", since) is [text] and text.contains("Work: Rear extension")
    expect not says(mill.cy.open_tab("/"), "Rear extension")

    tab = mill.bo.open_tab("/")
    expect says(tab, "Zoning filing for 12 Mill Lane, planned for Dec 1, 2027")
    tab.click("Review the letter for Rear extension")
    expect tab.is_checked("Zoning") and not tab.is_checked("Demolition")
    expect tab.value("Last day") == "2028-01-01"
    tab.click("Grant letter")
    expect not says(tab, "Rear extension")
    expect mail_to("rita", since) is [news] and news.contains("bo has granted")
    expect office.texts(css(".backers .who")) == ["bo · 1/3"]
  })
}

test "an owner who is also an agent sees a request on their first screen" with test_tabs {
  play(() => {
    (mill, sam) = (mill_lane(), agent("sam"))
    sell(mill, "cy", "sam", "1/6")
    mill.rita.send(
      Server.requests.ask(mill.id, plan(mill, :zoning, "2027-04-15"), owner_id(mill, "sam"))
    )
    expect says(sam.open_tab("/"), "rita asks for your letter")
  })
}

test "whatever their role, an owner's first screen has a request until they grant it"
    with test_tabs {
  (role, has_lots) = (each(Role.owner, Role.agent, Role.admin), each(false, true))
  play(() => {
    (mill, sam, admin) = (mill_lane(), agent("sam"), signed_in("admin"))
    if has_lots {
      _ = sam.send(Server.lots.add(new_lot("Elm Row", [("ann", "1")])))
    }

    admin.send(Server.people.set_role(id_of(admin, "sam"), role))
    sell(mill, "cy", "sam", "1/6")
    mill.rita.send(
      Server.requests.ask(mill.id, plan(mill, :zoning, "2027-04-15"), owner_id(mill, "sam"))
    )

    tab = sam.open_tab("/")
    expect tab.texts(css(".request h2")) == ["Rear extension"]
    tab.click("Review the letter for Rear extension")
    tab.click("Grant letter")
    expect tab.count(css(".request")) == 0 and shown_lot(mill).letters.size == 1
  })
}

test "only the lot's agent can ask, once a day, and only an owner who isn't yet behind her" {
  play(() => {
    mill = mill_lane()
    asking = Server.requests.ask(mill.id, plan(mill, :zoning, "2027-04-15"), owner_id(mill, "bo"))
    expect mill.ann.send(asking) fails e and e.kind is :forbidden
    expect agent("sam").send(asking) fails e and e.kind is :not_found
    mill.rita.send(asking)
    expect mill.rita.send(asking) fails e and e.message == "You've already asked bo today."
    wait(24h)
    mill.rita.send(asking)
    _ = grant(mill, mill.bo, [:zoning], "2027-04-15")
    expect mill.rita.send(asking) fails e and e.message == "bo is already behind this filing."
    sell(mill, "bo", "ann", "1/3")
    expect mill.rita.send(asking) fails e and e.message == "They no longer own a share of this lot."
  })
}

test "asking an owner who has never signed in sends them a fresh invitation" {
  play(() => {
    mill = mill_lane()
    sell(mill, "bo", "di", "1/3")
    wait(1h)
    since = checkpoint()
    mill.rita.send(
      Server.requests.ask(mill.id, plan(mill, :zoning, "2027-04-15"), owner_id(mill, "di"))
    )
    expect mail_to("di", since).count(text => text.contains("/reset#")) == 1
  })
}

test "an agent can't bring back an invitation to be an agent or an admin" {
  play(() => {
    (mill, role) = (mill_lane(), each(Role.agent, Role.admin))
    signed_in("admin").send(Server.people.invite("eve", "eve@example.com", role))
    wait(200h)
    since = checkpoint()
    sell(mill, "bo", "eve", "1/3")
    expect mail_to("eve", since) is [news] and news.starts_with("rita has recorded a transfer")
    mill.rita.send(
      Server.requests.ask(mill.id, plan(mill, :zoning, "2027-04-15"), owner_id(mill, "eve"))
    )
    expect mail_to("eve", since) is [_, text] and text.starts_with("rita asks for your letter")
  })
}

test "owners hear of a filing that relied on them, and the agent hears of a withdrawal" {
  play(() => {
    mill = mill_lane()
    _ = grant(mill, mill.ann, [:zoning], "2027-06-30")
    (cys_letter, since) = (grant(mill, mill.cy, [:zoning], "2027-06-30"), checkpoint())
    _ = mill.rita.send(recording(mill, plan(mill, :zoning, "2027-03-01")))
    mill.cy.send(Server.letters.withdraw(mill.id, cys_letter))
    expect mail_to("cy", since) is [text] and text.contains("Work: Rear extension")
    expect mail_to("bo", since).is_empty()
    expect mail_to("rita", since).any(it => it.contains("cy has withdrawn"))
  })
}

test "a demoted agent isn't mailed a co-owner's letter" {
  play(() => {
    (mill, admin) = (mill_lane(), signed_in("admin"))
    sell(mill, "cy", "rita", "1/6")
    wait(1m)  // for the transfer's own mail
    (call, since) = (granting(mill, mill.ann, [:zoning], "2027-06-30"), checkpoint())
    admin.send(Server.people.set_role(id_of(admin, "rita"), :owner))
    _ = mill.ann.send(call)
    expect mail_to("rita", since).is_empty()
  })
}

test "mail about a letter goes to just those others who can open it" {
  (role, is_disabled) = (each(Role.owner, Role.agent, Role.admin), each(false, true))
  play(() => {
    (mill, sam, admin) = (mill_lane(), agent("sam"), signed_in("admin"))
    call = granting(mill, mill.ann, [:zoning], "2027-06-30")
    admin.send(Server.people.set_role(id_of(admin, "rita"), role))
    if is_disabled {
      admin.send(Server.people.set_disabled(id_of(admin, "rita"), true))
    }

    since = checkpoint()
    id = mill.ann.send(call)
    mill.ann.send(Server.letters.withdraw(mill.id, id))
    for (name, other) in [("rita", mill.rita), ("bo", mill.bo), ("sam", sam), ("admin", admin)] {
      can_open = other.post_call(Server.letters.one(mill.id, id)).status() == 200
      expect mail_to(name, since).size == if can_open { 2 } else { 0 }
    }
  })
}

test "a request goes when its filing is replaced by one of another kind" {
  play(() => {
    mill = mill_lane()
    id = plan(mill, :zoning, "2027-04-15")
    mill.rita.send(Server.requests.ask(mill.id, id, owner_id(mill, "bo")))
    replan(mill, id, [(:demolition, "2027-04-15")])
    expect mill.bo.send(Server.properties.one(mill.id)).stake is some(stake)
      and stake.requests.is_empty()
  })
}
