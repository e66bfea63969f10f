import tasks
import test_tabs { css }
import server/scenarios { checkpoint, wait }
import ../share/kinds { FilingKind }
import ./account { signed_in }
import ./helpers {
  all_three, ask_all, cards, rear_extension, requests_to, totals, grant, granting, mail_to,
  mill_lane, new_lot, owner_id, plan, recording, says, sell, shown_lot, replan,
}
import ./letters
import ./lots
import ./main { play }
import ./people { agent, id_of }
import ./properties
import ./roles { Role }

with scenarios

test "an owner who is asked gets a mail, and can grant just that letter" with test_tabs {
  play(() => {
    (mill, since) = (mill_lane(), checkpoint())
    office = mill.rita.open_tab("/filings/{mill.id}/{plan(mill, :zoning, "2027-12-01")}")
    office.click("Ask bo")
    expect office.is_visible("Asked today") and not office.is_visible("Ask bo")
    expect mail_to("bo", since) is [text] and text.contains("Work: Rear extension")
    expect not says(mill.cy.open_tab("/"), "Rear extension")

    tab = mill.bo.open_tab("/")
    expect says(tab, "Zoning filing for 12 Mill Lane, planned for Dec 1, 2027")
    tab.click("Review the letter for Rear extension")
    expect tab.is_checked("Zoning") and not tab.is_checked("Demolition")
    expect tab.value("Last day") == "2028-01-01"
    tab.click("Grant letter")
    expect not says(tab, "Rear extension")
    expect mail_to("rita", since) is [news] and news.contains("bo has granted")
    expect office.texts(css(".backers .who")) == ["bo · 1/3"]
  })
}

test "an owner who is also an agent sees a request on their first screen" with test_tabs {
  play(() => {
    (mill, sam) = (mill_lane(), agent("sam"))
    sell(mill, "cy", "sam", "1/6")
    mill.rita.send(
      Server.requests.ask(mill.id, plan(mill, :zoning, "2027-04-15"), owner_id(mill, "sam"))
    )
    expect says(sam.open_tab("/"), "rita asks for your letter")
  })
}

test "whatever their role, an owner's first screen has a request until they grant it"
    with test_tabs {
  (role, has_lots) = (each(Role.owner, Role.agent, Role.admin), each(false, true))
  play(() => {
    (mill, sam, admin) = (mill_lane(), agent("sam"), signed_in("admin"))
    if has_lots {
      _ = sam.send(Server.lots.add(new_lot("Elm Row", [("ann", "1")])))
    }

    admin.send(Server.people.set_role(id_of(admin, "sam"), role))
    sell(mill, "cy", "sam", "1/6")
    mill.rita.send(
      Server.requests.ask(mill.id, plan(mill, :zoning, "2027-04-15"), owner_id(mill, "sam"))
    )

    tab = sam.open_tab("/")
    expect tab.texts(css(".request h2")) == ["Rear extension"]
    tab.click("Review the letter for Rear extension")
    tab.click("Grant letter")
    expect tab.count(css(".request")) == 0 and shown_lot(mill).letters.size == 1
  })
}

test "only the lot's agent can ask, once a day, and only an owner who isn't yet behind her" {
  play(() => {
    mill = mill_lane()
    asking = Server.requests.ask(mill.id, plan(mill, :zoning, "2027-04-15"), owner_id(mill, "bo"))
    expect mill.ann.send(asking) fails e and e.kind is :forbidden
    expect agent("sam").send(asking) fails e and e.kind is :not_found
    mill.rita.send(asking)
    expect mill.rita.send(asking) fails e and e.message == "You've already asked bo today."
    wait(24h)
    mill.rita.send(asking)
    _ = grant(mill, mill.bo, [:zoning], "2027-04-15")
    expect mill.rita.send(asking) fails e
      and e.message == "There's nothing to ask bo about in this job."
    sell(mill, "bo", "ann", "1/3")
    expect mill.rita.send(asking) fails e and e.message == "They no longer own a share of this lot."
  })
}

test "a request goes when its filing is replaced by one of another kind" {
  play(() => {
    mill = mill_lane()
    id = plan(mill, :zoning, "2027-04-15")
    mill.rita.send(Server.requests.ask(mill.id, id, owner_id(mill, "bo")))
    replan(mill, id, [(:demolition, "2027-04-15")])
    expect cards(mill, mill.bo).is_empty()

    // Nor does that let her ask again today, or bring the first request back.
    expect ask_all(mill, id) == 2
    replan(mill, id, [(:zoning, "2027-04-15")])
    expect cards(mill, mill.bo).is_empty()
  })
}

test "Ask all sends each owner one mail, and gives them one card and one letter" with test_tabs {
  play(() => {
    mill = mill_lane()
    id = rear_extension(mill)
    _ = grant(mill, mill.cy, [:alteration], "2027-06-30")
    (office, since) = (mill.rita.open_tab("/filings/{mill.id}/{id}"), checkpoint())
    expect totals(mill, id) == "1/6 0 0"
      and office.texts(css(".job-status .badge")) == ["Not enough"]
    expect office.texts(css(".to-ask .who, .to-ask .badge"))
      == ["ann · 1/2", "Suggested", "bo · 1/3", "Suggested", "cy · 1/6"]
    office.click("Ask all")
    expect says(office, "You've asked 3 owners.") and office.is_disabled("Ask all")
    expect ask_all(mill, id) == 0
    for (name, owner, named) in [
      ("ann", copy mill.ann, "Alteration, Plumbing, Electrical"),
      ("bo", copy mill.bo, "Alteration, Plumbing, Electrical"),
      ("cy", copy mill.cy, "Plumbing, Electrical"),
    ] {
      expect mail_to(name, since).size == 1
      expect requests_to(name, since) == [named] and cards(mill, owner) == [named]
    }

    tab = mill.ann.open_tab("/")
    expect tab.texts(css(".request p")) == [
      "Alteration filing for 12 Mill Lane, planned for Mar 15, 2027",
      "Plumbing filing for 12 Mill Lane, planned for Apr 15, 2027",
      "Electrical filing for 12 Mill Lane, planned for May 10, 2027",
    ]
    tab.click("Review the letter for Rear extension")
    expect FilingKind.all.all(kind => tab.is_checked(kind.label) == all_three.has(kind))
    expect tab.value("Last day") == "2027-06-10"
    tab.click("Grant letter")
    expect totals(mill, id) == "2/3 1/2 1/2" and tab.count(css(".request")) == 0
  })
}

test "the next day everyone can be asked again, and Ask all leaves out whoever has been"
    with test_tabs {
  play(() => {
    mill = mill_lane()
    tab = mill.rita.open_tab("/filings/{mill.id}/{plan(mill, :zoning, "2027-04-15")}")
    tab.click("Ask all")
    wait(24h)
    tab.reload()
    (since, asking) = (checkpoint(), css(".to-ask li > :last-child"))
    expect tab.texts(asking) == ["Ask again", "Ask again", "Ask again"]
    tab.click("Ask bo")
    expect tab.texts(asking) == ["Ask again", "Asked today", "Ask again"]
    tab.click("Ask all")
    expect says(tab, "You've asked 2 owners.")
    for name in ["ann", "bo", "cy"] { expect requests_to(name, since) == ["Zoning"] }
  })
}

test "a request names a filing that others have made ready, and a card only what was asked" {
  play(() => {
    mill = mill_lane()
    id = rear_extension(mill)
    for owner in [copy mill.ann, copy mill.bo] { _ = grant(mill, owner, all_three, "2027-06-30") }
    (letter_id, since) = (grant(mill, mill.cy, [:electrical], "2027-06-30"), checkpoint())
    expect ask_all(mill, id) == 1 and requests_to("cy", since) == ["Alteration, Plumbing"]
    mill.cy.send(Server.letters.withdraw(mill.id, letter_id))
    expect mill.cy.send(Server.properties.one(mill.id)).stake?.requests is some([card])
      and "{card.needed_on}" == "2027-04-15"
    wait(24h)
    expect ask_all(mill, id) == 1 and cards(mill, mill.cy) == ["Alteration, Plumbing, Electrical"]
  })
}

test "only the lot's agent can ask all, and requests that race mail each owner once" {
  play(() => {
    mill = mill_lane()
    (id, sam) = (rear_extension(mill), agent("sam"))
    everyone = Server.requests.ask_all(mill.id, id)
    expect mill.ann.send(everyone) fails e and e.kind is :forbidden
    expect sam.send(everyone) fails e and e.kind is :not_found
    racers = [
      mill.rita.new_call(everyone),
      mill.rita.new_call(Server.requests.ask(mill.id, id, owner_id(mill, "bo"))),
      mill.rita.new_call(everyone),
    ]
    since = checkpoint()
    simulate(only: [], () => { _ = tasks.map_index(3, i => racers[i].send()) })
    for name in ["ann", "bo", "cy"] { expect mail_to(name, since).size == 1 }
  })
}
