import tasks
import test_tabs { BrowserTab, css }
import server/scenarios { TestClient, checkpoint, kill, set_peer, start, wait }
import ./helpers {
  Member, MillLane, accepted, day, grant, holdings_in, mail_to, mill_lane, new_lot, own_page,
  owner_id, plan, record_deed, recording, sale, says, sell, shares, shown_lot, table_rows,
}
import ./corrections
import ./lots
import ./properties
import ./main { play, play_in }
import ./people
import ./people { agent }

with scenarios

test "an agent records a sale to a newcomer, and a gift to a co-owner" with test_tabs {
  play(() => {
    mill = mill_lane()
    tab = mill.rita.open_tab("/lots/{mill.id}")
    tab.click("Record a transfer")
    tab.type("From", "bo, bo@example.com (1/3)")
    expect tab.value("Share that changes hands") == "1/3"
    tab.type("Share that changes hands", "1/2")
    tab.type("Their name", "di")
    tab.type("Their email", "di@example.com")
    tab.type("Date of the deed", "2027-02-10")
    tab.click("Record transfer")
    expect says(tab, "That's more than they own, which is 1/3 of the lot.")
    tab.type("Share that changes hands", "1/7")
    tab.click("Record transfer")

    tab.click("Record a transfer")
    tab.type("From", "cy, cy@example.com (1/6)")
    tab.type("To", "ann, ann@example.com")
    tab.type("How", "Gift")
    tab.click("Record transfer")
    expect tab.texts(css("td b")) == ["ann", "2/3", "bo", "4/21", "di", "1/7"]
    tab.click("Transfers")
    expect table_rows(tab)
      == ["Gift | cy | ann | 1/6 | Mar 1, 2027 | Undo", "Sale | bo | di | 1/7 | Feb 10, 2027 | "]
  })
}

// Ann, Bo and Cy own a third each, under these names. Returns Rita's form for a transfer.
fn transfer_form_for(names: [Name]) -> BrowserTab {
  var lot = new_lot("Elm Row", [("ann", "1/3"), ("bo", "1/3"), ("cy", "1/3")])
  for i, name in names { lot.owners[i].name = name }

  rita = agent("rita")
  tab = rita.open_tab("/lots/{rita.send(Server.lots.add(lot))}")
  tab.click("Record a transfer")
  tab
}

test "an agent can tell a father from a son of the same name" with test_tabs {
  play(() => {
    choices = transfer_form_for(["John Smith", "John Smith", "Cy"]).texts(css("option"))
    expect Set.of(choices).size == choices.size
  })
}

type Namesake = john | jo

test "whatever the owners are called, a share passes between the two whose addresses are chosen" (
  called: (Namesake, Namesake, Namesake),
  seller: Member,
  buyer: Member,
) with test_tabs {
  set_time_limit(5m)
  if seller == buyer { return }

  play(() => {
    tab = transfer_form_for([called.0.name, called.1.name, called.2.name])
    for (field, heir, side) in [("From", seller, 0), ("To", buyer, 1)] {
      choices = tab.texts(css("option")).filter(it => it.contains("{heir.name}@example.com"))
      expect choices.size == 2
      tab.type(field, choices[side])
    }

    tab.click("Record transfer")
    rows = table_rows(tab)
    expect rows.size == 2 and rows[0].contains("| {buyer.name}@example.com | 2/3")
    expect not rows[1].contains("{seller.name}@example.com")
  })
}

test "a sale that's sent from three screens at once is recorded once" {
  play(() => {
    (mill, since) = (mill_lane(), checkpoint())
    selling = Server.transfers.record(mill.id, Seen.of(0), sale(mill, "ann", "di", "1/8"))
    replies = tasks.map_index(3, _ => mill.rita.post_call(selling))
    expect replies.count(reply => reply.contains("Another transfer has just been recorded.")) == 2
    expect shares(mill) == "ann 3/8, bo 1/3, cy 1/6, di 1/8"
    expect mail_to("ann", since).size == 1 and mail_to("di", since).size == 2
  })
}

test "only the lot's agent can record a transfer" {
  play(() => {
    mill = mill_lane()
    selling = Server.transfers.record(mill.id, Seen.of(0), sale(mill, "ann", "bo", "1/2"))
    expect mill.bo.send(selling) fails e and e.kind is :forbidden
    expect agent("sam").send(selling) fails e and e.kind is :not_found
  })
}

test "a deed that can't be right is refused, with the reason" {
  play(() => {
    (mill, since) = (mill_lane(), checkpoint())
    deed = sale(mill, "ann", "bo", "1/4")
    for (wrong, reason) in [
      (Deed { ..deed, dated: day("2027-03-02") }, "Record a transfer once it has happened."),
      (Deed { ..deed, seller_id: "nobody" }, "They don't own any of this lot."),
      (Deed { ..deed, seller_id: owner_id(mill, "bo") }, "A share has to pass to someone else."),
      (Deed { ..deed, buyer_name: "di" }, "That's bo's address. Each owner needs their own."),
    ] {
      expect mill.rita.send(Server.transfers.record(mill.id, Seen.of(0), wrong)) fails e
        and e.message == reason
    }

    expect shares(mill) == "ann 1/2, bo 1/3, cy 1/6"
    expect mail_to("ann", since).is_empty() and mail_to("bo", since).is_empty()
  })
}

// ## An owner's own transfers

// Rita takes a majority, files on her own letter, and gives it back.
pub fn borrow_a_majority(mill: MillLane) {
  sell(mill, "ann", "rita", "2/5")
  sell(mill, "bo", "rita", "1/5")
  _ = grant(mill, mill.rita, [:zoning], "2027-06-30")
  _ = mill.rita.send(recording(mill, plan(mill, :zoning, "2027-03-01")))
  sell(mill, "rita", "ann", "2/5")
  sell(mill, "rita", "bo", "1/5")
}

test "an owner's page lists their own transfers, with the newest first" with test_tabs {
  play(() => {
    mill = mill_lane()
    borrow_a_majority(mill)
    expect table_rows(own_page(mill, mill.ann)) == [
      "Sale | rita | ann | 2/5 | Mar 1, 2027 | Mar 1, 2027",
      "Sale | ann | rita | 2/5 | Mar 1, 2027 | Mar 1, 2027",
    ]
    expect table_rows(own_page(mill, mill.bo)) == [
      "Sale | rita | bo | 1/5 | Mar 1, 2027 | Mar 1, 2027",
      "Sale | bo | rita | 1/5 | Mar 1, 2027 | Mar 1, 2027",
    ]
    tab = own_page(mill, mill.cy)
    expect says(tab, "No share has been transferred to or from you.") and not says(tab, "Sale")
  })
}

test "a former owner who granted nothing keeps the lot, and sees only their own transfer"
    with test_tabs {
  play(() => {
    (mill, since) = (mill_lane(), checkpoint())
    sell(mill, "bo", "di", "1/3")
    mails = mail_to("di", since)
    expect mails.size == 2 and mails.count(it => it.contains("/reset#")) == 1
    expect holdings_in(mails + mail_to("bo", since)) == ["1/3", "none"]

    tab = mill.bo.open_tab("/")
    expect says(tab, "You no longer own a share.")
    tab.click("12 Mill Lane")
    expect table_rows(tab) == ["Sale | bo | di | 1/3 | Mar 1, 2027 | Mar 1, 2027"]
    expect not tab.is_visible("Who owns it") and not says(tab, "Your letters have ended")

    as_it_was = tab.screen()
    sell(mill, "di", "cy", "1/6")
    expect mail_to("bo", since).size == 1
    expect own_page(mill, mill.bo).screen() == as_it_was
  })
}

test "a transfer is recorded on the office's day" {
  // The scene starts just after 04:00 there, so it's then past midnight only in UTC.
  play_in("America/New_York", () => {
    mill = mill_lane()
    wait(19h)
    sell(mill, "ann", "bo", "1/4")
    own = mill.bo.send(Server.properties.one(mill.id))
    expect own.transfers.map(it => it.recorded_on) == [day("2027-03-01")]
  })
}

test "a lot that has had no letter is removed with its transfers" {
  play(() => {
    mill = mill_lane()
    sell(mill, "bo", "ann", "1/3")
    mill.rita.send(Server.corrections.remove_lot(mill.id, Seen.of(shown_lot(mill).property)))
    for owner in [copy mill.ann, copy mill.bo] {
      expect owner.send(Server.properties.list()).is_empty()
      expect owner.send(Server.properties.one(mill.id)) fails e and e.kind is :not_found
    }
  })
}
