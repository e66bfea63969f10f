// Renewing an invitation with a request or a transfer. reset.tests and ways_in.tests have the form.
import test_tabs
import server/scenarios { checkpoint, wait }
import ./account { signed_in }
import ./helpers {
  accepted, holdings_in, mail_to, mill_lane, owner_id, plan, record_deed, sale, says, sell,
  table_rows,
}
import ./main { play }
import ./people
import ./requests
import ./transfers { Deed }

with scenarios

test "asking an owner who has never signed in sends them a fresh invitation" {
  play(() => {
    mill = mill_lane()
    sell(mill, "bo", "di", "1/3")
    wait(1h)
    since = checkpoint()
    mill.rita.send(
      Server.requests.ask(mill.id, plan(mill, :zoning, "2027-04-15"), owner_id(mill, "di"))
    )
    expect mail_to("di", since).count(text => text.contains("/reset#")) == 1
  })
}

test "an agent can't bring back an invitation to be an agent or an admin" {
  play(() => {
    (mill, role) = (mill_lane(), each(Role.agent, Role.admin))
    signed_in("admin").send(Server.people.invite("eve", "eve@example.com", role))
    wait(200h)
    since = checkpoint()
    sell(mill, "bo", "eve", "1/3")
    expect mail_to("eve", since) is [news] and news.starts_with("rita has recorded a transfer")
    mill.rita.send(
      Server.requests.ask(mill.id, plan(mill, :zoning, "2027-04-15"), owner_id(mill, "eve"))
    )
    expect mail_to("eve", since) is [_, text] and text.starts_with("rita asks for your letter")
  })
}

test "a seller whose invitation has expired gets a fresh one with the mail" with test_tabs {
  play(() => {
    mill = mill_lane()
    record_deed(mill, Deed { ..sale(mill, "ann", "ed", "1/4"), kind: :gift })
    wait(216h)
    since = checkpoint()
    sell(mill, "ed", "bo", "1/8")
    mails = mail_to("ed", since)
    expect mails.size == 2 and holdings_in(mails) == ["1/8"]
    tab = accepted("ed", since).open_tab("/")
    expect says(tab, "Your share is 1/8")
    tab.click("12 Mill Lane")
    expect table_rows(tab) == [
      "Sale | ed | bo | 1/8 | Mar 1, 2027 | Mar 10, 2027",
      "Gift | ann | ed | 1/4 | Mar 1, 2027 | Mar 1, 2027",
    ]
  })
}

test "a transfer doesn't renew an invitation to be an agent or an admin, for either side" {
  role = each(Role.agent, Role.admin)
  play(() => {
    mill = mill_lane()
    signed_in("admin").send(Server.people.invite("ed", "ed@example.com", role))
    wait(216h)
    since = checkpoint()
    sell(mill, "ann", "ed", "1/4")
    sell(mill, "ed", "bo", "1/8")
    mails = mail_to("ed", since)
    expect mails.size == 2 and holdings_in(mails) == ["1/4", "1/8"]
  })
}
