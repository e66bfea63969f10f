// late_mail.tests has the mail that arrives out of order.
import server/scenarios { checkpoint, kill, set_peer, start, wait }
import ./helpers { day, grant, holdings_in, mail_to, mill_lane, record_deed, sale, sell }
import ./main { play }
import ./transfers { Deed, borrow_a_majority }

with scenarios

test "an agent can't borrow a majority without its owners being mailed" {
  play(() => {
    (mill, since) = (mill_lane(), checkpoint())
    borrow_a_majority(mill)
    expect holdings_in(mail_to("ann", since)) == ["1/10", "1/2"]
    expect holdings_in(mail_to("bo", since)) == ["2/15", "1/3"]
    expect mail_to("cy", since).is_empty()
  })
}

test "a buyer is told that their letter speaks for more, and the seller isn't" {
  has_granted = each(true, false)
  play(() => {
    mill = mill_lane()
    if has_granted { _ = grant(mill, mill.cy, [:alteration], "2027-06-30") }
    since = checkpoint()
    record_deed(mill, Deed { ..sale(mill, "bo", "cy", "1/3"), dated: day("2027-02-10") })
    facts = """
      rita has recorded a transfer of a share of 12 Mill Lane (Parcel of 12 Mill Lane).

      Kind of transfer: Sale
      From: bo
      To: cy
      Share of the whole lot: 1/3
      Date of the deed: 2027-02-10
      Recorded: 2027-03-01 at 09:00:00 UTC
      """
    news = if has_granted {
      " Your letter of authority then spoke for this larger share."
    } else {
      ""
    }

    closing = "Sign in at https://app.example"
    expect mail_to("cy", since)
      == ["{facts}\n\nJust after this transfer, you held 1/2 of the lot.{news}\n\n{closing}\n"]
    expect mail_to("bo", since)
      == ["{facts}\n\nJust after this transfer, you held none of the lot.\n\n{closing}\n"]
  })
}

test "a transfer's mail outlasts a restart, and a relay that's down for days" {
  play(() => {
    (mill, since) = (mill_lane(), checkpoint())
    set_peer("smtp", :down)
    sell(mill, "ann", "bo", "1/2")
    kill()
    start([])
    wait(100h)
    set_peer("smtp", :ok)
    wait(15m)
    expect holdings_in(mail_to("ann", since) + mail_to("bo", since)) == ["none", "5/6"]
  })
}
