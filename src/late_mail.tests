// Mail can arrive in any order, so each has to make sense whenever it's read.
import server/scenarios { checkpoint, set_peer, wait }
import ./helpers { grant, mail_to, mill_lane, sell, undo }
import ./letters
import ./main { play }

with scenarios

// Waits until the next whole hour or minute, say, and returns that time in ms.
fn wait_for_round(period: Duration) -> Int {
  at = (checkpoint().at / period.ms() + 1) * period.ms()
  wait(Duration.from_ms(at - checkpoint().at))
  at
}

// The first is done at 10:00:00, while the relay defers all mail. It's back for the second, at
// 10:00:20, whose mail then comes first.
fn across_an_outage(first: fn(), second: fn()) {
  set_peer("smtp", :status(451))
  _ = wait_for_round(1h)
  first()
  _ = wait_for_round(20s)
  set_peer("smtp", :ok)
  second()
  wait(15m)
}

test "a sale's mail and its undo's each say when they were, and what their reader then held" {
  (sold, anns_rest, bos_total) = each(("1/2", "none", "5/6"), ("1/4", "1/4", "7/12"))
  play(() => {
    mill = mill_lane()
    _ = grant(mill, mill.ann, [:zoning], "2027-06-30")
    wait(30s)
    since = checkpoint()
    across_an_outage(() => sell(mill, "ann", "bo", sold), () => undo(mill))

    opening = "rita has recorded a transfer of a share of 12 Mill Lane (Parcel of 12 Mill Lane)."
    sale = """
      {opening}

      Kind of transfer: Sale
      From: ann
      To: bo
      Share of the whole lot: {sold}
      Date of the deed: 2027-03-01
      Recorded: 2027-03-01 at 10:00:00 UTC

      Just after this transfer, you held
      """
    undoing = """
      {opening} It undoes the transfer that was recorded on 2027-03-01 at 10:00:00 UTC.

      Kind of transfer: Correction
      From: bo
      To: ann
      Share of the whole lot: {sold}
      Date of the deed: 2027-03-01
      Recorded: 2027-03-01 at 10:00:20 UTC

      Just after this transfer, you held
      """
    news = if anns_rest == "none" {
      "The undone transfer had left you with none of it, so any letters and noes of yours from before then stay ended."
    } else {
      "Your letter of authority then spoke for this larger share."
    }

    closing = "\n\nSign in at https://app.example\n"
    expect mail_to("ann", since)
      == ["{undoing} 1/2 of the lot. {news}{closing}", "{sale} {anns_rest} of the lot.{closing}"]
    expect mail_to("bo", since)
      == ["{undoing} 1/3 of the lot.{closing}", "{sale} {bos_total} of the lot.{closing}"]
  })
}

test "the mail about a letter's granting, and that about its withdrawal, each say when" {
  play(() => {
    (mill, since) = (mill_lane(), checkpoint())
    across_an_outage(
      () => _ = grant(mill, mill.cy, [:zoning], "2027-06-30"),
      () => mill.cy.send(Server.letters.withdraw(mill.id, helpers.shown_lot(mill).letters[0].id)),
    )

    expect mail_to("rita", since) is [withdrawal, granting]
      and granting.starts_with("cy has granted")
      and granting.contains("When: 2027-03-01 at 10:00:00 UTC\n")
      and withdrawal.starts_with("cy has withdrawn")
      and withdrawal.contains("When: 2027-03-01 at 10:00:20 UTC\n")
  })
}
