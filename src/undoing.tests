// Undoing a lot's latest transfer.
import calls { Edit, Seen }
import tasks
import test_tabs { BrowserTab, css }
import server/scenarios { TestClient, checkpoint, kill, start, wait }
import ./account { signed_in }
import ./corrections
import ./helpers {
  MillLane, accepted, ask_all, day, grant, mail_to, mill_lane, own_noes, own_page, owner_id, plan,
  readings, record_deed, recording, sale, say_no, says, sell, shares, shown_lot, suggested_for,
  table_rows, totals, transfers_tab, undo, undoing,
}
import ./main { play, play_in }
import ./ownership { Name }
import ./people
import ./people { agent }
import ./transfers { Deed }

with scenarios

const first_shares = "ann 1/2, bo 1/3, cy 1/6"

// Returns the job's id too.
fn with_zoning_job() -> (MillLane, Text) {
  mill = mill_lane()
  id = plan(mill, :zoning, "2027-04-15")
  (mill, id)
}

fn make_the_mistake(mill: MillLane) {
  record_deed(mill, Deed { ..sale(mill, "ann", "bo", "1/4"), dated: day("2027-02-20") })
}

fn standing(mill: MillLane, id: Str) -> Text { "{totals(mill, id)} {readings(mill, id)[0]}" }

test "an undo puts the shares and the job back, and both sides are mailed" {
  play(() => {
    (mill, id) = with_zoning_job()
    for owner in [copy mill.ann, copy mill.cy] { _ = grant(mill, owner, [:zoning], "2027-06-30") }
    expect standing(mill, id) == "2/3 Ready to file"
    make_the_mistake(mill)
    expect standing(mill, id) == "5/12 Not enough"

    wait(30s)
    since = checkpoint()
    undo(mill)
    expect shares(mill) == first_shares and standing(mill, id) == "2/3 Ready to file"
    facts = """
      rita has recorded a transfer of a share of 12 Mill Lane (Parcel of 12 Mill Lane). It undoes the transfer that was recorded on 2027-03-01 at 09:00:00 UTC.

      Kind of transfer: Correction
      From: bo
      To: ann
      Share of the whole lot: 1/4
      Date of the deed: 2027-02-20
      Recorded: 2027-03-01 at 09:00:30 UTC
      """
    news = "Your letter of authority then spoke for this larger share."
    closing = "Sign in at https://app.example"
    expect mail_to("ann", since)
      == ["{facts}\n\nJust after this transfer, you held 1/2 of the lot. {news}\n\n{closing}\n"]
    expect mail_to("bo", since)
      == ["{facts}\n\nJust after this transfer, you held 1/3 of the lot.\n\n{closing}\n"]
    expect mail_to("cy", since).is_empty()
  })
}

test "a no speaks for the share that's given back, and a letter granted meanwhile stands" {
  play(() => {
    (mill, id) = with_zoning_job()
    _ = ask_all(mill, id)
    say_no(mill, mill.ann, id, [:zoning])
    expect standing(mill, id) == "0 Out of reach"
    make_the_mistake(mill)
    expect standing(mill, id) == "0 Not enough"
    _ = grant(mill, mill.cy, [:zoning], "2027-06-30")
    undo(mill)
    expect standing(mill, id) == "1/6 Out of reach"
  })
}

test "only the lot's agent can undo, only the latest transfer, and only once" {
  play(() => {
    (mill, sam) = (mill_lane(), agent("sam"))
    expect undo(mill) fails e and e.message == "There's no transfer that can be undone."
    make_the_mistake(mill)
    out_of_date = undoing(mill)
    record_deed(mill, Deed { ..sale(mill, "cy", "bo", "1/12"), kind: :gift })
    wait(30s)

    (call, was, since) = (undoing(mill), shown_lot(mill), checkpoint())
    expect mill.rita.send(out_of_date) fails e and e.message.starts_with("Another transfer")
    expect mill.cy.send(call) fails e and e.kind is :forbidden
    expect sam.send(call) fails e and e.kind is :not_found
    expect signed_in("admin").send(call) fails e and e.kind is :not_found
    expect shown_lot(mill) == was
    expect ["ann", "bo", "cy"].flat_map(name => mail_to(name, since)).is_empty()

    mill.rita.send(call)
    expect mill.rita.send(call) fails e and e.message.starts_with("Another transfer")
    expect undo(mill) fails e and e.message == "There's no transfer that can be undone."
    expect shares(mill) == "bo 7/12, ann 1/4, cy 1/6"
    expect ["ann", "bo", "cy"].map(name => mail_to(name, since).size) == [0, 1, 1]
  })
}

test "of three undos and a sale that are sent at once, one is recorded" {
  place_of_sale = each(0, 3)
  play(() => {
    mill = mill_lane()
    make_the_mistake(mill)
    wait(30s)
    (call, since) = (undoing(mill), checkpoint())
    selling = Server.transfers.record(mill.id, Seen.of(1), sale(mill, "bo", "ann", "1/12"))
    replies =
      tasks.map_index(4, i => mill.rita.post_call(if i == place_of_sale { selling } else { call }))
    expect replies.count(reply => reply.contains("Another transfer has just been recorded.")) == 3
    is_sold = replies[place_of_sale].status() < 300
    expect shares(mill) == if is_sold { "bo 1/2, ann 1/3, cy 1/6" } else { first_shares }
    expect mail_to("ann", since).size == 1 and mail_to("bo", since).size == 1
  })
}

test "an old correction by hand can be undone, under the names that the lot now has" {
  play(() => {
    mill = mill_lane()
    record_deed(mill, Deed { ..sale(mill, "ann", "bo", "1/4"), kind: :correction })
    for (name, corrected) in [("ann", "Anne"), ("bo", "Beau")] {
      change: Edit<Name> = Edit.of(name, corrected)
      _ = mill.rita.send(Server.corrections.set_owner_name(mill.id, owner_id(mill, name), change))
    }

    wait(120h)
    undo(mill)
    expect shares(mill) == "Anne 1/2, Beau 1/3, cy 1/6"
    expect shown_lot(mill).transfers.map(it => "{it.seller} {it.buyer} {it.dated}")
      == ["ann bo 2027-03-01", "Beau Anne 2027-03-01"]
  })
}

test "an undo is refused while it would give a share to a disabled account" {
  play(() => {
    (mill, admin) = (mill_lane(), signed_in("admin"))
    cys_id = owner_id(mill, "cy")
    sell(mill, "cy", "bo", "1/6")
    admin.send(Server.people.set_disabled(cys_id, true))
    wait(30s)
    since = checkpoint()
    expect undo(mill) fails e
      and e.message.starts_with("The account of cy@example.com is disabled.")
    expect shares(mill) == "ann 1/2, bo 1/2"
    expect mail_to("bo", since).is_empty() and mail_to("cy", since).is_empty()

    admin.send(Server.people.set_disabled(cys_id, false))
    undo(mill)
    expect shares(mill) == first_shares
  })
}

test "an undo waits for the deed's day, if the office has moved to where that hasn't come" {
  play(() => {
    mill = mill_lane()
    sell(mill, "ann", "bo", "1/4")
    kill()
    start(["TIME_ZONE=Pacific/Honolulu"])
    expect undo(mill) fails e and e.kind is :invalid
    wait(1h)
    undo(mill)
    expect shares(mill) == first_shares
  })
}

// ## The screens

const undone_rows: List<Text> = [
  "Correction | bo | ann | 1/4 | Feb 20, 2027 | ",
  "Sale Undone | ann | bo | 1/4 | Feb 20, 2027 | ",
]

test "the agent confirms an undo, and the mistake is marked in her list and both of theirs"
    with test_tabs {
  play(() => {
    mill = mill_lane()
    make_the_mistake(mill)
    tab = transfers_tab(mill)
    tab.click("Undo")
    expect says(tab, "Undo the transfer of 1/4 from ann to bo?")
    expect not says(tab, "was left with no share")
    tab.click("Cancel")
    expect table_rows(tab) == ["Sale | ann | bo | 1/4 | Feb 20, 2027 | Undo"]

    tab.click("Undo")
    tab.click("Undo transfer")
    expect says(tab, "The transfer is undone.")
    expect table_rows(tab) == undone_rows and shares(mill) == first_shares
    for owner in [copy mill.ann, copy mill.bo] {
      expect table_rows(own_page(mill, owner)) == undone_rows.map(row => "{row}Mar 1, 2027")
    }

    expect says(own_page(mill, mill.cy), "No share has been transferred to or from you.")
  })
}

test "a newcomer whose purchase is undone owns nothing, and can read both transfers"
    with test_tabs {
  play(() => {
    (mill, id) = with_zoning_job()
    since = checkpoint()
    sell(mill, "ann", "di", "1/4")
    di = accepted("di", since)
    _ = grant(mill, di, [:zoning], "2027-06-30")
    expect totals(mill, id) == "1/4"

    undo(mill)
    expect shares(mill) == first_shares and totals(mill, id) == "0"
    expect suggested_for(mill, id) == "ann bo"
    tab = own_page(mill, di)
    expect says(tab, "You no longer own a share of this lot.")
    expect tab.texts(css(".letters .badge")) == ["Ended by transfer"]
    expect table_rows(tab) == [
      "Correction | di | ann | 1/4 | Mar 1, 2027 | Mar 1, 2027",
      "Sale Undone | ann | di | 1/4 | Mar 1, 2027 | Mar 1, 2027",
    ]
  })
}

test "only the latest transfer has the button, and none does after an undo" with test_tabs {
  play(() => {
    mill = mill_lane()
    make_the_mistake(mill)
    record_deed(mill, Deed { ..sale(mill, "cy", "bo", "1/12"), kind: :gift })
    (tab, mistake) = (transfers_tab(mill), "Sale | ann | bo | 1/4 | Feb 20, 2027 | ")
    expect table_rows(tab) == ["Gift | cy | bo | 1/12 | Mar 1, 2027 | Undo", mistake]
    tab.click("Undo")
    tab.click("Undo transfer")
    expect table_rows(tab) == [
      "Correction | bo | cy | 1/12 | Mar 1, 2027 | ",
      "Gift Undone | cy | bo | 1/12 | Mar 1, 2027 | ",
      mistake,
    ]
    expect table_rows(own_page(mill, mill.ann)) == ["{mistake}Mar 1, 2027"]
  })
}

test "a transfer that's recorded while she's confirming stops the undo" with test_tabs {
  is_sent_first = each(false, true)
  play(() => {
    mill = mill_lane()
    make_the_mistake(mill)
    tab = transfers_tab(mill)
    tab.click("Undo")
    if is_sent_first {
      tab.set_network(:late_request(5s))
      tab.click("Undo transfer")
    }

    sell(mill, "cy", "bo", "1/12")
    wait(8s)
    expect not tab.is_visible("Undo transfer")
    expect says(
      tab,
      if is_sent_first {
        "Another transfer has just been recorded."
      } else {
        "This page changed before you could answer"
      },
    )
    expect shares(mill) == "bo 2/3, ann 1/4, cy 1/12"
  })
}

// An undo is no exception to the rule that a letter or a no never comes back.
test "a seller who was left with nothing gets back their share, and not their letters or noes"
    with test_tabs {
  play(() => {
    (mill, id) = with_zoning_job()
    _ = plan(mill, :plumbing, "2027-04-15")
    _ = ask_all(mill, id)
    say_no(mill, mill.ann, id, [:zoning])
    for owner in [copy mill.ann, copy mill.cy] { _ = grant(mill, owner, [:plumbing], "2027-06-30") }
    expect job_rows(mill) == ["0 Out of reach", "2/3 Ready to file"]
    sell(mill, "ann", "bo", "1/2")

    tab = transfers_tab(mill)
    tab.click("Undo")
    expect says(tab, "ann was left with no share, which ended any letter or no of theirs for good")
    tab.click("Undo transfer")
    expect shares(mill) == first_shares and own_noes(mill, mill.ann).is_empty()
    expect job_rows(mill) == ["0 Not enough", "1/6 Not enough"]
    expect own_page(mill, mill.ann).texts(css(".letters .badge")) == ["Ended by transfer"]

    _ = grant(mill, mill.ann, [:plumbing], "2027-06-30")
    expect job_rows(mill) == ["0 Not enough", "2/3 Ready to file"]
  })
}

fn job_rows(mill: MillLane) -> List<Text> {
  shown_lot(mill).jobs.map(job => "{job.behind} {job.readiness.label}")
}

// The record's total, and whether it warns of a late transfer.
fn record_reads(mill: MillLane, id: Str) -> (Text, Bool) {
  tab = mill.rita.open_tab("/filings/{mill.id}/{id}")
  (tab.texts(css(".sum b")).join(" "), says(tab, "was only recorded after it"))
}

test "a record stops warning of a mistake that's made and undone after it" with test_tabs {
  play(() => {
    (mill, id) = with_zoning_job()
    for owner in [copy mill.ann, copy mill.cy] { _ = grant(mill, owner, [:zoning], "2027-06-30") }
    _ = mill.rita.send(recording(mill, id))
    make_the_mistake(mill)
    expect record_reads(mill, id) == ("2/3", true)
    undo(mill)
    expect record_reads(mill, id) == ("2/3", false)
  })
}

test "a record that counted a mistake keeps its total, and warns of the undoing" with test_tabs {
  play(() => {
    (mill, id) = with_zoning_job()
    _ = grant(mill, mill.bo, [:zoning], "2027-06-30")
    make_the_mistake(mill)
    _ = mill.rita.send(recording(mill, id))
    expect record_reads(mill, id) == ("7/12", false)
    undo(mill)
    expect record_reads(mill, id) == ("7/12", true)
    expect totals(mill, plan(mill, :zoning, "2027-04-15")) == "1/3"
  })
}
