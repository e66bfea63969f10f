import calls { Seen }
import tasks
import test_tabs { css }
import server/scenarios { checkpoint, move_clock, stored_rows, wait }
import ./account { signed_in }
import ./corrections
import ./helpers {
  MillLane, plan_of, accepted, readings, suggested_for, table_rows, all_three, ask_all, cards,
  grant, mail_to, mill_lane, own_noes, owner_id, plan, rear_extension, recording, replan,
  requests_to, say_no, says, sell, shown_job, shown_lot, totals,
}
import ./filings
import ./jobs { Plan }
import ./letters
import ./main { play }
import ./people { agent, id_of }
import ./properties
import ./requests

with scenarios

// Everyone has been asked about the rear extension. Returns its id too.
fn all_asked() -> (MillLane, Text) {
  mill = mill_lane()
  id = rear_extension(mill)
  expect ask_all(mill, id) == 3
  wait(1m)  // for the mail
  (mill, id)
}

test "an owner declines two filings in one mail, and isn't asked about them again" with test_tabs {
  play(() => {
    (mill, id) = all_asked()
    _ = grant(mill, mill.bo, [:alteration], "2027-06-30")
    wait(1m)
    (tab, since) = (mill.bo.open_tab("/"), checkpoint())
    tab.click("Say no to Rear extension")
    tab.click("Send my no")
    expect says(tab, "Choose at least one filing.") and tab.count(css("dialog input")) == 2
    tab.click("Plumbing")
    tab.click("Electrical")
    tab.type("Reason (optional)", "é".repeat(301))
    tab.click("Send my no")
    expect says(tab, "Keep the reason to 300 characters.")
    tab.type("Reason (optional)", "Too noisy")
    tab.set_network(:lost_reply(1))
    tab.click("Send my no")
    wait(45s)
    expect tab.count(css(".request")) == 0 and totals(mill, id) == "1/3 0 0"
    expect mail_to("rita", since) is [text]
      and text.starts_with("bo, an owner of 12 Mill Lane, has said no.")
      and text.contains("Kinds of filing: Plumbing, Electrical")
      and text.contains("Reason: Too noisy")

    tab.close()
    wait(24h)
    office = mill.rita.open_tab("/filings/{mill.id}/{id}")
    expect office.texts(css(".declines .who, .declines small")) == [
      "bo · 1/3",
      "Electrical: Said no on Mar 1, 2027",
      "Too noisy",
      "bo · 1/3",
      "Plumbing: Said no on Mar 1, 2027",
      "Too noisy",
    ]
    expect office.texts(css(".to-ask .who")) == ["ann · 1/2", "cy · 1/6"]
    expect suggested_for(mill, id) == "ann cy"
    expect mill.rita.send(Server.requests.ask(mill.id, id, owner_id(mill, "bo"))) fails e
      and e.message == "There's nothing to ask bo about in this job."
    expect ask_all(mill, id) == 2
    expect ["ann", "bo", "cy"].map(name => mail_to(name, since).size) == [1, 0, 1]
  })
}

test "a request's mail and card are the same, whatever the other owners have answered" {
  play(() => {
    (mill, id) = all_asked()
    page = mill.cy.send(Server.properties.one(mill.id))
    for owner in [copy mill.ann, copy mill.bo] {
      match each("nothing", "granted", "declined") {
        "granted" => { _ = grant(mill, owner, all_three, "2027-06-30") }
        "declined" => say_no(mill, owner, id, all_three, reason: "Too noisy")
        else => {}
      }
    }

    wait(24h)
    since = checkpoint()
    _ = ask_all(mill, id)
    expect mill.cy.send(Server.properties.one(mill.id)).stake == page.stake
    expect mail_to("cy", since) is [text]
      and text.lines() == [
        "rita asks for your letter of authority, as an owner of 12 Mill Lane.",
        "",
        "Work: Rear extension",
        "Alteration filing, planned for 2027-03-15",
        "Plumbing filing, planned for 2027-04-15",
        "Electrical filing, planned for 2027-05-10",
        "",
        "It's your choice. You can grant a letter, say no to any of these, or do nothing.",
        "",
        "Sign in at https://app.example",
      ]
  })
}

test "what's typed in one job's no doesn't turn up in another's" with test_tabs {
  play(() => {
    (mill, _) = all_asked()
    other_plan = Plan { ..plan_of([(:plumbing, "2027-04-15")]), title: "Boiler" }
    expect ask_all(mill, mill.rita.send(Server.jobs.add(mill.id, other_plan))) == 3
    tab = mill.bo.open_tab("/")
    tab.click("Say no to Rear extension")
    tab.click("Plumbing")
    tab.type("Reason (optional)", "Too noisy")
    if each(true, false) { tab.click("Cancel") } else { tab.reload() }
    tab.click("Say no to Boiler")
    expect tab.value("Reason (optional)") == "" and not tab.is_checked("Plumbing")
  })
}

test "a no is for its kind in its job, even if the filing is removed and added again" {
  play(() => {
    (mill, id) = all_asked()
    say_no(mill, mill.bo, id, [:plumbing])
    kept: List<(FilingKind, Str)> = [(:alteration, "2027-03-15"), (:electrical, "2027-05-10")]
    replan(mill, id, kept)
    replan(mill, id, kept + [(:plumbing, "2027-06-01"), (:demolition, "2027-03-20")])
    expect cards(mill, mill.bo) == ["Alteration, Electrical"]
    expect say_no(mill, mill.bo, id, [:demolition]) fails e and e.kind is :invalid

    wait(24h)
    (since, bo_id) = (checkpoint(), owner_id(mill, "bo"))
    mill.rita.send(Server.requests.ask(mill.id, id, bo_id))
    expect cards(mill, mill.bo) == ["Alteration, Demolition, Electrical"]
    mill.rita.send(Server.requests.ask(mill.id, plan(mill, :plumbing, "2027-06-01"), bo_id))
    expect requests_to("bo", since) == ["Alteration, Demolition, Electrical", "Plumbing"]
  })
}

test "a no with too long a reason, or for anything that's not on the card, changes nothing" {
  play(() => {
    (mill, id) = all_asked()
    unasked_id = plan(mill, :plumbing, "2027-04-15")
    _ = grant(mill, mill.bo, [:alteration], "2027-06-30")
    say_no(mill, mill.bo, id, [:electrical, :electrical], reason: "é".repeat(300))
    wait(1m)
    (saved, since) = (stored_rows(table: "declines"), checkpoint())
    for (job_id, kind) in [
      (copy id, FilingKind.alteration),
      (copy id, FilingKind.electrical),
      (copy id, FilingKind.zoning),
      (unasked_id, FilingKind.plumbing),
      ("no such job", :plumbing),
    ] {
      expect say_no(mill, mill.bo, job_id, [:plumbing, kind]) fails e
        and e.message == "You can only say no to a filing that you're being asked about."
    }

    body = """
      \{"lot_id":"{mill.id}","job_id":"{id}","declined":["plumbing"],"reason":"{"x".repeat(301)}"}
      """
    expect mill.bo.post("/_calls/declines/add", body).contains("300 characters")
    expect saved.size == 1 and stored_rows(table: "declines") == saved
    expect cards(mill, mill.bo) == ["Plumbing"] and mail_to("rita", since).is_empty()
  })
}

test "a demoted or disabled agent isn't mailed a no, or that it's taken back" {
  play(() => {
    ((mill, id), admin) = (all_asked(), signed_in("admin"))
    if each(true, false) {
      admin.send(Server.people.set_role(id_of(admin, "rita"), :owner))
    } else {
      admin.send(Server.people.set_disabled(id_of(admin, "rita"), true))
    }

    since = checkpoint()
    say_no(mill, mill.bo, id, all_three)
    mill.bo.send(Server.declines.take_back(mill.id, id, :plumbing))
    expect mail_to("rita", since).is_empty() and cards(mill, mill.bo) == ["Plumbing"]
  })
}

test "noes are deleted with their job, however it ends" {
  play(() => {
    (mill, id) = all_asked()
    say_no(mill, mill.cy, id, all_three)
    expect stored_rows(table: "declines").size == 3
    match each("dropped", "recorded", "lot removed") {
      "dropped" => mill.rita.send(Server.jobs.drop(mill.id, id, Seen.of(shown_job(mill, id).plan)))
      "recorded" => {
        for owner in [copy mill.ann, copy mill.bo] {
          _ = grant(mill, owner, all_three, "2027-06-30")
        }

        for kind in all_three {
          expect stored_rows(table: "declines").size == 3
          _ = mill.rita.send(recording(mill, id, kind: kind))
        }
      }
      else =>
        mill.rita.send(Server.corrections.remove_lot(mill.id, Seen.of(shown_lot(mill).property)))
    }

    expect stored_rows(table: "declines").is_empty()
  })
}

test "an owner sees their noes while the job lasts, and takes one back" with test_tabs {
  play(() => {
    (mill, id) = all_asked()
    say_no(mill, mill.ann, id, [:plumbing, :electrical], reason: "Too noisy")
    _ = grant(mill, mill.ann, [:electrical], "2027-03-31")
    replan(mill, id, [(:alteration, "2027-03-15"), (:electrical, "2027-05-10")])
    wait(24h)
    (tab, since) = (mill.ann.open_tab("/properties/{mill.id}"), checkpoint())
    expect tab.texts(css(".declines small")) == [
      "Declined on Mar 1, 2027",
      "Too noisy",
      "Your letter still counts for this, through Mar 31, 2027.",
      "Declined on Mar 1, 2027",
      "Too noisy",
    ]

    tab.click("Take back your no to Rear extension, Electrical")
    expect own_noes(mill, mill.ann) == [:plumbing] and tab.count(css(".request p")) == 2
    expect mill.ann.send(Server.declines.take_back(mill.id, id, :electrical)) fails e
      and e.message == "You haven't declined that filing."
    expect mail_to("rita", since) is [text]
      and text.contains("has taken back a no")
      and text.contains("Kinds of filing: Electrical")

    mill.rita.send(Server.jobs.drop(mill.id, id, Seen.of(shown_job(mill, id).plan)))
    wait(15s)
    expect not says(tab, "Rear extension")
  })
}

test "nobody can decline for an owner, or take back their no" {
  play(() => {
    (mill, id) = all_asked()
    say_no(mill, mill.bo, id, [:plumbing])
    for other in [copy mill.rita, signed_in("admin"), agent("sam")] {
      expect say_no(mill, other, id, [:alteration]) fails e and e.kind is :not_found
    }

    for other in [copy mill.rita, signed_in("admin"), copy mill.cy] {
      expect other.send(Server.declines.take_back(mill.id, id, :plumbing)) fails e
        and e.kind is :not_found
    }

    expect own_noes(mill, mill.bo) == [:plumbing] and own_noes(mill, mill.ann).is_empty()
  })
}

test "noes, a request and a drop that race each happen whole, or are refused" {
  play(() => {
    (mill, id) = all_asked()
    say_no(mill, mill.cy, id, [:plumbing])
    wait(24h)
    declining = mill.bo.new_call(Server.declines.add(mill.id, id, all_three, ""))
    racers = [
      copy declining,
      declining,
      mill.cy.new_call(Server.declines.take_back(mill.id, id, :plumbing)),
      mill.rita.new_call(Server.requests.ask_all(mill.id, id)),
      mill.rita.new_call(Server.jobs.drop(mill.id, id, Seen.of(shown_job(mill, id).plan))),
    ]
    since = checkpoint()
    statuses = simulate(only: [], () => tasks.map_index(5, i => racers[i].send().status()))
    expect statuses.all(it => it < 500) and statuses[4] < 300
    expect statuses[0] >= 400 or statuses[1] >= 400
    expect mail_to("rita", since).size == statuses[..3].count(it => it < 300)
    expect requests_to("bo", since).all(it => it == "Alteration, Plumbing, Electrical")
    expect stored_rows(table: "declines").is_empty()
  })
}

// ## Advice

const short: Text = "Not enough"
const blocked: Text = "Out of reach"

test "a no from exactly half puts a filing out of reach, unless a letter sets it aside"
    with test_tabs {
  play(() => {
    (mill, id) = all_asked()
    say_no(mill, mill.ann, id, [:electrical])
    expect readings(mill, id) == [short, short, blocked, blocked]
    tab = mill.rita.open_tab("/")
    expect tab.texts(css(".stats dd")) == ["0", "0", "0", "1", "1"]
    expect table_rows(tab) == [
      "Rear extension | 12 Mill Lane | Alteration, Plumbing, Electrical | Mar 15, 2027 | 0 | Out of reach",
    ]
    tab.click("Rear extension")
    expect tab.texts(css(".job-status .badge, .verdict .badge")) == [blocked, short, short, blocked]
    expect says(
      tab,
      "The owners of 1/2 of the lot have said no, so you can't reach more than half.",
    )
    expect says(tab, "Letters from ann and bo would do it, apart from: Electrical.")
    expect tab.is_disabled("Record as filed: Electrical")

    letter_id = grant(mill, mill.ann, [:electrical], "2027-06-30")
    wait(15s)
    expect totals(mill, id) == "0 0 1/2" and readings(mill, id) == [short, short, short, short]
    expect tab.texts(css(".declines .badge")) == ["Set aside by their letter"]

    mill.ann.send(Server.letters.withdraw(mill.id, letter_id))
    wait(15s)
    expect readings(mill, id) == [short, short, blocked, blocked]
    expect tab.count(css(".declines li")) == 1 and tab.count(css(".declines .badge")) == 0

    since = checkpoint()
    mill.ann.send(Server.declines.take_back(mill.id, id, :electrical))
    expect mail_to("rita", since).size == 1 and readings(mill, id) == [short, short, short, short]
    expect cards(mill, mill.ann) == ["Alteration, Plumbing, Electrical"]
    expect tab.count(css(".declines")) == 0
  })
}

test "a blocked filing can be filed sooner, on the letter of the owner who said no" with test_tabs {
  set_time_limit(2m)
  play(() => {
    mill = mill_lane()
    id = rear_extension(mill)
    anns_letter = grant(mill, mill.ann, [:electrical], "2027-03-31")
    _ = grant(mill, mill.cy, [:electrical], "2027-03-31")
    expect ask_all(mill, id) == 3
    say_no(mill, mill.ann, id, [:electrical])
    expect totals(mill, id) == "0 0 0"
      and readings(mill, id) == [short, short, "File sooner", short]
    tab = mill.rita.open_tab("/filings/{mill.id}/{id}")
    expect says(
      tab,
      "through Mar 31, 2027. File by then, since the owners of 1/2 of the lot have said no.",
    )
    tab.close()

    is_in_time = each(true, false)
    move_clock(24h * if is_in_time { 30 } else { 31 })
    later = MillLane { ..mill, rita: signed_in("rita") }
    call = recording(later, id, kind: :electrical)
    if is_in_time {
      expect later.rita.send(Server.filings.one(mill.id, later.rita.send(call)))
          is :recorded(record)
        and "{record.filed_on} {record.authority.behind}" == "2027-03-31 2/3"
        and record.authority.owners[0].letter?.id == anns_letter
      expect says(later.rita.open_tab("/filings/{mill.id}/{id}"), "No longer in the job")
    } else {
      expect readings(later, id) == [short, short, blocked, blocked]
      expect later.rita.send(call) fails e and e.message.contains("total 0,")
    }
  })
}

test "a no speaks for what its owner holds, never passes on, and ends once they've sold it all"
    with test_tabs {
  play(() => {
    (mill, id) = all_asked()
    say_no(mill, mill.ann, id, all_three, reason: "Too noisy")
    expect readings(mill, id) == List.filled(4, blocked) and suggested_for(mill, id) == ""
    since = checkpoint()
    sell(mill, "ann", "di", "1/4")
    expect readings(mill, id) == List.filled(4, short) and suggested_for(mill, id) == "bo di"
    di = accepted("di", since)
    expect ask_all(mill, id) == 1 and cards(mill, di) == ["Alteration, Plumbing, Electrical"]
    expect own_noes(mill, di).is_empty() and not says(di.open_tab("/properties/{mill.id}"), "noisy")
    expect not mail_to("di", since).any(text => text.contains("noisy"))

    sell(mill, "bo", "ann", "1/4")
    expect readings(mill, id) == List.filled(4, blocked)
    sell(mill, "ann", "di", "1/2")
    sell(mill, "di", "ann", "1/4")
    shown = shown_job(mill, id)
    expect shown.declines.is_empty() and own_noes(mill, mill.ann).is_empty()
    expect shown.support.owners.all(owner => owner.to_ask.map(it => it.kind) == all_three)
    expect mill.ann.send(Server.declines.take_back(mill.id, id, :plumbing)) fails e
      and e.kind is :not_found
    say_no(mill, mill.ann, id, [:plumbing])
    expect own_noes(mill, mill.ann) == [:plumbing]
  })
}
