import test_tabs { BrowserTab, css }
import server/scenarios { wait }
import ./helpers {
  all_three, another_lot, ask_all, grant, mill_lane, plan, plan_job, plan_of, rear_extension,
  recording, replan, say_no, says, sell, shown_job, shown_lot, suggested_for, table_rows, totals,
}
import ./filings
import ./letters
import ./main { play }
import ./people { agent }

with scenarios

test "only the lot's agent can plan a job, or see, change or drop one" {
  play(() => {
    mill = mill_lane()
    (id, planned) = (plan(mill, :zoning, "2027-04-15"), plan_of([(:zoning, "2027-04-15")]))
    change = Edit.of(planned, plan_of([(:demolition, "2027-04-15")]))
    for (other, refusal) in [
      (copy mill.ann, "Only a permit agent can do that."),
      (agent("sam"), "You have no such lot."),
    ] {
      expect other.post_call(Server.jobs.add(mill.id, planned)).contains(refusal)
      expect other.post_call(Server.filings.one(mill.id, id)).contains(refusal)
      expect other.post_call(Server.jobs.update(mill.id, id, change)).contains(refusal)
      expect other.post_call(Server.jobs.drop(mill.id, id, Seen.of(planned))).contains(refusal)
    }
  })
}

test "a filing can't be planned for the past, or moved there" {
  play(() => {
    mill = mill_lane()
    expect plan(mill, :zoning, "2027-02-28") fails e
      and e.message == "That date has already passed."
    id = plan(mill, :zoning, "2027-03-01")
    expect replan(mill, id, [(:zoning, "2027-02-28")]) fails e and e.kind is :invalid
  })
}

test "a job with no filings, two of a kind or a new one in the past is refused" {
  play(() => {
    mill = mill_lane()
    id = plan(mill, :plumbing, "2027-04-15")
    was = shown_job(mill, id)
    refused: List<(List<(FilingKind, Str)>, Str)> = [
      ([], "A job needs at least one filing."),
      (
        [(:plumbing, "2027-04-15"), (:plumbing, "2027-06-01")],
        "A job can only have one filing of each kind.",
      ),
      ([(:plumbing, "2027-04-15"), (:zoning, "2027-02-28")], "That date has already passed."),
    ]
    for (planned, reason) in refused {
      expect plan_job(mill, planned) fails e and e.message == reason
      expect replan(mill, id, planned) fails e and e.message == reason
    }

    expect shown_job(mill, id) == was and shown_lot(mill).jobs.size == 1
  })
}

test "a job with an overdue filing can still be changed, and can have all six kinds" {
  play(() => {
    mill = mill_lane()
    id = plan(mill, :zoning, "2027-03-01")
    wait(48h)
    replan(
      mill,
      id,
      FilingKind.all.map(it => (it, if it is :zoning { "2027-03-01" } else { "2027-04-01" })),
    )
    expect shown_lot(mill).jobs is [row]
      and row.is_overdue
      and row.kinds == "Zoning, Alteration, New building, Demolition, Electrical, Plumbing"
  })
}

test "a job's filings are recorded one by one, and its link then opens the last record" {
  play(() => {
    mill = mill_lane()
    id = rear_extension(mill)
    for owner in [copy mill.ann, copy mill.cy] { _ = grant(mill, owner, all_three, "2027-06-30") }
    first = recording(mill, id, kind: :electrical)
    expect mill.rita.send(first) != id
    expect mill.rita.send(first) fails e and e.message == "That filing is no longer planned."
    expect mill.rita.send(recording(mill, id, kind: :alteration)) != id
    expect mill.rita.send(recording(mill, id, kind: :plumbing)) == id
    expect mill.rita.send(Server.filings.one(mill.id, id)) is :recorded(last)
      and last.kind is :plumbing
    expect shown_lot(mill).jobs.is_empty() and shown_lot(mill).filings.size == 3
  })
}

// ## Through the page

fn verdict(tab: BrowserTab) -> List<Text> {
  tab.texts(css(".verdict p, .verdict .badge, .suggestion"))
}

test "the total, the bar and the owners to ask follow each letter and sale" with test_tabs {
  play(() => {
    mill = mill_lane()
    tab = mill.rita.open_tab("/filings/{mill.id}/{plan(mill, :zoning, "2027-04-15")}")
    expect verdict(tab) == [
      "None of the lot is behind you on Apr 15, 2027",
      "Not enough",
      "You need more than half.",
      "Letters from ann and bo would do it.",
    ]
    expect not tab.is_visible("Would be enough")

    _ = grant(mill, mill.ann, [:zoning], "2027-06-30")
    wait(15s)
    expect verdict(tab) == [
      "1/2 of the lot (50%) is behind you on Apr 15, 2027",
      "Not enough",
      "Exactly half isn't enough.",
      "A letter from bo would do it.",
    ]
    expect tab.texts(css(".to-ask .who")) == ["bo · 1/3", "cy · 1/6"]
    expect tab.count(css(".to-ask .badge.primary")) == 2

    _ = grant(mill, mill.cy, [:zoning], "2027-05-31")
    wait(15s)
    expect verdict(tab) == [
      "2/3 of the lot (about 66.7%) is behind you on Apr 15, 2027",
      "Ready to file",
      "That's more than half, and the letters keep it so through May 31, 2027.",
    ]
    expect tab.is_visible("Not needed") and not tab.is_visible("Would be enough")

    sell(mill, "ann", "di", "1/4")
    wait(15s)
    expect tab.texts(css(".total strong")) == ["5/12"]
    expect tab.texts(css(".backers .who")) == ["ann · 1/4", "cy · 1/6"]
    expect tab.texts(css(".to-ask .who")) == ["bo · 1/3", "di · 1/4"]
    expect tab.texts(css(".segment small")) == ["ann", "cy", "bo", "di"]
    expect tab.texts(css(".segment.behind b")) == ["1/4", "1/6"]
    expect tab.attribute(css(".segment:first-child"), "style") == "width: 25%;"
  })
}

test "once all of the owners have granted, or all have said no, there's nobody left to ask"
    with test_tabs {
  all_agree = each(true, false)
  play(() => {
    mill = mill_lane()
    id = plan(mill, :zoning, "2027-04-15")
    if not all_agree { _ = ask_all(mill, id) }
    for owner in [copy mill.ann, copy mill.bo, copy mill.cy] {
      if all_agree {
        _ = grant(mill, owner, [:zoning], "2027-06-30")
      } else {
        say_no(mill, owner, id, [:zoning])
      }
    }

    tab = mill.rita.open_tab("/filings/{mill.id}/{id}")
    if all_agree {
      expect verdict(tab)[..2] == ["All of the lot is behind you on Apr 15, 2027", "Ready to file"]
    } else {
      expect verdict(tab)[1..] == [
        "Out of reach",
        "The owners of all of the lot have said no, so you can't reach more than half.",
      ]
    }

    expect says(tab, "There's nobody left to ask.") and tab.is_disabled("Ask all")
  })
}

test "of five equal owners, the first three by name are suggested" with test_tabs {
  play(() => {
    fifths = ["ed", "di", "cy", "bo", "ann"].map(name => (name, "1/5"))
    oak = another_lot(mill_lane(), "3 Oak Row", fifths)
    id = plan(oak, :zoning, "2027-04-15")
    expect suggested_for(oak, id) == "ann bo cy"
    tab = oak.rita.open_tab("/filings/{oak.id}/{id}")
    expect tab.texts(css(".suggestion")) == ["Letters from the 3 suggested owners would do it."]
  })
}

test "an agent plans a filing, is told to file sooner, moves it and drops it" with test_tabs {
  play(() => {
    mill = mill_lane()
    _ = grant(mill, mill.ann, [:plumbing], "2027-06-30")
    _ = grant(mill, mill.bo, [:plumbing], "2027-03-31")
    tab = mill.rita.open_tab("/lots/{mill.id}")
    tab.click("Plan a job")
    tab.type("Work", "New boiler")
    tab.click("Remove Alteration")
    tab.click("Add Plumbing")
    tab.type("Plumbing: day to file", "2027-04-01")
    tab.click("Plan job")
    expect verdict(tab)[1..] == [
      "File sooner",
      "You have more than half today, but only through Mar 31, 2027. File by then, or ask for longer letters.",
      "A letter from bo would do it.",
    ]
    expect tab.is_visible("Plumbing: Letter ends too soon, on Mar 31, 2027")

    tab.click("Change")
    tab.type("Plumbing: day to file", "2027-03-31")
    tab.click("Save")
    tab.visit("/lots/{mill.id}?tab=planned")
    expect table_rows(tab) == ["New boiler | Plumbing | Mar 31, 2027 | 5/6 | Ready to file"]

    tab.click("New boiler")
    tab.click("Drop")
    tab.click("Drop job")
    tab.click("Planned")
    expect tab.is_visible("No job is planned.")
  })
}

test "an agent plans three filings, retitles the job, and swaps one for another" with test_tabs {
  play(() => {
    mill = mill_lane()
    _ = grant(mill, mill.bo, [:alteration, :plumbing], "2027-06-30")
    tab = mill.rita.open_tab("/lots/{mill.id}")
    tab.click("Plan a job")
    tab.type("Work", "Rear extension")
    tab.click("Remove Alteration")
    tab.click("Plan job")
    expect says(tab, "A job needs at least one filing.")
    for (kind, on) in [("Electrical", "05-10"), ("Alteration", "03-15"), ("Plumbing", "04-15")] {
      tab.click("Add {kind}")
      tab.type("{kind}: day to file", "2027-{on}")
    }

    expect not tab.is_visible("Add Plumbing")
    tab.click("Plan job")
    expect tab.texts(css(".verdict h2, .total strong"))
      == ["Alteration", "1/3", "Plumbing", "1/3", "Electrical", "None"]
    expect tab.texts(css(".segment.behind small")) == ["bo", "bo"]

    tab.click("Change")
    tab.type("Work", "New wing")
    tab.click("Remove Alteration")
    tab.click("Add Demolition")
    tab.type("Demolition: day to file", "2027-06-01")
    tab.type("Electrical: day to file", "2027-04-01")
    tab.click("Save")
    tab.visit("/")
    expect table_rows(tab) == [
      "New wing | 12 Mill Lane | Electrical, Plumbing, Demolition | Apr 1, 2027 | 0 | Not enough",
    ]
  })
}

test "each filing needs its own majority, and a record outlasts its job" with test_tabs {
  play(() => {
    mill = mill_lane()
    id = rear_extension(mill)
    _ = grant(mill, mill.ann, all_three, "2027-04-30")
    bos_letter = grant(mill, mill.bo, all_three, "2027-06-30")
    tab = mill.rita.open_tab("/filings/{mill.id}/{id}")
    expect tab.texts(css(".total strong")) == ["5/6", "5/6", "1/3"]
    expect tab.texts(css(".job-status .badge")) == ["File sooner"]
    expect tab.texts(css(".to-ask .who, .to-ask .badge, .to-ask small")) == [
      "ann · 1/2",
      "Suggested",
      "Would be enough",
      "Electrical: Letter ends too soon, on Apr 30, 2027",
      "cy · 1/6",
      "Alteration, Plumbing, Electrical: No letter in force",
    ]

    tab.click("Record as filed: Plumbing")
    tab.type("Application number", "B-1042")
    tab.click("Record filing")
    expect says(tab, "The plumbing filing is recorded.")
    expect tab.texts(css(".verdict h2")) == ["Alteration", "Electrical"]

    mill.bo.send(Server.letters.withdraw(mill.id, bos_letter))
    wait(15s)
    expect totals(mill, id) == "1/2 0" and tab.is_disabled("Record as filed: Alteration")
    expect mill.rita.send(recording(mill, id, kind: :alteration)) fails e
      and e.message.contains("total 1/2,")

    tab.click("Drop")
    tab.click("Drop job")
    tab.click("Recorded")
    expect table_rows(tab) == ["Rear extension | Plumbing | B-1042 | Mar 1, 2027 | 5/6"]
    tab.click("Rear extension")
    expect tab.texts(css(".sum b")) == ["5/6"] and shown_lot(mill).jobs.is_empty()
  })
}
