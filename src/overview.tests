import test_tabs { css }
import server/scenarios { wait }
import ./helpers {
  ask_all, grant, mill_lane, new_lot, plan, readings, rear_extension, replan, say_no, says, sell,
  table_rows,
}
import ./lots
import ./main { play }
import ./people { agent }

with scenarios

test "the overview counts and lists the jobs, soonest first" with test_tabs {
  play(() => {
    mill = mill_lane()
    _ = grant(mill, mill.ann, [:zoning, :plumbing], "2027-06-30")
    _ = grant(mill, mill.bo, [:zoning], "2027-04-30")
    for day in ["2027-05-02", "2027-05-01", "2027-03-01"] { _ = plan(mill, :zoning, day) }
    wait(24h)
    tab = mill.rita.open_tab("/")
    expect tab.texts(css(".stats dd")) == ["1", "2", "0", "0", "1"]
    expect table_rows(tab) == [
      "Rear extension | 12 Mill Lane | Zoning | Mar 1, 2027 (overdue) | 5/6 | Ready to file",
      "Rear extension | 12 Mill Lane | Zoning | May 1, 2027 | 1/2 | File sooner",
      "Rear extension | 12 Mill Lane | Zoning | May 2, 2027 | 1/2 | File sooner",
    ]
  })
}

test "the overview warns of a letter that ends within 30 days, unless it's renewed" with test_tabs {
  play(() => {
    mill = mill_lane()
    _ = grant(mill, mill.ann, [:zoning], "2027-03-31")
    _ = grant(mill, mill.bo, [:zoning], "2027-03-10")
    _ = grant(mill, mill.bo, [:zoning], "2027-04-01")
    mill.cy.send(Server.letters.withdraw(mill.id, grant(mill, mill.cy, [:zoning], "2027-03-10")))
    tab = mill.rita.open_tab("/")
    expect tab.texts(css(".ending a, .ending .badge")) == ["ann", "Ends Mar 31, 2027"]
  })
}

test "a letter only counts as renewed once each of its kinds is" with test_tabs {
  play(() => {
    mill = mill_lane()
    _ = grant(mill, mill.ann, [:plumbing, :zoning], "2027-03-20")
    _ = grant(mill, mill.ann, [:zoning], "2027-06-30")
    expect mill.rita.open_tab("/").texts(css(".ending small, .ending .badge"))
      == ["12 Mill Lane · Plumbing, Zoning", "Ends Mar 20, 2027"]
    _ = grant(mill, mill.ann, [:plumbing], "2027-06-30")
    expect not says(mill.rita.open_tab("/"), "Letters that end soon")
  })
}

test "a new agent is shown how to begin, and can be an owner too" with test_tabs {
  play(() => {
    (rita, sam) = (agent("rita"), agent("sam"))
    _ = rita.send(Server.lots.add(new_lot("Elm Row", [("sam", "2/5"), ("ann", "3/5")])))
    tab = sam.open_tab("/")
    expect says(tab, "Plan a job.") and not says(tab, "Elm Row")
    tab.click("Your properties")
    expect says(tab, "Your share is 2/5 (40%).")
  })
}

test "a filing that's short is counted as waiting, and drawn to scale" with test_tabs {
  play(() => {
    mill = mill_lane()
    _ = grant(mill, mill.ann, [:zoning], "2027-06-30")
    sell(mill, "ann", "bo", "1/4")
    _ = plan(mill, :zoning, "2027-04-15")
    tab = mill.rita.open_tab("/")
    expect tab.texts(css(".stats dd")) == ["0", "0", "1", "0", "1"]
    expect tab.attribute(css(".meter > span"), "style") == "width: 25%;"
  })
}

test "a row that's short names the filing that can be recorded today, while it can" with test_tabs {
  play(() => {
    mill = mill_lane()
    replan(mill, plan(mill, :zoning, "2027-04-15"), [
      (:zoning, "2027-04-15"), (:alteration, "2027-03-15"),
    ])
    _ = grant(mill, mill.ann, [:alteration], "2027-06-30")
    cys_letter = grant(mill, mill.cy, [:alteration], "2027-06-30")
    (overview, lots_jobs) =
      (mill.rita.open_tab("/"), mill.rita.open_tab("/lots/{mill.id}?tab=planned"))
    facts = "Alteration, Zoning | Mar 15, 2027 | 0 | Not enough"
    news = "Alteration can be recorded today"
    expect table_rows(overview) == ["Rear extension | 12 Mill Lane | {facts} {news}"]
    expect table_rows(lots_jobs) == ["Rear extension | {facts} {news}"]

    mill.cy.send(Server.letters.withdraw(mill.id, cys_letter))
    wait(15s)
    expect table_rows(overview) == ["Rear extension | 12 Mill Lane | {facts}"]
    expect table_rows(lots_jobs) == ["Rear extension | {facts}"]
  })
}

test "a row that's out of reach names a filing that's ready, and one to file sooner"
    with test_tabs {
  play(() => {
    mill = mill_lane()
    id = rear_extension(mill)
    _ = ask_all(mill, id)
    say_no(mill, mill.ann, id, [:electrical])
    for owner in [copy mill.ann, copy mill.cy] {
      _ = grant(mill, owner, [:alteration, :plumbing], "2027-03-31")
    }

    expect readings(mill, id) == ["Ready to file", "File sooner", "Out of reach", "Out of reach"]
    expect table_rows(mill.rita.open_tab("/"))[0]
      .ends_with("| 0 | Out of reach Alteration, Plumbing can be recorded today")
  })
}
