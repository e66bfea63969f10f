import test_tabs { BrowserTab, css }
import server/scenarios { wait }
import ./helpers { grant, mill_lane, plan, sell, table_rows, work }
import ./main { play }
import ./people { agent }

with scenarios

test "only the lot's agent can plan a filing, or see, change or drop one" {
  play(() => {
    mill = mill_lane()
    (id, planned) = (plan(mill, :zoning, "2027-04-15"), work(:zoning, "2027-04-15"))
    change = Edit.of(planned, work(:demolition, "2027-04-15"))
    for (other, refusal) in [
      (copy mill.ann, "Only a permit agent can do that."),
      (agent("sam"), "You have no such lot."),
    ] {
      expect other.post_call(Server.jobs.add(mill.id, planned)).contains(refusal)
      expect other.post_call(Server.filings.one(mill.id, id)).contains(refusal)
      expect other.post_call(Server.jobs.update(mill.id, id, change)).contains(refusal)
      expect other.post_call(Server.jobs.drop(mill.id, id, Seen.of(planned))).contains(refusal)
    }
  })
}

test "a filing can't be planned for the past, or moved there" {
  play(() => {
    mill = mill_lane()
    expect plan(mill, :zoning, "2027-02-28") fails e
      and e.message == "That date has already passed."
    id = plan(mill, :zoning, "2027-03-01")
    change = Edit.of(work(:zoning, "2027-03-01"), work(:zoning, "2027-02-28"))
    expect mill.rita.send(Server.jobs.update(mill.id, id, change)) fails e and e.kind is :invalid
  })
}

// ## Through the page

fn verdict(tab: BrowserTab) -> List<Text> {
  tab.texts(css(".verdict p, .verdict .badge, .suggestion"))
}

test "the total, the bar and the owners to ask follow each letter and sale" with test_tabs {
  play(() => {
    mill = mill_lane()
    tab = mill.rita.open_tab("/filings/{mill.id}/{plan(mill, :zoning, "2027-04-15")}")
    expect verdict(tab) == [
      "None of the lot is behind you on Apr 15, 2027",
      "Not enough",
      "You need more than half.",
      "Letters from ann and bo would do it.",
    ]
    expect not tab.is_visible("Would be enough")

    _ = grant(mill, mill.ann, [:zoning], "2027-06-30")
    wait(15s)
    expect verdict(tab) == [
      "1/2 of the lot (50%) is behind you on Apr 15, 2027",
      "Not enough",
      "Exactly half isn't enough.",
      "A letter from bo would do it.",
    ]
    expect tab.texts(css(".to-ask .who")) == ["bo · 1/3", "cy · 1/6"]
    expect tab.count(css(".to-ask .badge.primary")) == 2

    _ = grant(mill, mill.cy, [:zoning], "2027-05-31")
    wait(15s)
    expect verdict(tab) == [
      "2/3 of the lot (about 66.7%) is behind you on Apr 15, 2027",
      "Ready to file",
      "That's more than half, and the letters keep it so through May 31, 2027.",
    ]
    expect tab.is_visible("Not needed") and not tab.is_visible("Would be enough")

    sell(mill, "ann", "di", "1/4")
    wait(15s)
    expect tab.texts(css(".total strong")) == ["5/12"]
    expect tab.texts(css(".backers .who")) == ["ann · 1/4", "cy · 1/6"]
    expect tab.texts(css(".to-ask .who")) == ["bo · 1/3", "di · 1/4"]
    expect tab.texts(css(".segment small")) == ["ann", "cy", "bo", "di"]
    expect tab.texts(css(".segment.behind b")) == ["1/4", "1/6"]
    expect tab.attribute(css(".segment:first-child"), "style") == "width: 25%;"
  })
}

test "an agent plans a filing, is told to file sooner, moves it and drops it" with test_tabs {
  play(() => {
    mill = mill_lane()
    _ = grant(mill, mill.ann, [:plumbing], "2027-06-30")
    _ = grant(mill, mill.bo, [:plumbing], "2027-03-31")
    tab = mill.rita.open_tab("/lots/{mill.id}")
    tab.click("Plan a filing")
    tab.type("Work", "New boiler")
    tab.type("Kind of filing", "Plumbing")
    tab.type("Day to file", "2027-04-01")
    tab.click("Plan filing")
    expect verdict(tab)[1..] == [
      "File sooner",
      "You have more than half today, but only through Mar 31, 2027. File by then, or ask for longer letters.",
      "A letter from bo would do it.",
    ]
    expect tab.is_visible("Plumbing: Letter ends too soon, on Mar 31, 2027")

    tab.click("Change")
    tab.type("Day to file", "2027-03-31")
    tab.click("Save")
    tab.visit("/lots/{mill.id}?tab=planned")
    expect table_rows(tab) == ["New boiler | Plumbing | Mar 31, 2027 | 5/6 | Ready to file"]

    tab.click("New boiler")
    tab.click("Drop")
    tab.click("Drop job")
    tab.click("Planned")
    expect tab.is_visible("No job is planned.")
  })
}
