import test_tabs { css }
import server/scenarios
import ./helpers { MillLane, mill_lane, plan, record_deed, sale, says, table_rows }
import ./main { play }
import ./ownership { Name }
import ./transfers { Deed }

with scenarios, test_tabs

fn give(mill: MillLane, name: Name, mailbox: Str, share: Str) {
  record_deed(mill, Deed { ..sale(mill, "ann", mailbox, share), kind: :gift, buyer_name: name })
}

test "an agent can tell a father from a son on a plan's screen and in the list of transfers" {
  play(() => {
    mill = mill_lane()
    give(mill, "John Smith", "john", "1/4")
    give(mill, "John Smith", "jr", "1/8")
    tab = mill.rita.open_tab("/filings/{mill.id}/{plan(mill, :zoning, "2027-04-15")}")
    expect tab.texts(css(".who")) == [
      "bo · 1/3",
      "John Smith (john@example.com) · 1/4",
      "cy · 1/6",
      "John Smith (jr@example.com) · 1/8",
      "ann · 1/8",
    ]
    expect says(tab, "Letters from bo and John Smith (john@example.com) would do it.")

    tab.visit("/lots/{mill.id}?tab=transfers")
    expect table_rows(tab) == [
      "Gift | ann | John Smith (jr@example.com) | 1/8 | Mar 1, 2027",
      "Gift | ann | John Smith (john@example.com) | 1/4 | Mar 1, 2027",
    ]

    anns = mill.ann.open_tab("/properties/{mill.id}")
    expect says(anns, "John Smith") and not says(anns, "@example.com")
  })
}
