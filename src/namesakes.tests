import calls { Edit, Seen }
import test_tabs { BrowserTab, css }
import server/scenarios { checkpoint }
import ../share/fraction { share }
import ./helpers {
  MillLane, day, email_of, mail_to, mill_lane, owner_id, plan, record_deed, sale, says, table_rows,
}
import ./corrections
import ./letter { Terms }
import ./letters
import ./properties
import ./main { play }
import ./ownership { Name }
import ./transfers { Deed }

with scenarios, test_tabs

fn give(mill: MillLane, name: Name, mailbox: Str, given: Str) {
  record_deed(mill, Deed { ..sale(mill, "ann", mailbox, given), kind: :gift, buyer_name: name })
}

test "an agent can tell a father from a son on a job's screen and in the list of transfers" {
  play(() => {
    mill = mill_lane()
    give(mill, "John Smith", "john", "1/4")
    give(mill, "John Smith", "jr", "1/8")
    tab = mill.rita.open_tab("/filings/{mill.id}/{plan(mill, :zoning, "2027-04-15")}")
    expect tab.texts(css(".who")) == [
      "bo · 1/3",
      "John Smith (john@example.com) · 1/4",
      "cy · 1/6",
      "John Smith (jr@example.com) · 1/8",
      "ann · 1/8",
    ]
    expect says(tab, "Letters from bo and John Smith (john@example.com) would do it.")
    since = checkpoint()
    tab.click("Ask John Smith (jr@example.com)")
    expect mail_to("jr", since).any(it => it.contains("asks for your letter"))

    tab.visit("/lots/{mill.id}?tab=transfers")
    expect table_rows(tab) == [
      "Gift | ann | John Smith (jr@example.com) | 1/8 | Mar 1, 2027 | Undo",
      "Gift | ann | John Smith (john@example.com) | 1/4 | Mar 1, 2027 | ",
    ]

    anns = mill.ann.open_tab("/properties/{mill.id}")
    expect says(anns, "John Smith") and not says(anns, "@example.com")
  })
}

// `surname` is what a reader would take each for.
table Spelling | typed: Str    | surname: Str {
  plain        | "John Smith"  | "smith"
  capitals     | "JOHN SMITH"  | "smith"
  spaced       | "John  Smith" | "smith"
  other        | "John Jones"  | "jones"
}

// Wherever the screen has a name, an address follows it just if it's two people's.
fn check_mentions(tab: BrowserTab, called: [Spelling]) {
  screen = tab.screen().lower_ascii()
  for spelling in called {
    is_shared = called.count(it => it.surname == spelling.surname) > 1
    rests = screen.split_text(spelling.surname).list()[1..]
    expect rests.size > 0 and rests.all(rest => rest.starts_with(" (") == is_shared)
  }
}

test "whatever the owners are called, their agent is shown the address of each namesake" (
  spellings: (Spelling, Spelling, Spelling),
) {
  set_time_limit(5m)
  called = [spellings.0, spellings.1, spellings.2]
  play(() => {
    mill = mill_lane()
    ids = ["ann", "bo", "cy"].map(name => owner_id(mill, name))
    for i, name in ["ann", "bo", "cy"] {
      change: Edit<Name> = Edit.of(name, called[i].typed)
      _ = mill.rita.send(Server.corrections.set_owner_name(mill.id, ids[i], change))
    }

    tab = mill.rita.open_tab("/filings/{mill.id}/{plan(mill, :zoning, "2027-04-15")}")
    check_mentions(tab, called)
    for owner in [copy mill.ann, copy mill.cy] {
      stake = owner.send(Server.properties.one(mill.id)).stake else panic("they own a share")
      terms = Terms { kinds: [:zoning], until: day("2027-06-30") }
      _ = owner.send(Server.letters.grant(mill.id, Seen.of(stake.wording), terms))
    }

    tab.reload()
    tab.click("Record as filed: Zoning")
    check_mentions(tab, called)

    // Ann is in both transfers, and Cy is then a former owner.
    for (seller, buyer, mailbox) in [(0, 1, "bo"), (2, 0, "ann")] {
      record_deed(mill, Deed {
        kind: :sale,
        seller_id: ids[seller],
        buyer_name: called[buyer].typed,
        buyer_email: email_of(mailbox),
        share: share("1/6"),
        dated: day("2027-03-01"),
      })
    }

    check_mentions(mill.rita.open_tab("/lots/{mill.id}?tab=transfers"), called)
  })
}

test "a buyer is told apart from an owner of the same name who is in no transfer" {
  play(() => {
    mill = mill_lane()
    give(mill, "cy", "jr", "1/4")
    expect table_rows(mill.rita.open_tab("/lots/{mill.id}?tab=transfers"))
      == ["Gift | ann | cy (jr@example.com) | 1/4 | Mar 1, 2027 | Undo"]
  })
}
