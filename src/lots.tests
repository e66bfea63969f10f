import test_tabs { BrowserTab, css }
import server/scenarios { anonymous, checkpoint, wait }
import ./account { joined, signed_in }
import ./helpers { accepted, grant, mill_lane, new_lot, sell, table_rows }
import ./main { play }
import ./people { agent }

with scenarios

fn type_owner(tab: BrowserTab, number: Int, name: Str, share: Str) {
  tab.type("Name of owner {number}", name)
  tab.type("Email of owner {number}", "{name}@example.com")
  tab.type("Share of owner {number}", share)
}

test "an agent records a lot once its shares total one, which invites its owners" with test_tabs {
  play(() => {
    (tab, since) = (agent("rita").open_tab("/lots"), checkpoint())
    tab.click("Record a lot")
    tab.type("Address", "12 Mill Lane")
    tab.type("Parcel number", "40-7")
    type_owner(tab, 1, "ann", "50%")
    type_owner(tab, 2, "bo", "1/3")
    expect tab.texts(css("output")) == ["The shares leave 1/6 of the lot without an owner."]
    tab.click("Record lot")
    expect tab.texts(css(".form-error")) == ["The shares leave 1/6 of the lot without an owner."]

    tab.click("Add an owner")
    type_owner(tab, 3, "cy", "1/2")
    expect tab.texts(css("output")) == ["The shares total more than the whole lot."]
    tab.click("Split equally")
    expect tab.texts(css("output")) == ["The shares total exactly one."]
    tab.click("Record lot")
    expect tab.texts(css("td .share")) == List.filled(3, "1/3 about 33.3%")
    expect accepted("cy", since).send(Server.account.me()).name == "cy"
  })
}

test "each agent sees only her own lots, with the largest owner first" with test_tabs {
  play(() => {
    (mill, sam) = (mill_lane(), agent("sam"))
    tab = mill.rita.open_tab("/lots")
    expect table_rows(tab) == ["12 Mill Lane | Parcel of 12 Mill Lane | ann, bo, cy"]
    tab.click("12 Mill Lane")
    expect tab.texts(css("td b")) == ["ann", "1/2", "bo", "1/3", "cy", "1/6"]
    expect sam.open_tab("/lots").is_visible("No lots yet")
    for other in [sam, signed_in("admin")] {
      expect other.send(Server.lots.one(mill.id)) fails e and e.kind is :not_found
    }

    expect mill.ann.send(Server.lots.one(mill.id)) fails e and e.kind is :forbidden
  })
}

test "only an agent can record a lot, and only once" {
  play(() => {
    (rita, adding) = (agent("rita"), Server.lots.add(new_lot("Elm Row", [("ann", "1")])))
    expect anonymous().send(adding) fails e and e.kind is :signed_out
    expect joined("mal").send(adding) fails e and e.kind is :forbidden
    _ = rita.send(adding)
    expect rita.send(Server.lots.add(new_lot("elm row ", [("bo", "1")]))) fails e
      and e.message == "You've already recorded that parcel, as Elm Row."
  })
}

test "one address can't be two owners, and a lot that's refused invites nobody" {
  play(() => {
    (rita, since) = (agent("rita"), checkpoint())
    expect rita.send(Server.lots.add(new_lot("Elm Row", [("ann", "1/2"), ("Ann", "1/2")]))) fails e
      and e.message.contains("is listed twice")
    wait(1m)
    expect since.outgoing_calls("MAIL ann@example.com").is_empty()
  })
}

test "a lot shows its letters, and what they come to for each kind of filing" with test_tabs {
  play(() => {
    mill = mill_lane()
    _ = grant(mill, mill.ann, [:alteration, :zoning], "2027-06-30")
    _ = grant(mill, mill.bo, [:zoning, :plumbing], "2027-04-30")
    _ = grant(mill, mill.bo, [:demolition], "2027-03-01")
    _ = grant(mill, mill.cy, [:alteration], "2027-06-30")
    sell(mill, "cy", "di", "1/6")
    wait(24h)
    tab = mill.rita.open_tab("/lots/{mill.id}?tab=letters")
    expect tab.texts(css(".standings b")) == ["1/2", "0", "0", "0", "1/3", "5/6"]
    expect tab.texts(css(".standings .success")) == ["Good to Apr 30, 2027"]
    expect table_rows(tab) == [
      "cy | Alteration | Mar 1, 2027 | Jun 30, 2027 | Ended by transfer",
      "bo | Demolition | Mar 1, 2027 | Mar 1, 2027 | Expired",
      "bo | Plumbing, Zoning | Mar 1, 2027 | Apr 30, 2027 | In force",
      "ann | Alteration, Zoning | Mar 1, 2027 | Jun 30, 2027 | In force",
    ]
  })
}

const unreadable = "A share can't be read. Give it as a part of the lot, such as 1/3."

test "the form gives no total while a share can't be read, and reads one with many zeros"
    with test_tabs {
  play(() => {
    tab = agent("rita").open_tab("/lots/new")
    type_owner(tab, 1, "ann", "1")
    type_owner(tab, 2, "bo", "half")
    expect tab.texts(css("output")) == [unreadable]
    expect tab.count(css("output.success")) == 0

    tab.type("Share of owner 1", "50.00000000000000%")
    tab.type("Share of owner 2", "1/2")
    expect tab.texts(css("output")) == ["The shares total exactly one."]
    tab.type("Address", "12 Mill Lane")
    tab.type("Parcel number", "40-7")
    tab.click("Record lot")
    expect tab.texts(css("td .share")) == List.filled(2, "1/2 50%")
  })
}

// `sixths` is none for what can't be read.
table Entry  | typed: Str | sixths: Int? {
  blank      | " "        | 0
  third      | "1/3"      | 2
  half       | "50%"      | 3
  whole      | "1"        | 6
  word       | "half"     | none
  unfinished | "1/"       | none
  too_much   | "3/2"      | none
}

type Entries = List<(Bool, Entry)> where it.size <= 5

test "whatever is typed, the form only gives a total that counts all of it" (entries: Entries)
    with test_tabs {
  set_time_limit(5m)
  play(() => {
    tab = agent("rita").open_tab("/lots/new")
    var fields = [Entry.blank, Entry.blank]
    for (is_first, entry) in entries {
      at = if is_first { 0 } else { 1 }
      fields[at] = entry
      tab.type("Share of owner {at + 1}", entry.typed)
      expected: Text = match (fields[0].sixths, fields[1].sixths) {
        (some(0), some(0)) => "The shares have to total one."
        (some(a), some(b)) if a + b < 6 =>
          "The shares leave {Fraction(6 - a - b, 6)} of the lot without an owner."
        (some(a), some(b)) if a + b == 6 => "The shares total exactly one."
        (some(_), some(_)) => "The shares total more than the whole lot."
        else => unreadable
      }

      expect tab.texts(css("output")) == [expected]
    }
  })
}
