import tasks
import test_tabs { css }
import server/scenarios { TestClient, checkpoint, kill, start, wait }
import ./account { joined, signed_in }
import ./helpers {
  MillLane, day, grant, granting, mail_to, mill_lane, plan, record_deed, recording, sale, sell,
  shown_lot,
}
import ./main { play, play_in }
import ./people
import ./people { agent, id_of }
import ./roles { Role }
import ./transfers { Deed }

with scenarios

fn status(mill: MillLane, reader: TestClient, id: Str) -> LetterStatus {
  reader.send(Server.letters.one(mill.id, id)).status
}

test "only someone who owns a share can grant a letter" {
  play(() => {
    mill = mill_lane()
    sell(mill, "cy", "ann", "1/6")
    call = granting(mill, mill.ann, [:alteration], "2027-06-30")
    for other in [copy mill.rita, copy mill.cy, joined("mal"), signed_in("admin")] {
      expect other.send(call) fails e and e.message == "You don't own a share of that lot."
    }
  })
}

test "only its owner can withdraw a letter, which stays withdrawn after a restart" {
  play(() => {
    mill = mill_lane()
    id = grant(mill, mill.ann, [:alteration], "2027-06-30")
    withdrawing = Server.letters.withdraw(mill.id, id)
    expect mill.rita.send(withdrawing) fails e
      and e.message == "Only its owner can withdraw a letter."
    for other in [copy mill.bo, signed_in("admin")] {
      expect other.send(withdrawing) fails e and e.kind is :not_found
      expect other.send(Server.letters.one(mill.id, id)) fails e and e.kind is :not_found
    }

    expect status(mill, mill.rita, id) is :in_force
    for _ in 0..2 { mill.ann.send(withdrawing) }
    kill()
    start([])
    expect status(mill, mill.rita, id) is :withdrawn
  })
}

test "a letter has to authorize something new, until a day that hasn't passed" {
  play(() => {
    mill = mill_lane()
    expect grant(mill, mill.ann, [], "2027-06-30") fails e and e.message.contains("at least one")
    expect grant(mill, mill.ann, [:zoning], "2027-02-28") fails e and e.message.contains("passed")
    _ = grant(mill, mill.ann, [:zoning], "2027-03-01")
    _ = grant(mill, mill.ann, [:zoning], "9999-12-31")
    expect grant(mill, mill.ann, [:zoning], "2027-04-01") fails e
      and e.message.contains("already cover")
    _ = grant(mill, mill.ann, [:zoning, :plumbing], "2027-04-01")
  })
}

test "a letter lasts while its owner keeps any share, and isn't revived if they buy back in" {
  play(() => {
    mill = mill_lane()
    id = grant(mill, mill.ann, [:alteration], "2027-06-30")
    sell(mill, "ann", "di", "1/4")
    expect status(mill, mill.ann, id) is :in_force
    sell(mill, "ann", "di", "1/4")
    expect status(mill, mill.ann, id) is :sold
    sell(mill, "di", "ann", "1/2")
    expect status(mill, mill.rita, id) is :sold
    expect status(mill, mill.rita, grant(mill, mill.ann, [:alteration], "2027-06-30")) is :in_force
  })
}

test "a letter that races its owner's sale is refused, or ends with the sale" {
  play(() => {
    mill = mill_lane()
    letter_call = granting(mill, mill.ann, [:zoning], "2027-06-30")
    sale_call = Server.transfers.record(mill.id, Seen.of(0), sale(mill, "ann", "bo", "1/2"))
    simulate(only: [], () => {
      replies = tasks.map_index(2, i => if i == 0 {
        mill.rita.post_call(sale_call)
      } else {
        mill.ann.post_call(letter_call)
      })

      expect replies[0].status() == 200
      sell(mill, "bo", "ann", "5/6")
      match shown_lot(mill).letters.first() {
        some(granted) => expect replies[1].status() == 200 and granted.status is :sold
        none => expect replies[1].contains("You don't own a share of that lot.")
      }
    })
  })
}

test "a former owner can read their letter, but can't change its record" {
  play(() => {
    mill = mill_lane()
    id = grant(mill, mill.cy, [:alteration], "2027-06-30")
    sell(mill, "cy", "di", "1/6")
    expect mill.cy.send(Server.letters.withdraw(mill.id, id)) fails e
      and e.message == "That letter ended when all of your share was transferred."
    expect status(mill, mill.cy, id) is :sold
  })
}

test "someone who buys in again can't change the record of a letter that ended with their sale" {
  play(() => {
    mill = mill_lane()
    id = grant(mill, mill.cy, [:alteration], "2027-06-30")
    sell(mill, "cy", "bo", "1/6")
    sell(mill, "bo", "cy", "1/6")
    expect mill.cy.send(Server.letters.withdraw(mill.id, id)) fails e and e.kind is :invalid
    expect status(mill, mill.rita, id) is :sold
  })
}

test "a letter ends at midnight in the office's time zone" {
  // The scene starts just after 04:00 there.
  play_in("America/New_York", () => {
    mill = mill_lane()
    id = grant(mill, mill.ann, [:alteration], "2027-03-01")
    wait(19h)
    expect status(mill, mill.ann, id) is :in_force
    wait(1h)
    expect status(mill, mill.ann, id) is :expired
  })
}

test "a letter only reads as ended by a transfer that was recorded by its last day" with test_tabs {
  (days_to_sale, label) = each((5, "Expired"), (4, "Ended by transfer"))
  play(() => {
    mill = mill_lane()
    id = grant(mill, mill.cy, [:alteration], "2027-03-05")
    wait(24h * days_to_sale)
    record_deed(mill, Deed { ..sale(mill, "cy", "bo", "1/6"), dated: day("2027-03-02") })
    for stage in ["that day", "later", "bought in again"] {
      if stage == "later" { wait(48h) }
      if stage == "bought in again" { sell(mill, "bo", "cy", "1/6") }
      for (reader, address) in [
        (mill.cy, "/properties/{mill.id}"),
        (mill.cy, "/letters/{mill.id}/{id}"),
        (mill.rita, "/lots/{mill.id}?tab=letters"),
        (mill.rita, "/letters/{mill.id}/{id}"),
      ] {
        tab = reader.open_tab(address)
        expect tab.texts(css(".badge")) == [label]
        tab.close()
      }

      expect mill.cy.send(Server.letters.withdraw(mill.id, id)) fails e and e.kind is :invalid
    }
  })
}

test "a sale is on a letter's last day until midnight in the office's time zone" {
  (hours, expected) = each((19, LetterStatus.sold), (20, LetterStatus.expired))
  play_in("America/New_York", () => {
    mill = mill_lane()
    id = grant(mill, mill.ann, [:alteration], "2027-03-01")
    wait(1h * hours)
    sell(mill, "ann", "bo", "1/2")
    wait(48h)
    expect status(mill, mill.ann, id) == expected
  })
}

// ## Mail

test "the agent hears of a withdrawal, even of a letter that a filing has relied on" {
  play(() => {
    mill = mill_lane()
    _ = grant(mill, mill.ann, [:zoning], "2027-06-30")
    cys_letter = grant(mill, mill.cy, [:zoning], "2027-06-30")
    _ = mill.rita.send(recording(mill, plan(mill, :zoning, "2027-03-01")))
    wait(1m)  // for the mail so far
    since = checkpoint()
    mill.cy.send(Server.letters.withdraw(mill.id, cys_letter))
    expect mail_to("rita", since) is [text] and text.contains("cy has withdrawn")
    expect mail_to("cy", since).is_empty() and mail_to("bo", since).is_empty()
  })
}

test "a demoted agent isn't mailed a co-owner's letter" {
  play(() => {
    (mill, admin) = (mill_lane(), signed_in("admin"))
    sell(mill, "cy", "rita", "1/6")
    wait(1m)  // for the transfer's own mail
    (call, since) = (granting(mill, mill.ann, [:zoning], "2027-06-30"), checkpoint())
    admin.send(Server.people.set_role(id_of(admin, "rita"), :owner))
    _ = mill.ann.send(call)
    expect mail_to("rita", since).is_empty()
  })
}

test "mail about a letter goes to just those others who can open it" {
  (role, is_disabled) = (each(Role.owner, Role.agent, Role.admin), each(false, true))
  play(() => {
    (mill, sam, admin) = (mill_lane(), agent("sam"), signed_in("admin"))
    call = granting(mill, mill.ann, [:zoning], "2027-06-30")
    admin.send(Server.people.set_role(id_of(admin, "rita"), role))
    if is_disabled {
      admin.send(Server.people.set_disabled(id_of(admin, "rita"), true))
    }

    since = checkpoint()
    id = mill.ann.send(call)
    mill.ann.send(Server.letters.withdraw(mill.id, id))
    for (name, other) in [("rita", mill.rita), ("bo", mill.bo), ("sam", sam), ("admin", admin)] {
      can_open = other.post_call(Server.letters.one(mill.id, id)).status() == 200
      expect mail_to(name, since).size == if can_open { 2 } else { 0 }
    }
  })
}
