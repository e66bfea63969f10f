import tasks
import server/scenarios { kill, start, wait }
import ./helpers { MillLane, grant, mill_lane, plan, recording, sell }
import ./letters
import ./main { play }
import ./people { agent }
import ./lots

with scenarios

// Ann and Cy, with two thirds between them, are behind a filing. Returns its id and Cy's letter's.
fn ready_filing(mill: MillLane) -> (Text, Text) {
  _ = grant(mill, mill.ann, [:zoning], "2027-06-30")
  (plan(mill, :zoning, "2027-03-01"), grant(mill, mill.cy, [:zoning], "2027-03-01"))
}

fn record_of(mill: MillLane, id: Str) -> Record? {
  if mill.rita.send(Server.filings.one(mill.id, id)) is :recorded(found) { found } else { none }
}

test "a recorded filing keeps its authority through sales, withdrawals, expiry and a restart" {
  play(() => {
    mill = mill_lane()
    (id, cys_letter) = ready_filing(mill)
    mill.rita.send(recording(mill, id))
    as_filed = record_of(mill, id) else panic("it was recorded")
    expect "{as_filed.authority.behind}" == "2/3"

    mill.cy.send(Server.letters.withdraw(mill.id, cys_letter))
    sell(mill, "ann", "di", "1/2")
    wait(24h)
    kill()
    start([])
    expect record_of(mill, id) == as_filed
  })
}

test "a filing isn't recorded from a screen that shows a majority which has since gone" {
  play(() => {
    mill = mill_lane()
    (id, cys_letter) = ready_filing(mill)
    call = recording(mill, id)
    match each("withdrawn", "sold", "expired") {
      "withdrawn" => mill.cy.send(Server.letters.withdraw(mill.id, cys_letter))
      "sold" => sell(mill, "cy", "di", "1/6")
      else => wait(15h)
    }

    expect mill.rita.send(call) fails e
      and e.message == "The shares behind you today total 1/2, and you need more than half."
    expect record_of(mill, id) is none
  })
}

test "a filing isn't recorded on other letters than the agent saw" {
  play(() => {
    mill = mill_lane()
    (id, cys_letter) = ready_filing(mill)
    call = recording(mill, id)
    mill.cy.send(Server.letters.withdraw(mill.id, cys_letter))
    _ = grant(mill, mill.bo, [:zoning], "2027-06-30")
    expect mill.rita.send(call) fails e and e.code == "changed_elsewhere"
  })
}

test "letters for one lot do nothing for another with the same owners" {
  play(() => {
    mill = mill_lane()
    _ = ready_filing(mill)
    elm = MillLane {
      ..mill,
      id: mill.rita.send(Server.lots.add(helpers.new_lot("Elm Row", [("ann", "1")]))),
    }

    expect mill.rita.send(recording(elm, plan(elm, :zoning, "2027-03-01"))) fails e
      and e.message.contains("total 0,")
  })
}

test "only the lot's agent can record a filing, and only once" {
  play(() => {
    mill = mill_lane()
    call = recording(mill, ready_filing(mill).0)
    expect mill.ann.send(call) fails e and e.kind is :forbidden
    expect agent("sam").send(call) fails e and e.kind is :not_found
    mill.rita.send(call)
    expect mill.rita.send(call) fails e and e.message == "That filing has already been recorded."
  })
}

test "a withdrawal that races a filing always works, and the filing is whole or refused" {
  play(() => {
    mill = mill_lane()
    (id, cys_letter) = ready_filing(mill)
    racers = [
      (mill.rita, recording(mill, id)),
      (mill.cy, Server.letters.withdraw(mill.id, cys_letter)),
    ]
    simulate(only: [], () => {
      replies = tasks.map_index(2, i => racers[i].0.post_call(racers[i].1))
      expect mill.cy.send(Server.letters.one(mill.id, cys_letter)).status is :withdrawn
      match record_of(mill, id) {
        some(found) => expect replies[0].status() == 200 and "{found.authority.behind}" == "2/3"
        none => expect replies[0].contains("you need more than half")
      }
    })
  })
}

test "a filing is recorded once, even if the server crashes or its disk fails" {
  play(() => {
    mill = mill_lane()
    id = ready_filing(mill).0
    (rita, call) = (mill.rita.with_header("idempotency-key", "filing"), recording(mill, id))
    _ = simulate(() => rita.post_call(call))
    rita.send(call)
    expect record_of(mill, id) is not none and mill.rita.send(Server.plans.list()).is_empty()
  })
}
