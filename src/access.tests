import calls { Edit, ExportCall, Seen }
import server/access_test { Customer }
import server/scenarios { TestClient, anonymous }
import server/two_worlds
import ../share/kinds { FilingKind }
import ./account { joined, signed_in }
import ./helpers { MillLane, grant, granting, mill_lane, new_lot, owner_id, recording, sale, sell }
import ./main { play }
import ./people { agent, invited }
import ./letters
import ./lot { Property }
import ./lots
import ./requests
import ./corrections
import ./declines
import ./filings
import ./transfers

// This fails if a user can see or change what's another's, or use what's only for staff. It finds
// each export by itself, and what's meant to be shared is listed here.
test "each route keeps users apart" with scenarios {
  set_time_limit(5m)
  access_test.run(play, set_up_users, [
    :shared("/_calls/account/join"),
    :shared("/_calls/reset/*"),
  ])
}

// The test above lets a `:shared` route send anything. This one plays a scene twice, changing only
// a secret, and fails if any route then sends an outsider something different.
test "no other owner can tell what someone's email address is" with scenarios {
  set_time_limit(5m)
  two_worlds.run(play, worlds => {
    (admin, mill) = (signed_in("admin"), mill_lane())
    (id, letter_id) =
      (helpers.plan(mill, :zoning, "2027-04-15"), grant(mill, mill.ann, [:zoning], "2027-06-30"))
    outsiders = [copy mill.bo, anonymous()]
    _ = worlds.secretly_either(
      owner: admin,
      outsiders: outsiders,
      () => admin.post_call(Server.people.invite("Di", "di@example.com", :owner)),
      () => admin.post_call(Server.people.invite("Di", "dy@example.com", :owner)),
    )

    expect mill.bo.send(Server.lots.add(new_lot("Elm Row", [("di", "1")]))) fails e
      and e.kind is :forbidden
    pry(mill, id, letter_id, outsiders)
  })
}

test "a co-owner or another agent can't tell what an owner's letter says" with scenarios {
  set_time_limit(5m)
  two_worlds.run(play, worlds => {
    (mill, sam) = (mill_lane(), agent("sam"))
    id = helpers.plan(mill, :zoning, "2027-04-15")
    mill.rita.send(Server.requests.ask(mill.id, id, owner_id(mill, "bo")))
    _ = grant(mill, mill.cy, [:zoning], "2027-06-30")
    outsiders = [copy mill.bo, sam]
    reply = worlds.secretly_either(
      owner: mill.ann,
      outsiders: outsiders,
      () => mill.ann.post_call(granting(mill, mill.ann, [:zoning], "2027-06-30")),
      () => mill.ann.post_call(granting(mill, mill.ann, [:plumbing], "2027-03-31")),
    )

    pry(mill, id, reply.text_at(""), outsiders)
  })
}

// Cy's letter backed a filing, and he has since sold his share to Ann, whose letters now decide
// alone. A job is planned, which Bo has been asked about. Returns its id too.
fn after_cy_has_left() -> (MillLane, Text) {
  mill = mill_lane()
  for owner in [copy mill.ann, copy mill.cy] { _ = grant(mill, owner, [:plumbing], "2027-06-30") }
  _ = mill.rita.send(recording(mill, helpers.plan(mill, :plumbing, "2027-03-01")))
  sell(mill, "cy", "ann", "1/6")
  id = helpers.plan(mill, :zoning, "2027-04-15")
  mill.rita.send(Server.requests.ask(mill.id, id, owner_id(mill, "bo")))
  (mill, id)
}

// Sends what two_worlds can't make up. These refusals could name a letter, a total or a share.
fn pry(mill: MillLane, job_id: Str, letter_id: Str, outsiders: [TestClient]) {
  filing = recording(mill, job_id)
  seen = Seen.of(Int(helpers.shown_lot(mill).transfers.size))
  selling = Server.transfers.record(mill.id, seen, sale(mill, "ann", "bo", "1"))
  for outsider in outsiders {
    expect outsider.send(Server.letters.one(mill.id, letter_id)) fails _
    expect outsider.send(Server.letters.withdraw(mill.id, letter_id)) fails _
    expect outsider.send(Server.filings.one(mill.id, job_id)) fails _
    expect outsider.send(Server.declines.take_back(mill.id, job_id, :zoning)) fails _
    expect outsider.send(filing) fails _
    expect outsider.send(selling) fails _
    expect outsider.send(Server.transfers.undo(mill.id, seen)) fails _
  }
}

test "a co-owner, a former owner or another agent can't tell that an owner has granted"
    with scenarios {
  set_time_limit(10m)
  two_worlds.run(play, worlds => {
    (mill, id) = after_cy_has_left()
    outsiders = [copy mill.bo, copy mill.cy, agent("sam")]
    call = granting(mill, mill.ann, [:zoning], "2027-06-30")
    reply = worlds.secretly(owner: mill.ann, outsiders: outsiders, () => mill.ann.post_call(call))
    _ = grant(mill, mill.bo, [:zoning], "2027-06-30")  // Its id mustn't count the letters.
    pry(mill, id, reply.text_at(""), outsiders)
  })
}

test "a co-owner, a former owner or another agent can't tell that an owner has withdrawn"
    with scenarios {
  set_time_limit(10m)
  two_worlds.run(play, worlds => {
    (mill, id) = after_cy_has_left()
    outsiders = [copy mill.bo, copy mill.cy, agent("sam")]
    letter_id = grant(mill, mill.ann, [:zoning], "2027-06-30")
    call = Server.letters.withdraw(mill.id, letter_id)
    _ = worlds.secretly(owner: mill.ann, outsiders: outsiders, () => mill.ann.post_call(call))
    _ = grant(mill, mill.bo, [:zoning], "2027-06-30")
    pry(mill, id, letter_id, outsiders)
  })
}

test "a co-owner, a buyer, another agent or an admin can't tell that an owner has said no"
    with scenarios {
  set_time_limit(10m)
  is_taking_back = each(false, true)
  two_worlds.run(play, worlds => {
    (mill, di) = (mill_lane(), joined("di"))
    (id, letter_id) =
      (helpers.rear_extension(mill), grant(mill, mill.bo, [:alteration], "2027-06-30"))
    _ = helpers.ask_all(mill, id)
    outsiders = [copy mill.ann, di, agent("sam"), signed_in("admin")]
    declining = Server.declines.add(mill.id, id, [:plumbing, :electrical], "Too noisy")
    taking_back = Server.declines.take_back(mill.id, id, :plumbing)
    if is_taking_back { mill.bo.send(declining) }
    _ = worlds.secretly(owner: mill.bo, outsiders: outsiders, () => {
      mill.bo.post_call(if is_taking_back { taking_back } else { declining })
    })

    sell(mill, "bo", "di", "1/6")
    _ = helpers.ask_all(mill, id)
    for outsider in outsiders {
      expect outsider.send(taking_back) fails _
      _ = outsider.post_call(declining)
    }

    pry(mill, id, letter_id, outsiders)
  })
}

test "a former owner can't tell of a later sale" with scenarios {
  set_time_limit(10m)
  two_worlds.run(play, worlds => {
    (mill, id) = after_cy_has_left()
    letter_id = grant(mill, mill.ann, [:zoning], "2027-06-30")
    call = Server.transfers.record(mill.id, Seen.of(1), sale(mill, "ann", "di", "1/6"))
    _ = worlds.secretly(
      owner: mill.rita,
      outsiders: [copy mill.cy],
      () => mill.rita.post_call(call),
    )
    pry(mill, id, letter_id, [copy mill.cy])
  })
}

// The outsiders then try the same call, and are refused.
fn send_secretly<T: Owned>(
  edit worlds: two_worlds.Worlds,
  sender: TestClient,
  outsiders: [TestClient],
  call: ExportCall<T>,
) {
  _ = worlds.secretly(owner: sender, outsiders: outsiders, () => sender.post_call(call))
  for outsider in outsiders { expect outsider.send(call) fails _ }
}

test "an owner or a former one can't tell of a filing or a request that left them out"
    with scenarios {
  set_time_limit(10m)
  is_filing = each(true, false)
  two_worlds.run(play, worlds => {
    (mill, id) = after_cy_has_left()
    outsiders = [copy mill.bo, copy mill.cy]
    letter_id = grant(mill, mill.ann, [:zoning], "2027-06-30")
    hidden_id = helpers.plan(mill, if is_filing { :plumbing } else { :demolition }, "2027-03-01")
    if is_filing {
      send_secretly(edit worlds, mill.rita, outsiders, recording(mill, hidden_id))
    } else {
      asking = Server.requests.ask(mill.id, hidden_id, owner_id(mill, "ann"))
      send_secretly(edit worlds, mill.rita, outsiders, asking)
    }

    pry(mill, id, letter_id, outsiders)
  })
}

test "an owner can't tell a co-owner's email address, nor a seller their buyer's" with scenarios {
  set_time_limit(10m)
  two_worlds.run(play, worlds => {
    mill = mill_lane()
    (id, letter_id) =
      (helpers.plan(mill, :zoning, "2027-04-15"), grant(mill, mill.ann, [:zoning], "2027-06-30"))
    deed = sale(mill, "cy", "di", "1/6")
    other_deed = transfers.Deed { ..deed, buyer_email: helpers.email_of("dy") }
    _ = worlds.secretly_either(
      owner: mill.rita,
      outsiders: [copy mill.bo, copy mill.cy],
      () => mill.rita.post_call(Server.transfers.record(mill.id, Seen.of(0), deed)),
      () => mill.rita.post_call(Server.transfers.record(mill.id, Seen.of(0), other_deed)),
    )

    pry(mill, id, letter_id, [copy mill.bo, copy mill.cy])
  })
}

// This is called for each of two users, on one server. If the test can't make an export work, it
// prints a line to add here.
fn set_up_users(name: Str) -> Customer {
  (user, signed_out, admin) = (agent(name), joined("old-{name}"), signed_in("admin"))
  expect signed_out.post("/_calls/sign_out", "").status() == 204
  (leaver, leaver_id) = invited("left-{name}", :admin)
  owner = joined("owner-{name}")
  fill_register(name, user, owner)

  // The one who leaves is an agent, and holds a letter from this owner.
  id = leaver.send(Server.lots.add(new_lot("{name} Close", [("owner-{name}", "1")])))
  close = MillLane { id, rita: leaver, ann: owner, bo: owner, cy: owner }
  _ = owner.send(Server.letters.one(id, grant(close, owner, FilingKind.all, "2027-06-30")))
  Customer {
    people: [user, owner],
    staff: [copy admin],
    staff_only: ["/_calls/people/*"],
    refused: [(signed_out, "/_calls/account/me")],
    leavers: [(leaver, admin.new_call(Server.people.set_disabled(leaver_id, true)))],
  }
}

// Sends one working call to each export whose arguments the test can't make up.
fn fill_register(name: Str, rita: TestClient, owner: TestClient) {
  id = rita.send(Server.lots.add(new_lot("{name} Street", [
    ("owner-{name}", "7/8"),
    (name, "1/8"),
  ])))
  mill = MillLane { id, rita, ann: owner, bo: owner, cy: owner }
  sell(mill, "owner-{name}", "buyer-{name}", "1/4")
  helpers.undo(mill)
  sell(mill, "owner-{name}", "buyer-{name}", "1/8")
  owner.send(Server.letters.withdraw(id, grant(mill, owner, FilingKind.all, "2027-06-30")))
  _ = grant(mill, owner, [:alteration], "2027-06-30")
  _ = rita.send(recording(mill, helpers.plan(mill, :alteration, "2027-04-15")))
  job_id = helpers.rear_extension(mill)
  helpers.replan(mill, job_id, FilingKind.all.map(kind => (kind, "2027-04-15")))
  rita.send(Server.requests.ask(id, job_id, owner_id(mill, "owner-{name}")))
  helpers.say_no(mill, owner, job_id, [:plumbing, :electrical])
  owner.send(Server.declines.take_back(id, job_id, :electrical))

  var spare = new_lot("{name} Yard", [("owner-{name}", "1")])
  spare.owners[0].name = "Pat"  // The test would take a name with the customer's in it for an id.
  yard = MillLane { ..mill, id: rita.send(Server.lots.add(spare)) }
  change = Edit.of(spare.property, Property { ..spare.property, address: "{name} Court" })
  _ = rita.send(Server.corrections.set_property(yard.id, change))
  _ = rita.send(
    Server.corrections.set_owner_name(yard.id, owner_id(yard, "Pat"), Edit.of("Pat", "Pat"))
  )
}
