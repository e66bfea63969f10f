import calls { Edit }
import server/access_test { Customer }
import server/scenarios { TestClient, anonymous }
import server/two_worlds
import ./account { joined, signed_in }
import ./helpers { MillLane, grant, granting, mill_lane, new_lot, owner_id, recording, sell }
import ./main { play }
import ./people { agent, invited }
import ./letters
import ./lot { Property }
import ./lots
import ./requests
import ./corrections

// This fails if a user can see or change what's another's, or use what's only for staff. It finds
// each export by itself, and what's meant to be shared is listed here.
test "each route keeps users apart" with scenarios {
  set_time_limit(5m)
  access_test.run(play, set_up_users, [
    :shared("/_calls/account/join"),
    :shared("/_calls/reset/*"),
  ])
}

// The test above lets a `:shared` route send anything. This one plays a scene twice, changing only
// a secret, and fails if any route then sends an outsider something different.
test "no other owner can tell what someone's email address is" with scenarios {
  set_time_limit(5m)
  two_worlds.run(play, worlds => {
    (admin, (bo, _)) = (signed_in("admin"), invited("bo"))
    _ = worlds.secretly_either(
      owner: admin,
      outsiders: [bo, anonymous()],
      () => admin.post_call(Server.people.invite("Ann", "ann@example.com", :owner)),
      () => admin.post_call(Server.people.invite("Ann", "amy@example.com", :owner)),
    )

    expect bo.send(Server.lots.add(new_lot("Elm Row", [("ann", "1")]))) fails e
      and e.kind is :forbidden
  })
}

test "a co-owner or another agent can't tell what an owner's letter says" with scenarios {
  set_time_limit(5m)
  two_worlds.run(play, worlds => {
    (mill, sam) = (mill_lane(), agent("sam"))
    id = helpers.plan(mill, :zoning, "2027-04-15")
    mill.rita.send(Server.requests.ask(mill.id, id, owner_id(mill, "bo")))
    _ = grant(mill, mill.cy, [:zoning], "2027-06-30")
    _ = worlds.secretly_either(
      owner: mill.ann,
      outsiders: [copy mill.bo, sam],
      () => mill.ann.post_call(granting(mill, [:zoning], "2027-06-30")),
      () => mill.ann.post_call(granting(mill, [:plumbing], "2027-03-31")),
    )
  })
}

// This is called for each of two users, on one server. If the test can't make an export work, it
// prints a line to add here, and a release waits for that.
fn set_up_users(name: Str) -> Customer {
  (user, signed_out, admin) = (agent(name), joined("old-{name}"), signed_in("admin"))
  expect signed_out.post("/_calls/sign_out", "").status() == 204
  (leaver, leaver_id) = invited("left-{name}", :admin)
  owner = joined("owner-{name}")
  fill_register(name, user, owner)
  Customer {
    people: [user, owner],
    staff: [copy admin],
    staff_only: ["/_calls/people/*"],
    refused: [(signed_out, "/_calls/account/me")],
    leavers: [(leaver, admin.new_call(Server.people.set_disabled(leaver_id, true)))],
  }
}

// Sends one working call to each export whose arguments the test can't make up.
fn fill_register(name: Str, rita: TestClient, owner: TestClient) {
  id = rita.send(Server.lots.add(new_lot("{name} Street", [
    ("owner-{name}", "7/8"),
    (name, "1/8"),
  ])))
  mill = MillLane { id, rita, ann: owner, bo: owner, cy: owner }
  sell(mill, "owner-{name}", "buyer-{name}", "1/8")
  owner.send(Server.letters.withdraw(id, grant(mill, owner, [:zoning], "2027-06-30")))
  _ = grant(mill, owner, [:alteration], "2027-06-30")
  rita.send(recording(mill, helpers.plan(mill, :alteration, "2027-04-15")))
  rita.send(
    Server.requests.ask(
      id,
      helpers.plan(mill, :zoning, "2027-04-15"),
      owner_id(mill, "owner-{name}"),
    )
  )

  spare = new_lot("{name} Yard", [("owner-{name}", "1")])
  change = Edit.of(spare.property, Property { ..spare.property, address: "{name} Court" })
  _ = rita.send(Server.corrections.set_property(rita.send(Server.lots.add(spare)), change))
}
