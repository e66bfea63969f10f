import calls { Seen }
import test_tabs { open_tab }
import server/scenarios { TestClient, anonymous, checkpoint, wait }
import ./account { mailed_code, signed_in }
import ./helpers { accepted, mill_lane, owner_id, sell, shown_lot }
import ./corrections
import ./main { play }
import ./people
import ./properties
import ./reset
import ./roles { Role }
import ./lots

// Returns someone whom the admin has invited, and their account's id.
pub fn invited(name: Str, role: Role = :owner) -> (TestClient, Text) {
  (admin, since) = (signed_in("admin"), checkpoint())
  admin.send(Server.people.invite(name, "{name}@example.com", role))
  anonymous().send(Server.reset.set_password(mailed_code(name, since), "a-password"))
  (signed_in(name), id_of(admin, name))
}

pub fn agent(name: Str) -> TestClient { invited(name, :agent).0 }

pub fn id_of(admin: TestClient, name: Str) -> Text {
  everyone = admin.send(Server.people.list())
  copy (everyone.first_where(it => it.email == "{name}@example.com") else panic("not listed")).id
}

test "an admin invites someone as an agent, demotes them, and disables them"
    with scenarios, test_tabs {
  play(() => {
    (office, since) = (signed_in("admin").open_tab("/people"), checkpoint())
    office.type("Their name", "ann")
    office.type("Their email", "ann@example.com")
    office.type("Their role", "agent")
    office.click("Invite")
    anonymous().send(Server.reset.set_password(mailed_code("ann", since), "a-password"))

    ann = signed_in("ann")
    expect ann.send(Server.lots.list()).is_empty()
    office.click("Make ann@example.com owner")
    expect ann.send(Server.lots.list()) fails e and e.kind is :forbidden
    office.click("Disable ann@example.com")
    expect ann.send(Server.people.list()) fails e and e.kind is :signed_out
  })
}

test "an agent can't list, invite or disable people" with scenarios {
  play(() => {
    (rita, (_, bo_id)) = (agent("rita"), invited("bo"))
    inviting = Server.people.invite("cy", "cy@example.com", :agent)
    expect rita.send(inviting) fails e and e.kind is :forbidden
    expect rita.send(Server.people.list()) fails e and e.kind is :forbidden
    expect rita.send(Server.people.set_disabled(bo_id, true)) fails e and e.kind is :forbidden
  })
}

test "an admin can disable another, even the first, but not themselves" with scenarios {
  play(() => {
    ((ann, ann_id), first) = (invited("ann", :admin), signed_in("admin"))
    ann.send(Server.people.set_disabled(id_of(ann, "admin"), true))
    expect first.send(Server.people.list()) fails e and e.kind is :signed_out
    expect ann.send(Server.people.set_disabled(ann_id, true)) fails e and e.kind is :forbidden
  })
}

test "an admin can't lock someone out while they own a share" with scenarios {
  play(() => {
    (mill, admin) = (mill_lane(), signed_in("admin"))
    disabling = Server.people.set_disabled(owner_id(mill, "cy"), true)
    expect admin.send(disabling) fails e and e.message.starts_with("They own a share")
    sell(mill, "cy", "di", "1/6")
    admin.send(disabling)
    expect sell(mill, "bo", "cy", "1/6") fails e and e.message.contains("is disabled")
    expect admin.send(Server.people.withdraw(owner_id(mill, "di"))) fails e
      and e.message.starts_with("They own a share")
  })
}

test "an admin can't delete a seller before they've read of their transfer" with scenarios {
  play(() => {
    (mill, admin) = (mill_lane(), signed_in("admin"))
    sell(mill, "cy", "di", "1/6")
    sell(mill, "di", "ann", "1/6")
    expect admin.send(Server.people.withdraw(id_of(admin, "di"))) fails e and e.kind is :invalid
  })
}

type Measure = delete | disable | enable | promote | demote
type Measures = List<Measure> where it.size <= 4

test "nothing that an admin does takes a transfer from either side for good" (
  measures: Measures,
  has_sold_all: Bool,
) with scenarios {
  set_time_limit(5m)
  play(() => {
    (mill, admin) = (mill_lane(), signed_in("admin"))
    sell(mill, "cy", "di", "1/6")
    sell(mill, "di", "ann", if has_sold_all { "1/6" } else { "1/12" })
    id = id_of(admin, "di")
    for measure in measures + [Measure.enable] {
      _ = admin.post_call(match measure {
        :delete => Server.people.withdraw(id)
        :disable => Server.people.set_disabled(id, true)
        :enable => Server.people.set_disabled(id, false)
        :promote => Server.people.set_role(id, :agent)
        :demote => Server.people.set_role(id, :owner)
      })
    }

    wait(1m)
    since = checkpoint()
    admin.send(Server.people.invite("di", "di@example.com", :owner))
    expect accepted("di", since).send(Server.properties.list()).map(it => it.transfers.size) == [2]
  })
}

test "an invitation can be withdrawn once its lot has been removed" with scenarios {
  play(() => {
    (mill, admin) = (mill_lane(), signed_in("admin"))
    sell(mill, "cy", "di", "1/6")
    sell(mill, "di", "ann", "1/6")
    mill.rita.send(Server.corrections.remove_lot(mill.id, Seen.of(shown_lot(mill).property)))
    admin.send(Server.people.withdraw(id_of(admin, "di")))
    expect not admin.send(Server.people.list()).any(it => it.name == "di")
  })
}
