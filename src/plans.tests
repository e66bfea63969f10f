import server/scenarios
import ./helpers { mill_lane, plan, work }
import ./main { play }
import ./people { agent }

with scenarios

test "only the lot's agent can plan a filing, or see, change or drop one" {
  play(() => {
    mill = mill_lane()
    (id, planned) = (plan(mill, :zoning, "2027-04-15"), work(:zoning, "2027-04-15"))
    change = Edit.of(planned, work(:demolition, "2027-04-15"))
    for (other, refusal) in [
      (copy mill.ann, "Only a permit agent can do that."),
      (agent("sam"), "You have no such lot."),
    ] {
      expect other.post_call(Server.plans.add(mill.id, planned)).contains(refusal)
      expect other.post_call(Server.plans.one(mill.id, id)).contains(refusal)
      expect other.post_call(Server.plans.update(mill.id, id, change)).contains(refusal)
      expect other.post_call(Server.plans.drop(mill.id, id, Seen.of(planned))).contains(refusal)
    }
  })
}

test "a filing can't be planned for the past, or moved there" {
  play(() => {
    mill = mill_lane()
    expect plan(mill, :zoning, "2027-02-28") fails e
      and e.message == "That date has already passed."
    id = plan(mill, :zoning, "2027-03-01")
    change = Edit.of(work(:zoning, "2027-03-01"), work(:zoning, "2027-02-28"))
    expect mill.rita.send(Server.plans.update(mill.id, id, change)) fails e and e.kind is :invalid
  })
}
