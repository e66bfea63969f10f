import test_tabs { css }
import server/scenarios { anonymous }
import ./account { joined }
import ./main { play }
import ./people { agent }

with scenarios

pub const mill_lane = Property { address: "12 Mill Lane", parcel: "Block 40, Lot 7" }

test "each agent's register lists only her own lots" with test_tabs {
  play(() => {
    (rita, sam) = (agent("rita"), agent("sam"))
    _ = rita.send(Server.lots.add(mill_lane))
    expect rita.open_tab("/lots").texts(css("tbody td")) == ["12 Mill Lane", "Block 40, Lot 7"]
    expect sam.open_tab("/lots").is_visible("No lots yet")
  })
}

test "only an agent can record a lot, and only once" {
  play(() => {
    (rita, adding) = (agent("rita"), Server.lots.add(mill_lane))
    expect anonymous().send(adding) fails e and e.kind is :signed_out
    expect joined("mal").send(adding) fails e and e.kind is :forbidden
    _ = rita.send(adding)
    again = Property { address: "12 Mill Ln", parcel: " block 40, lot 7" }
    expect rita.send(Server.lots.add(again)) fails e
      and e.message == "You've already recorded that parcel, as 12 Mill Lane."
  })
}
