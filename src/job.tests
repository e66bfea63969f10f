import test_tabs { css }
import server/scenarios { wait }
import ./account { signed_in }
import ./helpers { MillLane, cards, grant, recording, say_no, says, suggested_for }
import ./main { play_in }

// The last build before jobs saved these, in a scene at 12 Mill Lane. Ann granted zoning and
// plumbing through June 30, and Cy plumbing through March 31. Rita recorded a plumbing filing,
// planned a zoning one for April 15, and asked Bo about that.
const old_journal: [u8] = embed "before_jobs/state.0"
const old_spare_journal: [u8] = embed "before_jobs/state.1"
const old_lot_id = "0668a13e0befe8b4d87bc0078897fee0"
const old_plan_id = "0668a13e0fd7e8a2f03030ad5f312e7e"
const old_filing_id = "0668a13e0f8db0e7dfeaea92b8fb7fec"

fn play_on_old_data(time_zone: Str = "UTC", scene: fn(MillLane)) {
  files: [(Str, [u8])] = [("data/state.0", old_journal), ("data/state.1", old_spare_journal)]
  play_in(time_zone, files: files, () => scene(MillLane {
    id: old_lot_id,
    rita: signed_in("rita"),
    ann: signed_in("ann"),
    bo: signed_in("bo"),
    cy: signed_in("cy"),
  }))
}

test "an old plan is a job of one filing, at its old link and with its request"
    with scenarios, test_tabs {
  play_on_old_data(mill => {
    office = mill.rita.open_tab("/filings/{mill.id}/{old_plan_id}")
    expect office.texts(css("h1, .total strong")) == ["Rear extension", "1/2"]
    expect office.is_visible("Asked today") and office.is_visible("Ask cy")
    expect cards(mill, mill.bo) == ["Zoning"] and cards(mill, mill.cy).is_empty()
    expect suggested_for(mill, old_plan_id) == "bo"

    // Each scene has the same idempotency keys, so a write has to wait for the saved ones to
    // expire.
    office.close()
    wait(48h)
    say_no(mill, mill.bo, old_plan_id, [:zoning])
    expect suggested_for(mill, old_plan_id) == "cy"

    _ = grant(mill, mill.cy, [:zoning], "2027-06-30")
    expect mill.rita.send(recording(mill, old_plan_id)) == old_plan_id
  })
}

test "an old record reads as it did, at its old link" with scenarios, test_tabs {
  play_on_old_data(mill => {
    tab = mill.rita.open_tab("/filings/{mill.id}/{old_filing_id}")
    expect says(tab, "Plumbing filing · No. B-1042")
    expect says(tab, "rita filed this for 12 Mill Lane (Parcel of 12 Mill Lane) on March 1, 2027")
    expect tab.texts(css("dd b")) == ["1/2", "1/6", "1/3", "2/3"]
  })
}

test "once the office has changed zone, times are in the new one, and saved days stay"
    with scenarios, test_tabs {
  // They were saved just after 09:00 on March 1, with the office on UTC.
  play_on_old_data(time_zone: "Pacific/Pago_Pago", mill => {
    tab = mill.rita.open_tab("/filings/{mill.id}/{old_filing_id}")
    expect says(tab, "on March 1, 2027, with letters")
    expect says(tab, "Letter of Feb 28, 2027, through Jun 30, 2027")
    tab.click(css("dl > :first-child a"))
    expect says(tab, "Granted by ann on Feb 28, 2027, 10:00 PM SST (Pacific/Pago_Pago).")
  })
}
