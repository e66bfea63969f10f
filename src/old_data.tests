// Data that earlier builds saved still opens. Each folder has what one scene at 12 Mill Lane left.
import test_tabs { css }
import server/scenarios { checkpoint, kill, start, wait }
import ./account { signed_in }
import ./helpers {
  MillLane, accepted, cards, grant, mail_to, recording, requests_to, say_no, says, shares,
  suggested_for, table_rows, transfers_tab,
}
import ./main { play_in }

with scenarios, test_tabs

// Ann granted zoning and plumbing through June 30, and Cy plumbing through March 31. Rita recorded
// a plumbing filing, planned a zoning one for April 15, and asked Bo about that.
const before_jobs_0: [u8] = embed "before_jobs/state.0"
const before_jobs_1: [u8] = embed "before_jobs/state.1"
const old_job_id = "0668a13e0fd7e8a2f03030ad5f312e7e"
const old_filing_id = "0668a13e0f8db0e7dfeaea92b8fb7fec"

// Rita recorded a sale of 1/4 from Ann to Bo, dated February 20.
const before_undo_0: [u8] = embed "before_undo/state.0"
const before_undo_1: [u8] = embed "before_undo/state.1"

// While the relay was down, Rita asked all three about a zoning filing, and recorded a sale of 1/4
// from Ann to Di, who had no account.
const with_waiting_mail_0: [u8] = embed "with_waiting_mail/state.0"
const with_waiting_mail_1: [u8] = embed "with_waiting_mail/state.1"

// Each scene has the same idempotency keys, so a write has to wait this long for the saved ones to
// expire.
const key_lifetime = 48h

// The store keeps its data in two files.
fn play_on(state_0: [u8], state_1: [u8], time_zone: Str = "UTC", scene: fn(MillLane)) {
  files: [(Str, [u8])] = [("data/state.0", state_0), ("data/state.1", state_1)]
  play_in(time_zone, files: files, () => scene(MillLane {
    id: "0668a13e0befe8b4d87bc0078897fee0",
    rita: signed_in("rita"),
    ann: signed_in("ann"),
    bo: signed_in("bo"),
    cy: signed_in("cy"),
  }))
}

test "a filing planned before there were jobs is a job of one, with its link and its request" {
  play_on(before_jobs_0, before_jobs_1, mill => {
    office = mill.rita.open_tab("/filings/{mill.id}/{old_job_id}")
    expect office.texts(css("h1, .total strong")) == ["Rear extension", "1/2"]
    expect office.is_visible("Asked today") and office.is_visible("Ask cy")
    expect cards(mill, mill.bo) == ["Zoning"] and cards(mill, mill.cy).is_empty()
    expect suggested_for(mill, old_job_id) == "bo"

    office.close()
    wait(key_lifetime)
    say_no(mill, mill.bo, old_job_id, [:zoning])
    expect suggested_for(mill, old_job_id) == "cy"

    _ = grant(mill, mill.cy, [:zoning], "2027-06-30")
    expect mill.rita.send(recording(mill, old_job_id)) == old_job_id
  })
}

test "an old record reads as it did, at its old link" {
  play_on(before_jobs_0, before_jobs_1, mill => {
    tab = mill.rita.open_tab("/filings/{mill.id}/{old_filing_id}")
    expect says(tab, "Plumbing filing · No. B-1042")
    expect says(tab, "rita filed this for 12 Mill Lane (Parcel of 12 Mill Lane) on March 1, 2027")
    expect tab.texts(css("dd b")) == ["1/2", "1/6", "1/3", "2/3"]
  })
}

test "old data that opens in another zone has its times in the new one, and keeps its days" {
  // They were saved just after 09:00 on March 1, with the office on UTC.
  play_on(before_jobs_0, before_jobs_1, time_zone: "Pacific/Pago_Pago", mill => {
    tab = mill.rita.open_tab("/filings/{mill.id}/{old_filing_id}")
    expect says(tab, "on March 1, 2027, with letters")
    expect says(tab, "Letter of Feb 28, 2027, through Jun 30, 2027")
    tab.click(css("dl > :first-child a"))
    expect says(tab, "Granted by ann on Feb 28, 2027, 10:00 PM SST (Pacific/Pago_Pago).")
  })
}

test "a mistake that an earlier build saved can be undone, and stays so after a restart" {
  play_on(before_undo_0, before_undo_1, mill => {
    wait(key_lifetime)
    tab = transfers_tab(mill)
    tab.click("Undo")
    tab.click("Undo transfer")
    tab.close()
    kill()
    start([])
    expect shares(mill) == "ann 1/2, bo 1/3, cy 1/6"
    expect table_rows(transfers_tab(mill)) == [
      "Correction | bo | ann | 1/4 | Feb 20, 2027 | ",
      "Sale Undone | ann | bo | 1/4 | Feb 20, 2027 | ",
    ]
  })
}

test "each kind of mail that an earlier build left waiting is sent" {
  play_on(with_waiting_mail_0, with_waiting_mail_1, _ => {
    since = checkpoint()
    wait(15m)
    for name in ["ann", "bo", "cy"] { expect requests_to(name, since) == ["Zoning"] }
    for name in ["ann", "di"] {
      expect mail_to(name, since).count(it => it.starts_with("rita has recorded a transfer")) == 1
    }

    wait(key_lifetime)
    expect accepted("di", since).send(Server.account.me()).has_properties
  })
}
