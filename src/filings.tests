import tasks
import test_tabs { css }
import server/scenarios { checkpoint, kill, start, wait }
import ./helpers {
  Days, Member, MillLane, another_lot, client_of, day, grant, granting, mail_to, march, members,
  mill_lane, new_lot, plan, record_deed, recording, sale, says, sell, shown_lot, table_rows, undo,
}
import ./letters
import ./main { play }
import ./people { agent }
import ./transfers { Deed }

with scenarios

// Ann and Cy, with two thirds between them, are behind a filing. Returns the ids of its job and
// Cy's letter.
fn ready_filing(mill: MillLane) -> (Text, Text) {
  _ = grant(mill, mill.ann, [:zoning], "2027-06-30")
  (plan(mill, :zoning, "2027-03-01"), grant(mill, mill.cy, [:zoning], "2027-03-01"))
}

fn record_of(mill: MillLane, id: Str) -> Record? {
  if mill.rita.send(Server.filings.one(mill.id, id)) is :recorded(found) { found } else { none }
}

test "a recorded filing keeps its authority through sales, withdrawals, expiry and a restart" {
  play(() => {
    mill = mill_lane()
    (id, cys_letter) = ready_filing(mill)
    _ = mill.rita.send(recording(mill, id))
    as_filed = record_of(mill, id) else panic("it was recorded")
    expect "{as_filed.authority.behind}" == "2/3"

    mill.cy.send(Server.letters.withdraw(mill.id, cys_letter))
    wait(24h)
    record_deed(mill, Deed { ..sale(mill, "ann", "di", "1/2"), dated: day("2027-03-02") })
    kill()
    start([])
    expect record_of(mill, id) == as_filed
  })
}

test "a filing isn't recorded from a screen that shows a majority which has since gone" {
  play(() => {
    mill = mill_lane()
    (id, cys_letter) = ready_filing(mill)
    call = recording(mill, id)
    match each("withdrawn", "sold", "expired") {
      "withdrawn" => mill.cy.send(Server.letters.withdraw(mill.id, cys_letter))
      "sold" => sell(mill, "cy", "di", "1/6")
      else => wait(15h)
    }

    expect mill.rita.send(call) fails e
      and e.message == "The shares behind you today total 1/2, and you need more than half."
    expect record_of(mill, id) is none
  })
}

test "a filing isn't recorded on other letters than the agent saw" {
  play(() => {
    mill = mill_lane()
    (id, cys_letter) = ready_filing(mill)
    call = recording(mill, id)
    mill.cy.send(Server.letters.withdraw(mill.id, cys_letter))
    _ = grant(mill, mill.bo, [:zoning], "2027-06-30")
    expect mill.rita.send(call) fails e and e.code == "changed_elsewhere"
  })
}

test "a screen that was left open overnight can't record a filing under yesterday's date" {
  play(() => {
    mill = mill_lane()
    for owner in [copy mill.ann, copy mill.bo] { _ = grant(mill, owner, [:zoning], "2027-06-30") }
    call = recording(mill, plan(mill, :zoning, "2027-03-01"))
    wait(15h)
    expect mill.rita.send(call) fails e and e.code == "changed_elsewhere"
  })
}

test "letters for one lot do nothing for another with the same owners" {
  play(() => {
    mill = mill_lane()
    _ = ready_filing(mill)
    elm = another_lot(mill, "Elm Row", [("ann", "1")])
    expect mill.rita.send(recording(elm, plan(elm, :zoning, "2027-03-01"))) fails e
      and e.message.contains("total 0,")
  })
}

test "only the lot's agent can record a filing, and only once" {
  play(() => {
    mill = mill_lane()
    call = recording(mill, ready_filing(mill).0)
    expect mill.ann.send(call) fails e and e.kind is :forbidden
    expect agent("sam").send(call) fails e and e.kind is :not_found
    _ = mill.rita.send(call)
    expect mill.rita.send(call) fails e and e.message == "That filing has already been recorded."
  })
}

test "just the owners whose letters it relied on hear of a filing" {
  play(() => {
    mill = mill_lane()
    (id, since) = (ready_filing(mill).0, checkpoint())
    _ = mill.rita.send(recording(mill, id))
    for name in ["ann", "cy"] {
      expect mail_to(name, since) is [text] and text.contains("Work: Rear extension")
    }

    expect mail_to("bo", since).is_empty()
  })
}

test "a withdrawal that races a filing always works, and the filing is whole or refused" {
  play(() => {
    mill = mill_lane()
    (id, cys_letter) = ready_filing(mill)
    racers = [
      mill.rita.new_call(recording(mill, id)),
      mill.cy.new_call(Server.letters.withdraw(mill.id, cys_letter)),
    ]
    simulate(only: [], () => {
      replies = tasks.map_index(2, i => racers[i].send())
      expect mill.cy.send(Server.letters.one(mill.id, cys_letter)).status is :withdrawn
      match record_of(mill, id) {
        some(found) => expect replies[0].status() == 200 and "{found.authority.behind}" == "2/3"
        none => expect replies[0].contains("you need more than half")
      }
    })
  })
}

test "a filing is recorded once, even if the server crashes or its disk fails" {
  play(() => {
    mill = mill_lane()
    id = ready_filing(mill).0
    (rita, call) = (mill.rita.with_header("idempotency-key", "filing"), recording(mill, id))
    _ = simulate(() => rita.post_call(call))
    _ = rita.send(call)
    expect record_of(mill, id) is not none and shown_lot(mill).jobs.is_empty()
  })
}

// ## Against a plain model

type Kind = FilingKind where it is :zoning | :plumbing
type Sixths = Int where 1 <= it <= 3

type Step =
  | sell(Member, Member, Sixths)
  | sell_all(Member, Member)
  | grant(Member, Kind, Days)
  | withdraw_newest(Member)
  | next_day

type Steps = List<Step> where it.size <= 14

data ModelLetter { id: Text, owner: Member, kind: Kind, last_day: Int, has_ended: Bool = false }

// It knows nothing of tenures, and just ends a person's letters when they've sold everything.
data Model { sixths: List<Int> = [3, 2, 1], letters: List<ModelLetter> = [], today: Int = 1 }

fn Model.authorizes(self, person: Member, kind: Kind, on_day: Int) -> Bool {
  @letters.any(
    it => it.owner == person and it.kind == kind and on_day <= it.last_day and not it.has_ended
  )
}

fn Model.sixths_behind(self, kind: Kind) -> Int {
  members.sum(person => if @authorizes(person, kind, @today) { @sixths[Int(person)] } else { 0 })
}

// Takes the step on the server too.
fn Model.follow(edit self, mill: MillLane, step: Step) {
  match step {
    :sell(seller, buyer, sixths) => @sell(mill, seller, buyer, sixths)
    :sell_all(seller, buyer) => @sell(mill, seller, buyer, @sixths[Int(seller)])
    :grant(owner, kind, days) => {
      last_day = @today + days
      call = granting(mill, client_of(mill, owner), [kind], march(last_day))
      if @sixths[Int(owner)] == 0 or @authorizes(owner, kind, last_day) {
        expect client_of(mill, owner).send(call) fails e and e.kind is :invalid | :not_found
      } else {
        @letters.push(ModelLetter { id: client_of(mill, owner).send(call), owner, kind, last_day })
      }
    }
    :withdraw_newest(owner) => {
      at = @letters.find_last_where(it => it.owner == owner and not it.has_ended) else return
      client_of(mill, owner).send(Server.letters.withdraw(mill.id, @letters[at].id))
      @letters[at].has_ended = true
    }
    :next_day => {
      wait(24h)
      @today += 1
    }
  }
}

fn Model.sell(edit self, mill: MillLane, seller: Member, buyer: Member, sixths: Int) {
  held = @sixths[Int(seller)]
  if held == 0 { return }
  if seller == buyer or sixths > held {
    expect sell(mill, seller.name, buyer.name, "{sixths}/6") fails e and e.kind is :invalid
    return
  }

  sell(mill, seller.name, buyer.name, "{sixths}/6")
  @sixths[Int(seller)] -= sixths
  @sixths[Int(buyer)] += sixths
  for edit letter in @letters {
    if letter.owner == seller and sixths == held { letter.has_ended = true }
  }
}

// After each step, Rita tries to record a zoning filing. Returns how many she recorded.
fn compare_with_model(steps: [Step]) -> Int {
  mill = mill_lane()
  var model = Model {}, records = Map<Text, Record>()
  for step in steps {
    sixths_before = model.sixths
    model.follow(mill, step)

    // Every deed is dated March 1, so it comes late for each filing that has been recorded.
    if model.sixths != sixths_before {
      for _, edit earlier in records { earlier.has_late_transfer = true }
    }

    (id, sixths) = (plan(mill, :zoning, "2027-04-15"), model.sixths_behind(:zoning))
    if sixths > 3 {
      _ = mill.rita.send(recording(mill, id))
      records[id] = record_of(mill, id) else panic("it was recorded")
      expect records[id].authority.behind == Fraction(sixths, 6)
    } else {
      expect mill.rita.send(recording(mill, id)) fails e
        and e.message.contains("total {Fraction(sixths, 6)},")
    }
  }

  for id, as_filed in records { expect record_of(mill, id) == as_filed }

  records.size
}

test "after any history, a filing is recorded just when a plain model has more than half" (
  steps: Steps,
) {
  set_time_limit(5m)

  // With these in force from the start, most steps change the total.
  first: List<Step> = [:grant(:ann, :zoning, 2), :grant(:cy, :zoning, 1)]
  play(() => { _ = compare_with_model(first + steps) })
}

test "a majority that's sold and bought back needs a new letter" {
  play(() => {
    expect compare_with_model([
      :sell_all(:cy, :ann),
      :grant(:ann, :zoning, 0),
      :sell_all(:ann, :bo),
      :sell_all(:bo, :ann),
      :grant(:ann, :zoning, 0),
      :next_day,
    ]) == 2
  })
}

// ## Through the page

test "an agent records a filing, and finds it in her lists" with test_tabs {
  play(() => {
    mill = mill_lane()
    tab = mill.rita.open_tab("/filings/{mill.id}/{ready_filing(mill).0}")
    tab.click("Record as filed: Zoning")
    expect tab.texts(css("dialog dt, dialog dd b")) == ["ann", "1/2", "cy", "1/6", "Total", "2/3"]
    tab.type("Application number", "Z-77")
    tab.set_network(:lost_reply(1))
    tab.click("Record filing")
    wait(45s)
    expect says(tab, "rita filed this for 12 Mill Lane (Parcel of 12 Mill Lane) on March 1, 2027")
    expect tab.texts(css("dd b")) == ["1/2", "1/6", "1/3", "2/3"]
    expect tab.texts(css("dt small")) == [
      "Letter of Mar 1, 2027, through Jun 30, 2027",
      "Letter of Mar 1, 2027, through Mar 1, 2027",
      "Not counted",
    ]
    expect tab.texts(css(".segment.behind small")) == ["ann", "cy"]

    tab.click("Filings")
    expect table_rows(tab) == ["Rear extension | 12 Mill Lane | Zoning | Z-77 | Mar 1, 2027 | 2/3"]
    tab.visit("/lots/{mill.id}?tab=recorded")
    expect table_rows(tab) == ["Rear extension | Zoning | Z-77 | Mar 1, 2027 | 2/3"]
  })
}

test "an agent is stopped if a letter is withdrawn as she's about to record" with test_tabs {
  play(() => {
    mill = mill_lane()
    (id, cys_letter) = ready_filing(mill)
    tab = mill.rita.open_tab("/filings/{mill.id}/{id}")
    tab.click("Record as filed: Zoning")
    tab.set_network(:late_request(5s))
    tab.click("Record filing")
    mill.cy.send(Server.letters.withdraw(mill.id, cys_letter))
    wait(30s)
    expect says(tab, "The shares behind you today total 1/2, and you need more than half.")
    tab.click("Cancel")
    expect tab.is_disabled("Record as filed: Zoning")
  })
}

test "an owner sees just the filings that relied on them, even after selling" with test_tabs {
  play(() => {
    mill = mill_lane()
    _ = mill.rita.send(recording(mill, ready_filing(mill).0))
    sell(mill, "cy", "bo", "1/6")
    expect mill.cy.open_tab("/properties/{mill.id}").texts(css(".reliances small, .reliances span"))
      == ["Zoning · Filed Mar 1, 2027 · No. B-1042", "Your share then: 1/6"]
    expect not says(mill.bo.open_tab("/properties/{mill.id}"), "Rear extension")
  })
}

test "a record points out an earlier sale that was recorded late, and keeps its total"
    with test_tabs {
  play(() => {
    mill = mill_lane()
    id = ready_filing(mill).0
    _ = mill.rita.send(recording(mill, id))
    deed = Deed { ..sale(mill, "cy", "di", "1/6"), dated: day("2027-02-28") }
    mill.rita.send(Server.transfers.record(mill.id, Seen.of(0), deed))
    tab = mill.rita.open_tab("/filings/{mill.id}/{id}")
    expect says(tab, "was only recorded after it") and tab.texts(css(".sum b")) == ["2/3"]
  })
}

test "a sale isn't called late if the filing counted it, or if it came afterward" {
  play(() => {
    mill = mill_lane()
    deed = Deed { ..sale(mill, "bo", "di", "1/6"), dated: day("2027-02-01") }
    mill.rita.send(Server.transfers.record(mill.id, Seen.of(0), deed))
    id = ready_filing(mill).0
    sell(mill, "bo", "di", "1/12")  // Its deed has the filing's own date.
    _ = mill.rita.send(recording(mill, id))
    wait(24h)
    record_deed(mill, Deed { ..sale(mill, "cy", "di", "1/6"), dated: day("2027-03-02") })
    expect record_of(mill, id)?.has_late_transfer == false
  })
}

test "a record warns of a deed with its own date that's recorded later, and not of the next day's"
    with test_tabs {
  (dated, is_late) = each(("2027-03-01", true), ("2027-03-02", false))
  play(() => {
    mill = mill_lane()
    id = ready_filing(mill).0
    _ = mill.rita.send(recording(mill, id))
    wait(48h)
    record_deed(mill, Deed { ..sale(mill, "ann", "di", "1/2"), dated: day(dated) })
    tab = mill.rita.open_tab("/filings/{mill.id}/{id}")
    expect tab.texts(css(".sum b")) == ["2/3"]
    expect tab.count(css(".alert.warning")) == if is_late { 1 } else { 0 }
    expect says(tab, "dated on or before the day of this filing was only recorded after it")
      == is_late
  })
}

type DaysAfter = Int where -2 <= it <= 2
type DeedDays = List<DaysAfter> where it.size <= 3

test "a record warns just if it missed a deed that may have been signed before it" (
  counted: DeedDays,
  missed: DeedDays,
) {
  set_time_limit(5m)
  play(() => {
    mill = mill_lane()
    id = ready_filing(mill).0
    for days in counted { sell_by_deed_of(mill, -days.abs()) }
    _ = mill.rita.send(recording(mill, id))
    wait(48h)
    for days in missed { sell_by_deed_of(mill, days) }

    // Only a deed from a later day was surely signed after the filing.
    expect record_of(mill, id)?.has_late_transfer == (not missed.all(days => days >= 1))
  })
}

type UndoneDeeds = List<(DaysAfter, Bool)> where it.size <= 4

test "a record's warning ignores just the mistakes that were both made and undone after it" (
  undoes_counted: Bool,
  missed: UndoneDeeds,
) {
  set_time_limit(5m)
  play(() => {
    mill = mill_lane()
    id = ready_filing(mill).0
    sell_by_deed_of(mill, 0)
    _ = mill.rita.send(recording(mill, id))
    wait(48h)
    if undoes_counted { undo(mill) }
    var is_late = undoes_counted
    for (days, is_mistake) in missed {
      sell_by_deed_of(mill, days)
      if is_mistake { undo(mill) } else if days <= 0 { is_late = true }
      expect record_of(mill, id)?.has_late_transfer == is_late
    }
  })
}

fn sell_by_deed_of(mill: MillLane, days_after_filing: Int) {
  dated = day("2027-03-01").plus_days(days_after_filing) else panic("it's a near day")
  record_deed(mill, Deed { ..sale(mill, "bo", "di", "1/60"), dated })
}
