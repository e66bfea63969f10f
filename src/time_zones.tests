// Dates and times are the office's, wherever they're read.
import test_tabs { BrowserTab, css, open_blank_tab }
import time
import server/scenarios { TestClient, wait }
import ./helpers {
  every_screen, fill_every_list, grant, mill_lane, plan, recording, says, table_rows,
}
import ./letters
import ./main { play_in }
import ./office_time { OfficeClock }
import ./state { State }

with scenarios, test_tabs

fn open_in(zone: Str, reader: TestClient, address: Str) -> BrowserTab {
  browser = "{reader.name} in {zone}"
  blank = open_blank_tab(browser: browser)
  blank.set_time_zone(zone)
  blank.close()
  reader.open_tab(address, browser: browser)
}

test "a letter that's withdrawn just after a filing reads so, wherever it's read" {
  zone = each("Europe/London", "America/New_York", "Australia/Sydney")
  play_in("Australia/Sydney", () => {
    mill = mill_lane()
    wait(7h)  // It's then just after 03:00 on March 2 there.
    id = grant(mill, mill.ann, [:zoning], "2027-06-30")
    _ = grant(mill, mill.cy, [:zoning], "2027-06-30")
    _ = mill.rita.send(recording(mill, plan(mill, :zoning, "2027-03-02")))
    mill.ann.send(Server.letters.withdraw(mill.id, id))

    tab = open_in(zone, mill.ann, "/letters/{mill.id}/{id}")
    expect tab.texts(css(".paper footer p")) == [
      "Granted by ann on Mar 2, 2027, 3:00 AM AEDT (Australia/Sydney).",
      "Withdrawn on Mar 2, 2027, 3:00 AM AEDT (Australia/Sydney).",
    ]

    tab.visit("/properties/{mill.id}")
    expect says(tab, "Granted Mar 2, 2027, through Jun 30, 2027")
    expect says(tab, "Zoning · Filed Mar 2, 2027")
  })
}

test "a record doesn't cite a letter from after its own day, wherever it's read" {
  play_in("America/New_York", () => {
    mill = mill_lane()
    wait(16h)  // It's then just after 20:00 on March 1 there.
    _ = grant(mill, mill.ann, [:zoning], "2027-03-01")
    _ = grant(mill, mill.cy, [:zoning], "2027-06-30")
    id = mill.rita.send(recording(mill, plan(mill, :zoning, "2027-03-01")))

    tab = open_in("Asia/Tokyo", mill.rita, "/filings/{mill.id}/{id}")
    expect says(tab, "on March 1, 2027, with letters")
    expect tab.texts(css("dt small")) == [
      "Letter of Mar 1, 2027, through Mar 1, 2027",
      "Letter of Mar 1, 2027, through Jun 30, 2027",
      "Not counted",
    ]

    tab.visit("/lots/{mill.id}?tab=letters")
    expect table_rows(tab) == [
      "cy | Zoning | Mar 1, 2027 | Jun 30, 2027 | In force",
      "ann | Zoning | Mar 1, 2027 | Mar 1, 2027 | In force",
    ]
  })
}

// At any hour, the first two are on different days.
table Place  | zone: Str {
  kiritimati | "Pacific/Kiritimati"
  pago_pago  | "Pacific/Pago_Pago"
  kathmandu  | "Asia/Kathmandu"
  new_york   | "America/New_York"
}

fn read_in(place: Place, reader: TestClient, address: Str) -> Text {
  tab = open_in(place.zone, reader, address)
  shown = tab.screen()
  tab.close()
  shown
}

test "wherever the office is, each screen reads the same around the world" (office: Place) {
  set_time_limit(5m)
  play_in(office.zone, () => {
    mill = mill_lane()
    fill_every_list(mill, "1/12")
    screens = every_screen(mill)
    east = screens.map(((reader, address)) => read_in(:kiritimati, reader, address))
    for i, (reader, address) in screens { expect read_in(:pago_pago, reader, address) == east[i] }
  })
}

test "the hour that comes twice when the clocks go back is told apart" {
  first = time.parse("2027-11-07T05:30:00Z") else panic("a bad time")
  clock = OfficeClock(State { time_zone: "America/New_York" }, first)
  (summer, winter) = (clock.time_of(first), clock.time_of(first + 1h))
  expect (summer.date, summer.time) == (winter.date, winter.time)
  expect (summer.zone, winter.zone) == ("EDT (America/New_York)", "EST (America/New_York)")
}

test "letters of one day still sort by when they were granted" {
  play_in("UTC", () => {
    mill = mill_lane()
    for owner in [copy mill.bo, copy mill.cy, copy mill.ann] {
      _ = grant(mill, owner, [:zoning], "2027-06-30")
      wait(1m)
    }

    tab = mill.rita.open_tab("/lots/{mill.id}?tab=letters")
    tab.click("Granted")
    expect tab.texts(css("td a")) == ["bo", "cy", "ann"]
  })
}
