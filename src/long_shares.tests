// Every share and total can be read in full, however many digits it has.
import test_tabs { BrowserTab, css }
import server/scenarios { checkpoint }
import ../share/kinds { FilingKind }
import ./helpers {
  MillLane, accepted, every_screen, fill_every_list, grant, mill_lane, new_lot, plan, recording,
  says, sell, shown_lot,
}
import ./main { play }

with scenarios, test_tabs

// Whatever shows this text is in the window, and no part of it is cut off or spills over its
// neighbors. A table's rows hang into the margin by design, so those go by their cells.
fn check_fits(tab: BrowserTab, text: Str) {
  expect not tab.overflows_horizontally(css("html"))
  showing = css("body :not(:has(td), option)", showing: text)
  if tab.texts(showing).is_empty() { return }

  window = tab.bounding_box(css("html"))
  expect not tab.overflows_horizontally(showing)
  expect tab.bounding_boxes(showing).all(box => box.x >= 0.0 and box.x + box.width <= window.width)
}

test "a long total can be read in full, with nothing over it" {
  set_time_limit(5m)
  (shares, total): (List<(Str, Str)>, Str) = each(
    ([("ann", "33.334%"), ("bo", "33.333%"), ("cy", "33.333%")], "66667/100000"),
    (
      [("ann", "500000000000000/999999999999999"), ("bo", "499999999999999/999999999999999")],
      "500000000000000/999999999999999",
    ),
  )
  play(() => {
    mill = mill_lane(shares: shares)
    _ = grant(mill, mill.ann, FilingKind.all, "2027-06-30")
    if shares.size == 3 { _ = grant(mill, mill.bo, FilingKind.all, "2027-06-30") }
    record_id = mill.rita.send(recording(mill, plan(mill, :zoning, "2027-03-01")))
    job_id = plan(mill, :alteration, "2027-04-15")
    for (address, where_shown) in [
      ("/lots/{mill.id}", ".standings b"),
      ("/filings/{mill.id}/{job_id}", ".total strong"),
      ("/", "td b"),
      ("/filings/{mill.id}/{record_id}", ".sum b"),
    ] {
      tab = mill.rita.open_tab(address)
      for width in [390, 1200] {
        tab.resize(width, 800)
        expect Set.of(tab.texts(css(where_shown))) == Set.of([Text(total)])
        others = tab.bounding_boxes(css(".meter, .share-bar, .badge, dt, small"))
        for box in tab.bounding_boxes(css(where_shown)) {
          expect not others.any(other => other.overlaps(box))
        }

        check_fits(tab, total)
      }

      tab.close()
    }
  })
}

// A lot that's cut into 100 or more parts, with something in each list. Its address and
// one owner's name are long enough to crowd a table. Only a share has a slash there.
fn lot_in_powers_of_ten(zeros: Int) -> MillLane {
  whole = 10.pow(zeros)
  (anns, bos) = (whole / 2 + 1, whole / 3)
  mill = mill_lane(
    shares: [
      ("ann", "{anns}/{whole}"),
      ("bo", "{bos}/{whole}"),
      ("cy", "{whole - anns - bos}/{whole}"),
    ],
    address: "1200 North Commonwealth Avenue, Upper Millbrook",
  )
  fill_every_list(mill, "{whole / 100 * 6 + 1}/{whole}")
  sell(mill, "cy", "maximiliana-featherstonehaugh-cholmondeley", "{whole / 100 + 1}/{whole}")
  _ = plan(mill, :demolition, "2027-03-20")
  mill
}

// Tables turn into cards between the middle two.
const widths = [390, 650, 770, 1200]

fn check_every_width(tab: BrowserTab) {
  for width in widths {
    tab.resize(width, 800)
    check_fits(tab, "/")
  }
}

test "no share or total is cut off or spills over, on any screen" {
  set_time_limit(10m)
  zeros = each(2, 5, 15)
  play(() => {
    for (reader, address) in every_screen(lot_in_powers_of_ten(zeros)) {
      tab = reader.open_tab(address)
      check_every_width(tab)
      tab.close()
    }
  })
}

test "nor is one in a dialog, a refusal or a printed record" {
  set_time_limit(5m)
  play(() => {
    mill = lot_in_powers_of_ten(15)
    lot = shown_lot(mill)
    tab = mill.rita.open_tab("/filings/{mill.id}/{lot.jobs[1].id}")
    tab.click("Record as filed: Demolition")
    check_every_width(tab)

    tab.visit("/lots/{mill.id}?tab=transfers")
    tab.click("Undo")
    check_every_width(tab)
    tab.click("Cancel")
    tab.click("Record a transfer")
    tab.type("From", "ann, ann@example.com (500000000000001/1000000000000000)")
    tab.type("To", "bo, bo@example.com")
    check_every_width(tab)
    check_field_fits(tab, "From")
    check_field_fits(tab, "Share that changes hands")
    tab.type("Share that changes hands", "1")
    tab.click("Record transfer")
    expect says(tab, "which is 500000000000001/1000000000000000 of the lot.")
    check_every_width(tab)

    tab.visit("/lots/new")
    tab.type("Share of owner 1", "500000000000001/1000000000000000")
    expect says(tab, "leave 499999999999999/1000000000000000 of the lot")
    check_every_width(tab)
    check_field_fits(tab, "Share of owner 1")

    tab.visit("/filings/{mill.id}/{lot.filings[0].id}")
    tab.set_printing(true)
    check_every_width(tab)
  })
}

fn check_field_fits(tab: BrowserTab, label: Str) {
  for width in widths {
    tab.resize(width, 800)
    expect not tab.overflows_horizontally(label)
  }
}
