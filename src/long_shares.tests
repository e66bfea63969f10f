// Every share and total can be read in full, however many digits it has.
import test_tabs { BrowserTab, css }
import server/scenarios { checkpoint }
import ../share/kinds { FilingKind }
import ./helpers { MillLane, accepted, grant, new_lot, plan, recording }
import ./lots
import ./main { play }
import ./people { agent }

with scenarios, test_tabs

// Ann, Bo and Cy own these shares of 12 Mill Lane. If there are only two, Bo stands in for Cy.
fn lot_of(shares: [(Str, Str)]) -> MillLane {
  (rita, since) = (agent("rita"), checkpoint())
  id = rita.send(Server.lots.add(new_lot("12 Mill Lane", shares)))
  owners = shares.map(((name, _)) => accepted(name, since))
  MillLane { id, rita, ann: owners[0], bo: owners[1], cy: owners[owners.size - 1] }
}

// Whatever shows this text is in the window, and no part of it is cut off or spills over its
// neighbors.
fn check_fits(tab: BrowserTab, text: Str) {
  expect not tab.overflows_horizontally(css("html"))
  if tab.count(css("body"), showing: text) > 0 {
    expect not tab.overflows_horizontally(css("body *", showing: text))
  }
}

test "a long total can be read in full, with nothing over it" {
  set_time_limit(5m)
  (shares, total): (List<(Str, Str)>, Str) = each(
    ([("ann", "33.334%"), ("bo", "33.333%"), ("cy", "33.333%")], "66667/100000"),
    (
      [("ann", "500000000000000/999999999999999"), ("bo", "499999999999999/999999999999999")],
      "500000000000000/999999999999999",
    ),
  )
  play(() => {
    mill = lot_of(shares)
    _ = grant(mill, mill.ann, FilingKind.all, "2027-06-30")
    if shares.size == 3 { _ = grant(mill, mill.bo, FilingKind.all, "2027-06-30") }
    record_id = mill.rita.send(recording(mill, plan(mill, :zoning, "2027-03-01")))
    job_id = plan(mill, :alteration, "2027-04-15")
    for (address, where_shown) in [
      ("/lots/{mill.id}", ".standings b"),
      ("/filings/{mill.id}/{job_id}", ".total strong"),
      ("/", "td b"),
      ("/filings/{mill.id}/{record_id}", ".sum b"),
    ] {
      tab = mill.rita.open_tab(address)
      for width in [390, 1200] {
        tab.resize(width, 800)
        expect Set.of(tab.texts(css(where_shown))) == Set.of([Text(total)])
        others = tab.bounding_boxes(css(".meter, .share-bar, .badge, dt, small"))
        for box in tab.bounding_boxes(css(where_shown)) {
          expect not others.any(other => other.overlaps(box))
        }

        check_fits(tab, total)
      }

      tab.close()
    }
  })
}
