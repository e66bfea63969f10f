// Getting from one screen to another.
import test_tabs { BrowserTab, css }
import server/scenarios { TestClient, anonymous }
import ./account { signed_in }
import ./helpers { every_screen, fill_every_list, mill_lane, plan, sell }
import ./main { play }

with scenarios, test_tabs

fn heading(tab: BrowserTab) -> Text { tab.texts(css("h1")).join(", ") }

test "an agent's overview opens from each of her screens, in a wide window or on a phone" {
  set_time_limit(2m)
  width = each(1200, 390)
  play(() => {
    mill = mill_lane()
    job_id = plan(mill, :zoning, "2027-04-15")
    tab = mill.rita.open_tab("/")
    tab.resize(width, 800)
    for address in [
      "/lots",
      "/filings",
      "/lots/{mill.id}",
      "/filings/{mill.id}/{job_id}",
      "/account",
    ] {
      tab.visit(address)
      expect heading(tab) != "Overview"
      tab.click("Overview")
      expect heading(tab) == "Overview"
    }
  })
}

test "each link in an agent's navigation opens its own screen, and is marked there" {
  set_time_limit(2m)
  width = each(1200, 390)
  play(() => {
    mill = mill_lane()
    sell(mill, "cy", "rita", "1/6")
    tab = mill.rita.open_tab("/account")
    tab.resize(width, 800)
    var opened = List<Text>()
    for label in tab.texts(css("nav a")) {
      tab.click(css("nav a", text: label))
      expect tab.texts(css("nav a[aria-current]")) == [label]
      opened.push(heading(tab))
    }

    expect opened == ["Overview", "Lots", "Recorded filings", "Your properties"]
  })
}

test "every link on every screen has an address, which opens a screen for its reader" {
  set_time_limit(5m)
  play(() => {
    mill = mill_lane()
    fill_every_list(mill, "1/12")
    others: List<(TestClient, Text)> = [
      (mill.rita, "/lots/new"),
      (mill.rita, "/account"),
      (signed_in("admin"), "/people"),
      (anonymous(), "/"),
      (anonymous(), "/forgot-password"),
      (anonymous(), "/reset"),
    ]

    for (reader, address) in every_screen(mill) + others {
      tab = reader.open_tab(address)
      expect tab.texts(css("a:not([href])")) == []
      labels = tab.texts(css("a"))
      expect not labels.is_empty()
      for label in labels.filter(label => labels.count(it => it == label) == 1) {
        tab.click(css("a", text: label))
        expect heading(tab) != "" and not tab.is_visible("Go to the first page")
        tab.visit(address)
      }

      tab.close()
    }
  })
}
