// Getting from one screen to another.
import test_tabs { BrowserTab, css }
import server/scenarios
import ./helpers { mill_lane, plan }
import ./main { play }

with scenarios, test_tabs

fn heading(tab: BrowserTab) -> Text { tab.texts(css("h1")).join(", ") }

test "an agent's overview opens from each of her screens, in a wide window or on a phone" {
  set_time_limit(2m)
  width = each(1200, 390)
  play(() => {
    mill = mill_lane()
    job_id = plan(mill, :zoning, "2027-04-15")
    tab = mill.rita.open_tab("/")
    tab.resize(width, 800)
    for address in [
      "/lots",
      "/filings",
      "/lots/{mill.id}",
      "/filings/{mill.id}/{job_id}",
      "/account",
    ] {
      tab.visit(address)
      expect heading(tab) != "Overview"
      tab.click("Overview")
      expect heading(tab) == "Overview"
    }
  })
}
