// The filings that an agent has recorded.
import ../../src/filings
import ./filings_table { FilingsTable }
import ./layout { Shell }

view FilingsScreen() at "/filings" in Shell {
  live recorded = await Server.filings.list()

  <title>"Recorded filings"</title>
  <hgroup>
    <h1>"Recorded filings"</h1><p>"Each keeps the authority that it had on the day."</p>
  </hgroup>
  <FilingsTable recorded={@recorded} shows_lot={true}/>
}
