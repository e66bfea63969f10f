// A lot's letters, and what they come to, as its agent sees them.
import locale
import extra/data_table
import ../../share/kinds
import ../../src/letters { ShownLetter }
import ../../src/lots { Standing }
import ./badges { LetterBadge }
import ./shares { Meter }
import ./tables { Pages }

pub view Standings(standings: List<Standing>) {
  <div class="card stack">
    <h2>"Behind you today"</h2>
    <dl class="standings">
      for standing in standings {
        <div>
          <dt>{standing.kind.label}</dt>
          <dd><Meter behind={standing.behind}/></dd>
          if standing.good_through is some(day) {
            <dd><small class="success">"Good to {locale.date(day)}"</small></dd>
          } else {
            <dd><small class="muted">"Not enough"</small></dd>
          }
        </div>
      }
    </dl>
  </div>
}

pub view LettersTable(lot_id: Str, granted: List<ShownLetter>) {
  live columns = [
    data_table.column("owner_name", "From"),
    data_table.column("kinds", "Authorizes", cell_class: "wrap", has_data: false),
    data_table.column("granted_at.moment", "Granted"),
    data_table.column("terms.until", "Last day"),
    data_table.column("status", "Status"),
  ]
  live table = data_table.table(granted.reversed(), letter => letter.id, @columns)

  <data_table.Table table={@table} label="Letters" empty="No owner has granted a letter yet.">
    view cell(letter, field) {
      match field {
        "owner_name" => <a class="row-link" href="/letters/{lot_id}/{letter.id}">
          {letter.owner_name}
        </a>
        "kinds" => "{kinds.labels(letter.terms.kinds)}"
        "granted_at.moment" => "{locale.date(letter.granted_at.date)}"
        "terms.until" => "{locale.date(letter.terms.until)}"
        else => <LetterBadge status={letter.status}/>
      }
    }
  </data_table.Table>
  <Pages table={@table}/>
}
