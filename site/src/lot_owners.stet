// A lot's present owners, as its agent sees them.
import avatar { Avatar }
import extra/data_table
import ../../src/lots { ListedOwner }
import ./shares { Share }
import ./tables { Pages }

pub view OwnersTable(owners: List<ListedOwner>) {
  live columns = [
    data_table.column("name", "Owner"),
    data_table.column("email", "Email"),
    data_table.column("parts", "Share"),
  ]
  live table = data_table.table(owners, owner => owner.id, @columns, default_sort: "-parts")

  <data_table.Table table={@table} label="Owners">
    view cell(owner, field) {
      match field {
        "name" => <span class="person"><Avatar name={owner.name}/><b>{owner.name}</b></span>
        "parts" => <Share share={owner.share}/>
        else => "{owner.email}"
      }
    }
  </data_table.Table>
  <Pages table={@table}/>
}
