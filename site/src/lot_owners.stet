// A lot's present owners, as its agent sees them.
import avatar { Avatar }
import icons { Icon }
import extra/data_table
import ../../src/lots { ListedOwner }
import ./correction_dialogs { OwnerNameDialog }
import ./shares { Share }
import ./tables { Pages }

pub view OwnersTable(lot_id: Str, owners: List<ListedOwner>) {
  var correcting_id: Text? = none
  live columns = [
    data_table.column("name", "Owner", cell_class: "wrap"),
    data_table.column("email", "Email", cell_class: "wrap"),
    data_table.column("parts", "Share"),
    data_table.actions_column("Correct a name"),
  ]
  live table = data_table.table(owners, owner => owner.id, @columns, default_sort: "-parts")

  <data_table.Table table={@table} label="Owners">
    view cell(owner, field) {
      match field {
        "name" => <span class="person"><Avatar name={owner.name}/><b>{owner.name}</b></span>
        "parts" => <Share share={owner.share}/>
        "actions" => {
          <button
            class="ghost icon small"
            aria-label="Correct the name of {owner.name}"
            data-tip="Correct the name"
            on.click={@correcting_id = owner.id}
          >
            <Icon name={icons.pencil}/>
          </button>
        }
        else => "{owner.email}"
      }
    }
  </data_table.Table>
  <Pages table={@table}/>
  if owners.first_where(owner => owner.id == @correcting_id) is some(owner) {
    <OwnerNameDialog lot_id={lot_id} owner={owner} on.close={@correcting_id = none}/>
  }
}
