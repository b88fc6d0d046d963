// The table of deleted drives, below that of the logged ones.
import fields
import extra/data_table { column }
import ../logbook
import ../rules/drive { Drive }
import ./deleting
import ./drive_cells { Practice, When }
import ./erase_dialog
import ./words

data Row { id: Text, start: Moment, supervisor: Text }
Row is fields.Fields

pub view DeletedDrives() {
  live drives = Map.of(logbook.deleted, drive => (drive.id, drive))
  live columns = [
    column("start", "When"),
    column("practice", "Practiced", sortable: false, cell_class: "wrap", has_data: false),
    column("supervisor", "Supervisor"),
    data_table.actions_column("Actions", width: 170),
  ]
  live table = data_table.table(
    logbook.deleted.map(it => Row {
      id: it.id,
      start: it.start.moment(),
      supervisor: it.supervisor,
    }),
    row => row.id,
    @columns,
    default_sort: "-start",
  )

  <section class="panel deleted">
    <header>
      <hgroup>
        <h2>"Deleted drives"</h2>
        <p>
          if @drives.is_empty() {
            "A drive that's deleted on any device can be restored here."
          } else {
            "These earn nothing, show no skill or help, and aren't printed."
          }
        </p>
      </hgroup>
      // The dialog may take its question back if the button that asked it is removed.
      <button class="small" hidden={@drives.size < 2} on.click={erase_dialog.ask(logbook.deleted)}>
        "Erase all"
      </button>
    </header>
    if not @drives.is_empty() {
      <data_table.Table table={@table} label="Deleted drives">
        view cell(row, field) {
          if @drives.get(row.id) is some(drive) { <Cell drive={drive} field={field}/> }
        }
      </data_table.Table>
      <data_table.Footer table={@table} label="Pages of deleted drives"/>
    }
  </section>
}

view Cell(drive: Drive, field: Str) {
  match field {
    "start" => <When drive={drive}/>
    "practice" => <Practice drive={drive}/>
    "supervisor" => "{drive.supervisor}"
    else => <div class="choices"><Actions drive={drive}/></div>
  }
}

view Actions(drive: Drive) {
  <button class="small" aria-label="Restore {words.when(drive)}" on.click={deleting.restore(drive)}>
    "Restore"
  </button>
  <button class="small" aria-label="Erase {words.when(drive)}" on.click={erase_dialog.ask([drive])}>
    "Erase"
  </button>
}
