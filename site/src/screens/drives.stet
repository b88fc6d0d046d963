import fields
import icons { Icon }
import locale
import router
import extra/data_table { DataTable, Query, column }
import ../logbook
import ../parts/deleted_drives { DeletedDrives }
import ../parts/deleting
import ../parts/drive_cells { Practice, When, practiced }
import ../parts/drive_form
import ../parts/light_bar { LightBar }
import ../parts/storage_alerts
import ../parts/words
import ../rules/conditions { Condition }
import ../rules/drive { Drive }
import ../rules/drive_draft { DriveDraft, recheck }
import ../rules/ledger { Line }
import ../rules/versions { Content }

// What the table sorts and searches by.
data Row {
  id: Text,
  start: Moment,
  date: Text,
  practice: Text,
  supervisor: Text,
  day: Int,
  night: Int,
  credit: Int,
  status: Text,
}

Row is fields.Fields

fn Row.of(line: Line) -> Row {
  Row {
    id: line.drive.id,
    start: line.drive.start.moment(),
    date: locale.date(line.drive.start.date()),
    practice: "{words.labels(practiced(line.drive))} {line.drive.notes}",
    supervisor: line.drive.supervisor,
    day: line.driven().day,
    night: line.driven().night,
    credit: line.credit().total(),
    status: status(line),
  }
}

fn status(line: Line) -> Text {
  if line.is_overlapping { return "Overlaps" }
  if line.minutes_over_cap() > 0 { "Over the cap" } else { "Counts in full" }
}

pub view Drives() {
  var query = Query { filter: router.query("filter") else "" }
  live lines = Map.of(logbook.lines, line => (line.drive.id, line))
  live columns = [
    column("start", "When", searchable: false),
    column("practice", "Practiced", sortable: false, cell_class: "wrap", also_shows: ["date"]),
    column("supervisor", "Supervisor", filter: true),
    column("day", "Day", searchable: false),
    column("night", "Night", searchable: false),
    column("credit", "Credit", searchable: false),
    column("status", "Status", filter: true, hidden: true),
    data_table.actions_column("Actions", width: 100),
  ]
  live table = data_table.table(
    logbook.lines.map(Row.of),
    row => row.id,
    @columns,
    @query,
    default_sort: "-start",
    on.query: @query = value,
  )

  <main class="flow">
    <hgroup>
      <h1>"Drives"</h1>
      <p>"Times are in hours and minutes. A yellow tag marks where help was needed."</p>
    </hgroup>
    <div class="panel">
      <DataTable
        table={@table}
        label="Logged drives"
        empty="No drives yet. Press “Log a drive” after the first one."
      >
        view cell(row, field) {
          if @lines.get(row.id) is some(line) { <Cell line={line} field={field}/> }
        }
      </DataTable>
    </div>
    <DeletedDrives/>
  </main>
}

view Cell(line: Line, field: Str) {
  match field {
    "start" => <When drive={line.drive}><LightBar legs={line.legs}/></When>
    "practice" => <Practice drive={line.drive}/>
    "supervisor" => "{line.drive.supervisor}"
    "day" => <Figure minutes={line.driven().day}/>
    "night" => <Figure minutes={line.driven().night}/>
    "credit" => <Credit line={line}/>
    else => <div class="actions"><Actions drive={line.drive}/></div>
  }
}

view Figure(minutes: Int) {
  <span class="figure" class.muted={minutes == 0}>{words.hours_and_minutes(minutes)}</span>
}

view Credit(line: Line) {
  <div class="credit">
    <strong><Figure minutes={line.credit().total()}/></strong>
    if line.is_overlapping { <span class="badge danger">"Overlaps"</span> }
    if line.minutes_over_cap() > 0 {
      <span class="badge warning">
        "{words.hours_and_minutes(line.minutes_over_cap())} over cap"
      </span>
    }
  </div>
}

view Actions(drive: Drive) {
  <button
    class="ghost icon"
    aria-label="Edit {words.when(drive)}"
    on.click={drive_form.open(DriveDraft.of(drive))}
  >
    <Icon name={icons.pencil}/>
  </button>
  <button
    class="ghost icon"
    aria-label="Delete {words.when(drive)}"
    on.click={deleting.delete(drive)}
  >
    <Icon name={icons.trash_2}/>
  </button>
}
