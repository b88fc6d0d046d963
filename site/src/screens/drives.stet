import fields
import icons { Icon }
import locale
import router
import extra/data_table { DataTable, Query, column }
import widgets/dialog
import widgets/toasts
import ../logbook
import ../parts/drive_form
import ../parts/light_bar { LightBar }
import ../parts/storage_alerts
import ../parts/words
import ../rules/conditions { Condition }
import ../rules/drive { Drive }
import ../rules/drive_draft { DriveDraft, recheck }
import ../rules/ledger { Line }
import ../rules/versions { Content }

// What the table sorts and searches by.
data Row {
  id: Text,
  start: Moment,
  date: Text,
  practice: Text,
  supervisor: Text,
  day: Int,
  night: Int,
  credit: Int,
  status: Text,
}

Row is fields.Fields

fn Row.of(line: Line) -> Row {
  Row {
    id: line.drive.id,
    start: line.drive.start.moment(),
    date: locale.date(line.drive.start.date()),
    practice: "{words.labels(practiced(line.drive))} {line.drive.notes}",
    supervisor: line.drive.supervisor,
    day: line.driven().day,
    night: line.driven().night,
    credit: line.credit().total(),
    status: status(line),
  }
}

fn status(line: Line) -> Text {
  if line.is_overlapping { return "Overlaps" }
  if line.minutes_over_cap() > 0 { "Over the cap" } else { "Counts in full" }
}

fn practiced(drive: Drive) -> List<Condition> {
  Condition.all.filter(it => it.is_difficulty() and (drive.met.has(it) or drive.helped.has(it)))
}

pub view Drives() {
  var query = Query { filter: router.query("filter") else "" }
  live lines = Map.of(logbook.lines, line => (line.drive.id, line))
  live columns = [
    column("start", "When", searchable: false),
    column("practice", "Practiced", sortable: false, cell_class: "wrap", also_shows: ["date"]),
    column("supervisor", "Supervisor", filter: true),
    column("day", "Day", searchable: false),
    column("night", "Night", searchable: false),
    column("credit", "Credit", searchable: false),
    column("status", "Status", filter: true, hidden: true),
    data_table.actions_column("Actions", width: 100),
  ]
  live table = data_table.table(
    logbook.lines.map(Row.of),
    row => row.id,
    @columns,
    @query,
    default_sort: "-start",
    on.query: @query = value,
  )

  <main class="flow">
    <hgroup>
      <h1>"Drives"</h1>
      <p>"Times are in hours and minutes. A yellow tag marks where help was needed."</p>
    </hgroup>
    <div class="panel">
      <DataTable
        table={@table}
        label="Logged drives"
        empty="No drives yet. Press “Log a drive” after the first one."
      >
        view cell(row, field) {
          if @lines.get(row.id) is some(line) { <Cell line={line} field={field}/> }
        }
      </DataTable>
    </div>
    <DeletedDrives/>
  </main>
}

view Cell(line: Line, field: Str) {
  match field {
    "start" => <div class="when"><When drive={line.drive}/><LightBar legs={line.legs}/></div>
    "practice" => <Practice drive={line.drive}/>
    "supervisor" => "{line.drive.supervisor}"
    "day" => <Figure minutes={line.driven().day}/>
    "night" => <Figure minutes={line.driven().night}/>
    "credit" => <Credit line={line}/>
    else => <div class="actions"><Actions drive={line.drive}/></div>
  }
}

view When(drive: Drive) {
  <strong>{locale.date(drive.start.date())}</strong>
  <small class="muted">{words.times(drive)}</small>
}

view Practice(drive: Drive) {
  <div class="tags">
    for condition in practiced(drive) {
      is_helped = drive.helped.has(condition)
      <span class="tag" class.helped={is_helped}>
        {condition.label}
        if is_helped {
          <Icon name={icons.hand}/> <span class="sr-only">", with help"</span>
        }
      </span>
    }
    if not drive.notes.is_empty() { <small class="muted">{drive.notes}</small> }
  </div>
}

view Figure(minutes: Int) {
  <span class="figure" class.muted={minutes == 0}>{words.hours_and_minutes(minutes)}</span>
}

view Credit(line: Line) {
  <div class="credit">
    <strong><Figure minutes={line.credit().total()}/></strong>
    if line.is_overlapping { <span class="badge danger">"Overlaps"</span> }
    if line.minutes_over_cap() > 0 {
      <span class="badge warning">
        "{words.hours_and_minutes(line.minutes_over_cap())} over cap"
      </span>
    }
  </div>
}

view Actions(drive: Drive) {
  <button
    class="ghost icon"
    aria-label="Edit {words.when(drive)}"
    on.click={drive_form.open(DriveDraft.of(drive))}
  >
    <Icon name={icons.pencil}/>
  </button>
  <button class="ghost icon" aria-label="Delete {words.when(drive)}" on.click={delete(drive)}>
    <Icon name={icons.trash_2}/>
  </button>
}

action delete(drive: Drive) {
  overlap if running

  removed = logbook.remove_drive(drive.id) else return

  // Undo is offered even if the deletion can't be stored, so this doesn't wait long.
  is_stored = await race(
    () => await logbook.wait_until_stored([:deleted(drive)]),
    () => {
      await sleep(1s)
      false
    },
  )
  report = if is_stored {
    "Deleted {words.name_drive(drive)}."
  } else {
    words.sentence_about(drive, "is off this page, but may be back after a reload.")
  }

  await race(
    () => { await until logbook.is_erased(drive.id) },
    () => if await toasts.show_with_button(report, "Undo")
        and logbook.put_back(removed) is some(changed) {
      restore(changed)
    },
  )
}

data DeletedRow { id: Text, start: Moment, supervisor: Text }
DeletedRow is fields.Fields

view DeletedDrives() {
  live drives = Map.of(logbook.deleted, drive => (drive.id, drive))
  live columns = [
    column("start", "When"),
    column("practice", "Practiced", sortable: false, cell_class: "wrap", has_data: false),
    column("supervisor", "Supervisor"),
    data_table.actions_column("Actions", width: 170),
  ]
  live table = data_table.table(
    logbook.deleted.map(it => DeletedRow {
      id: it.id,
      start: it.start.moment(),
      supervisor: it.supervisor,
    }),
    row => row.id,
    @columns,
    default_sort: "-start",
  )

  <section class="panel deleted">
    <header>
      <hgroup>
        <h2>"Deleted drives"</h2>
        <p>
          if @drives.is_empty() {
            "A drive that's deleted on any device can be restored here."
          } else {
            "These earn nothing, show no skill or help, and aren't printed."
          }
        </p>
      </hgroup>
      // The dialog may take its question back if the button that asked it is removed.
      <button class="small" hidden={@drives.size < 2} on.click={ask_to_erase(logbook.deleted)}>
        "Erase all"
      </button>
    </header>
    if not @drives.is_empty() {
      <data_table.Table table={@table} label="Deleted drives">
        view cell(row, field) {
          if @drives.get(row.id) is some(drive) { <DeletedCell drive={drive} field={field}/> }
        }
      </data_table.Table>
      <data_table.Footer table={@table} label="Pages of deleted drives"/>
    }
  </section>
}

view DeletedCell(drive: Drive, field: Str) {
  match field {
    "start" => <div class="when"><When drive={drive}/></div>
    "practice" => <Practice drive={drive}/>
    "supervisor" => "{drive.supervisor}"
    else => <div class="choices"><DeletedActions drive={drive}/></div>
  }
}

view DeletedActions(drive: Drive) {
  <button class="small" aria-label="Restore {words.when(drive)}" on.click={restore(drive)}>
    "Restore"
  </button>
  <button class="small" aria-label="Erase {words.when(drive)}" on.click={ask_to_erase([drive])}>
    "Erase"
  </button>
}

// A drive that the form refuses is opened in it, to be corrected.
fn restore(drive: Drive) {
  checked = recheck(drive, Clock.now()) else {
    // Undo can be pressed over an open form, which mustn't lose what's typed in it.
    if not drive_form.is_open { return drive_form.open(DriveDraft.of(drive)) }
    return toasts.show(
      words.sentence_about(drive, "needs correcting. Restore it once this form is closed."),
      kind: :warning,
    )
  }

  logbook.save_drive(checked)
  warning = if logbook.drives_overlapping(checked.drive).is_empty() {
    ""
  } else {
    " It overlaps another, so both earn nothing until one is fixed."
  }

  storage_alerts.report_when_stored(
    [:logged(checked.drive)],
    "Restored {words.name_drive(drive)}.{warning}",
  )
}

action ask_to_erase(listed: List<Drive>) {
  skip if running

  if not await dialog.confirm(
    "Erase {name_one_or_count(listed, "deleted drives")} for good?",
    detail: "This can't be undone. It doesn't change the backups that you've already downloaded.",
    accept: "Erase",
    decline: "Cancel",
    is_destructive: true,
  ) {
    return
  }

  erased = logbook.erase_drives(Set.of(listed.map(it => it.id)))
  if erased.is_empty() {
    return toasts.show("The list has changed, so nothing was erased.")
  }

  storage_alerts.report_when_stored(
    erased.map(it => Content.erased(it.id)),
    "Erased {name_one_or_count(erased, "drives")}.",
  )
}

fn name_one_or_count(drives: [Drive], plural: Str) -> Text {
  [only] = drives else return "{drives.size.with_commas()} {plural}"
  words.name_drive(only)
}
