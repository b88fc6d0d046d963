// Saves the log to a file, and reads one back. That's also how two devices share their drives.
import browser
import icons { Icon }
import json
import locale
import unicode
import uploads
import widgets/dialog
import widgets/toasts
import ../logbook { Book }
import ../rules/clocks
import ../rules/drive { Drive }
import ../rules/entry { Checked, recheck }
import ../rules/profile { Profile }
import ../today
import ./storage_alerts
import ./words

pub view DownloadButton(profile: Profile) {
  fn download() {
    text = json.encode(Book { profile, drives: logbook.drives })
    Files.download(File([text], "milepost-{today.at(profile.home).date()}.json"))

    refused = logbook.drives.filter(it => recheck(it, Clock.now()) is none)
    if refused.is_empty() { return }
    toasts.show(
      "This backup can't restore {name_drives(refused)}. Correct that under Drives, and download another.",
      kind: :warning,
      duration: 0s,
    )
  }

  <button on.click={download()}><Icon name={icons.download}/>"Download a backup"</button>
}

pub view OpenButton() {
  <uploads.FileButton
    accept=".json"
    multiple={false}
    on.files={for file in value { open_backup(file) }}
  >
    <Icon name={icons.upload}/>
    "Open a backup"
  </uploads.FileButton>
}

action open_backup(file: File) {
  queue if running

  text = (await Files.read_text(file)) else ""
  Backup { profile, checked, refused } = read_book(text, Clock.now()) else {
    toasts.show(
      "That file isn't a Milepost backup, or it's damaged. Nothing was changed.",
      kind: :error,
    )
    return
  }

  if not await may_leave_out(refused) { return }
  if logbook.profile is none { logbook.save_profile(profile) }
  if not await is_for_this_learner(profile.learner) { return }

  // A read may have been refused during those waits, and then what's missing isn't known.
  if logbook.is_unread { return }

  logbook.retry_failed_saves()
  added = logbook.add_missing(checked)
  storage_alerts.report_when_stored(
    added,
    "Added {added.size.with_noun("drive", "drives")} from the backup.",
  )
}

data Backup { profile: Profile, checked: List<Checked> = [], refused: List<Drive> = [] }

// A file gets nothing into the log that the forms would refuse. It may be the only copy, so one bad
// drive doesn't cost the others.
fn read_book(text: Str, now: Moment) -> Backup? {
  Book { profile, drives } = try json.try_decode<Book>(text)
  if unicode.trim(profile.learner).is_empty() or profile.required.total_hours == 0 { return none }
  if not clocks.is_zone(profile.home.zone) { return none }
  if Set.of(drives.map(it => it.id)).size < drives.size { return none }

  var backup = Backup { profile }
  for drive in drives {
    if recheck(drive, now) is some(checked) {
      backup.checked.push(checked)
    } else {
      backup.refused.push(drive)
    }
  }

  if backup.checked.is_empty() and not backup.refused.is_empty() { return none }
  backup
}

fn may_leave_out(refused: [Drive]) -> Bool {
  missing = refused.filter(drive => not logbook.drives.any(it => it.id == drive.id))
  if missing.is_empty() { return true }
  await dialog.confirm(
    "Leave out {missing.size.with_noun("drive", "drives")}?",
    detail: "The form would refuse {name_drives(missing)}. What's left out can be logged by hand.",
    accept: "Add the rest",
  )
}

fn name_drives(drives: [Drive]) -> Text {
  locale.list(drives.map(it => "the drive of {words.when(it)}"))
}

// A family may have a brother's or a sister's backup in the same folder.
fn is_for_this_learner(name: Text) -> Bool {
  learner: Text = logbook.profile?.learner else name
  if unicode.name_key(learner) == unicode.name_key(name) { return true }
  await dialog.confirm("Add {name}'s drives to {learner}'s log?", accept: "Add them")
}
