// Saves the log to a file, and reads one back. That's also how two devices share one log.
import browser
import icons { Icon }
import json
import locale
import unicode
import uploads
import widgets/dialog
import widgets/toasts
import ../logbook
import ../rules/book { Book }
import ../rules/clocks
import ../rules/drive { Drive }
import ../rules/drive_draft { recheck }
import ../rules/merging { Difference }
import ../rules/checked_backup { CheckedBackup }
import ../rules/profile { Profile }
import ../today
import ./merge_dialog
import ./storage_alerts
import ./words

pub view DownloadButton(profile: Profile) {
  fn download() {
    text = json.encode(Book.of(logbook.log) else return)
    Files.download(File([text], "milepost-{today.at(profile.home).date()}.json"))

    refused = logbook.drives.filter(it => recheck(it, Clock.now()) is none)
    if refused.is_empty() { return }
    toasts.show(
      "This backup can't restore {words.name_drives(refused)}. Correct that under Drives, and download another.",
      kind: :warning,
      duration: 0s,
    )
  }

  <button on.click={download()}><Icon name={icons.download}/>"Download a backup"</button>
}

pub view OpenButton() {
  <uploads.FileButton
    accept=".json"
    multiple={false}
    on.files={for file in value { open_backup(file) }}
  >
    <Icon name={icons.upload}/>
    "Open a backup"
  </uploads.FileButton>
}

action open_backup(file: File) {
  queue if running

  text = (await Files.read_text(file)) else ""
  (learner, checked) = read_book(text, Clock.now()) else {
    toasts.show(
      "That file isn't a Milepost backup, or it's damaged. Nothing was changed.",
      kind: :error,
    )
    return
  }

  if not await is_for_this_learner(learner) { return }
  if not await may_leave_out(checked.left_out_of(logbook.log)) { return }

  // A read may have been refused during those waits, and then what's new isn't known.
  if logbook.is_unread { return }

  found = merging.differences(logbook.log, checked.accepted)
  if found.any(it => it.effect.needs_look) { return merge_dialog.review(checked) }
  report = describe(found, not checked.left_out_of(logbook.log).is_empty())
  storage_alerts.report_merge_when_stored(logbook.merge(checked, Map()), report)
}

// What a backup did that went straight in.
fn describe(found: [Difference], has_left_out: Bool) -> Text {
  if found.is_empty() {
    return "{if has_left_out { "The rest of that" } else { "That" }} backup has nothing new."
  }

  drives = found.count(it => it.effect == :addition)
  deleted = found.count(it => it.effect == :deleted_list_only and it.own is none)
  var added = List<Text>()
  if drives > 0 { added.push(drives.with_noun("drive", "drives")) }
  if deleted > 0 {
    added.push(deleted.with_noun("deleted drive", "deleted drives"))
  }

  if added.is_empty() {
    "Merged the backup."
  } else {
    "Added {locale.list(added)} from the backup."
  }
}

// Returns the learner's name too. A file gets nothing into the log that the forms would refuse. It
// may be the only copy, so one bad drive doesn't cost the others.
fn read_book(text: Str, now: Moment) -> (Text, CheckedBackup)? {
  book = try json.try_decode<Book>(text)
  profile = book.profile
  if unicode.trim(profile.learner).is_empty() or profile.required.total_hours == 0 { return none }
  if not clocks.is_zone(profile.home.zone) { return none }

  ids = (book.drives + book.deleted).map(it => it.id) + book.erased
  if Set.of(ids).size < ids.size { return none }

  checked = CheckedBackup.of(book.versions(), now)
  if checked.is_useless_to(logbook.log) { return none }
  (profile.learner, checked)
}

fn may_leave_out(refused: [Drive]) -> Bool {
  if refused.is_empty() { return true }
  await dialog.confirm(
    "Leave out {refused.size.with_noun("drive", "drives")}?",
    detail: "The form would refuse {words.name_drives(refused)}. The log keeps any version of its own, and what's left out can be logged by hand.",
    accept: "Add the rest",
  )
}

// A family may have a brother's or a sister's backup in the same folder.
fn is_for_this_learner(name: Text) -> Bool {
  learner: Text = logbook.profile?.learner else name
  if unicode.name_key(learner) == unicode.name_key(name) { return true }
  await dialog.confirm("Add {name}'s drives to {learner}'s log?", accept: "Add them")
}
