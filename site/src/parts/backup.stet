// Saves the log to a file, and reads one back. That's also how two devices share their drives.
import browser
import icons { Icon }
import json
import unicode
import uploads
import widgets/dialog
import widgets/toasts
import ../logbook { Book, Profile }
import ../rules/clocks
import ../rules/entry { Checked, recheck }
import ../today

pub view DownloadButton(profile: Profile) {
  fn download() {
    text = json.encode(Book { profile, drives: logbook.drives })
    Files.download(File([text], "milepost-{today.at(profile.home).date()}.json"))
  }

  <button on.click={download()}><Icon name={icons.download}/>"Download a backup"</button>
}

pub view OpenButton() {
  <uploads.FileButton
    accept=".json"
    multiple={false}
    on.files={for file in value { open_backup(file) }}
  >
    <Icon name={icons.upload}/>
    "Open a backup"
  </uploads.FileButton>
}

action open_backup(file: File) {
  queue if running

  text = (await Files.read_text(file)) else ""
  (profile, drives) = read_book(text, Clock.now()) else {
    toasts.show(
      "That file isn't a Milepost backup, or it's damaged. Nothing was changed.",
      kind: :error,
    )
    return
  }

  if logbook.profile is none { logbook.save_profile(profile) }
  if not await is_for_this_learner(profile.learner) { return }

  added = logbook.add_missing(drives)
  toasts.show("Added {added.with_noun("drive", "drives")} from the backup.", kind: :success)
}

// A file gets nothing into the log that the forms would refuse.
fn read_book(text: Str, now: Moment) -> (Profile, List<Checked>)? {
  Book { profile, drives } = try json.try_decode<Book>(text)
  if unicode.trim(profile.learner).is_empty() or profile.required.total_hours == 0 { return none }
  if not clocks.is_zone(profile.home.zone) { return none }
  if Set.of(drives.map(it => it.id)).size < drives.size { return none }

  var checked = List<Checked>()
  for drive in drives { checked.push(try recheck(drive, now)) }
  (profile, checked)
}

// A family may have a brother's or a sister's backup in the same folder.
fn is_for_this_learner(name: Text) -> Bool {
  learner: Text = logbook.profile?.learner else name
  if unicode.name_key(learner) == unicode.name_key(name) { return true }
  await dialog.confirm("Add {name}'s drives to {learner}'s log?", accept: "Add them")
}
