// The open log, which is the stored one or the sample, and all that the family can do to it. Other
// files change it only through these functions.
import page
import time { Date }
import ./rules/checked_backup { CheckedBackup }
import ./rules/drive { Drive }
import ./rules/drive_draft { Checked }
import ./rules/erasing
import ./rules/ledger { Line }
import ./rules/merging { Side }
import ./rules/profile { Profile }
import ./rules/progress { Requirements }
import ./rules/sample
import ./rules/versions { Content, Log, Subject, Version, revise }
import ./store/drive_store
import ./store/settings_store

// While the sample is open, it takes the stored log's place, and changes to it aren't stored.
var sample_log: Log? = none

pub live is_sample = @sample_log is not none

pub fn open_sample(today: Date) { @sample_log = sample.log(today) }

pub fn close_sample() { @sample_log = none }

pub live log: Log = @sample_log else stored_log()

fn stored_log() -> Log {
  var all = drive_store.all_versions()
  if settings_store.version() is some(version) { all.push(version) }
  Log.of(all)
}

// This is none until the log has been set up.
pub live profile: Profile? = if @sample_log is some(open) {
  open.profile()
} else {
  settings_store.profile
}

pub live drives = @log.drives()
pub live deleted = @log.deleted()
pub live lines = tally(@drives, @profile)

pub live is_loading = drive_store.is_loading
pub live unreadable_count = drive_store.unreadable_count

// The browser refused to read the saved drives, so `drives` and `lines` may lack any of them.
pub live is_unread = drive_store.is_unread and not @is_sample

// A change that the browser refuses stays in the open log, and goes with the next save of its kind.
pub live has_failed_to_store = not settings_store.is_stored or drive_store.has_failed
pub live is_profile_stored = settings_store.is_stored

// Reading `log` for each of many saves would build it again each time.
pub fn version_of(subject: Subject) -> Version? {
  if @sample_log is some(open) { return open.versions.get(subject) }
  match subject {
    :drive(id) => drive_store.version_of(id)
    :settings => settings_store.version()
  }
}

// `seen` is what the log had for this drive earlier, if anything.
pub fn has_changed_since(id: Str, seen: Version?) -> Bool {
  now = version_of(:drive(id)) else return false
  not now.is_same_as(seen else return true)
}

pub fn is_erased(id: Str) -> Bool { version_of(:drive(id))?.content == :erased(id) }

fn tally(drives: [Drive], settings: Profile?) -> List<Line> {
  required = settings?.required else Requirements {}
  ledger.tally(drives, required.night_rule, required.cap_minutes())
}

pub fn line_if_saved(drive: Drive) -> Line? {
  others = @drives.filter(it => it.id != drive.id)
  tally(others + [drive], @profile).first_where(line => line.drive.id == drive.id)
}

pub fn lines_if_merged(backup: CheckedBackup, answers: Map<Subject, Side>) -> List<Line> {
  merged = merging.merge(@log, backup.accepted, answers, "preview")
  tally(merged.drives(), merged.profile())
}

pub fn drives_overlapping(drive: Drive) -> List<Drive> {
  @drives.filter(it => it.id != drive.id and it.overlaps(drive))
}

pub fn save_profile(changed: Profile) { make_change(:settings(changed)) }

// Adds the drive, or replaces the one that has its id, even if that was deleted. An erased one
// stays erased.
pub fn save_drive(checked: Checked) {
  if not is_erased(checked.drive.id) { make_change(:logged(checked.drive)) }
}

// What Undo needs. Its drive was in the log, and so can go back without being checked again.
pub type Deletion { drive: Drive, was_sample: Bool }

pub fn delete_drive(id: Str) -> Deletion? {
  drive: Drive = try @drives.first_where(it => it.id == id)
  make_change(:deleted(drive))
  Deletion { drive, was_sample: @is_sample }
}

pub type UndoOutcome =
  | put_back
  | too_late                // Nothing was changed.
  | needs_restoring(Drive)  // It's now deleted with other details, which need checking.

pub fn undo(deletion: Deletion) -> UndoOutcome {
  // Undo can outlast the sample, whose drives mustn't get into a real log.
  if deletion.was_sample != @is_sample { return :too_late }

  // Nor may it replace a later version, even one that couldn't be read.
  if @is_unread { return :too_late }
  now: Drive = @deleted.first_where(it => it.id == deletion.drive.id) else return :too_late
  if not Content.deleted(now).is_like(:deleted(deletion.drive)) { return :needs_restoring(now) }

  make_change(:logged(deletion.drive))
  :put_back
}

// Erases those of the drives that are still deleted, and returns what they were.
pub fn erase_drives(ids: Set<Text>) -> List<Drive> {
  // Another tab may have restored one, in a save that this tab couldn't read.
  if @is_unread { return [] }

  found = @deleted.filter(it => ids.has(it.id))
  _ = adopt_all(erasing.erase(@log, ids, page.uuid()))
  found
}

pub fn merge(backup: CheckedBackup, answers: Map<Subject, Side>) -> List<Version> {
  made = adopt_all(merging.merge(@log, backup.accepted, answers, page.uuid()))

  // A backup that's opened again has nothing new to save, though it may not be stored yet.
  settings_store.retry()
  drive_store.retry()
  made
}

// Makes a new version of a drive or the settings, from the one that the log has.
fn make_change(content: Content) {
  adopt(revise(version_of(content.subject()), content, page.uuid()))
}

// Returns the versions that are new. Nothing waits in between, so the drives are stored all or
// none.
fn adopt_all(changed: Log) -> List<Version> {
  made = changed.versions.values().filter(it => version_of(it.content.subject()) != it)
  for version in made { adopt(version) }
  made
}

// Has a version stand in the open log, just as it's given.
fn adopt(version: Version) {
  if edit @sample_log is some(open) {
    open.versions[version.content.subject()] = version
    return
  }

  match version.content {
    :logged(drive) | :deleted(drive) => drive_store.save(drive.id, version)
    :erased(id) => drive_store.save(id, version)
    :settings(changed) => settings_store.save(changed, version.changes)
  }
}

// Waits for the disk, however many saves fail first. Returns false if any of these drives has been
// changed again by then, or its change was dropped. The sample's have nothing to wait for.
pub fn wait_until_stored(expected: [Content]) -> Bool {
  if @is_sample { return true }
  made = expected.filter_map(it => version_of(it.subject()))
  await until drive_store.is_stored
  are_kept(made) and expected.all(it => version_of(it.subject())?.content == it)
}

// Likewise for the versions that a merge made, though those may have been changed again.
pub fn wait_until_merged(made: [Version]) -> Bool {
  await until drive_store.is_stored and settings_store.is_stored
  are_kept(made)
}

fn are_kept(made: [Version]) -> Bool {
  made.all(it => version_of(it.content.subject())?.includes(it) else false)
}
