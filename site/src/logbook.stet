// All that the page saves. Other files read it, and change it only through these functions.
import json { Json }
import page
import storage
import time { Date }
import ./rules/drive { Drive }
import ./rules/drive_draft { Checked }
import ./rules/erasing
import ./rules/ledger { Line }
import ./rules/merging { Side }
import ./rules/checked_backup { CheckedBackup }
import ./rules/profile { Profile }
import ./rules/profile_draft { ProfileDraft }
import ./rules/progress { Requirements }
import ./rules/sample
import ./rules/versions { Content, Log, Subject, Version, older_setup, revise }
import ./store/settings_store

// `drive` is none once it has been erased.
data SavedDrive { drive: Drive?, is_deleted: Bool = false, changes: Set<Text> = Set() }
  where is_deleted or drive is not none

SavedDrive is Json {
  is_saved = true
  version = 2
  fn upgrade(take old: Drive) -> SavedDrive { SavedDrive { drive: old } }
}

fn SavedDrive.version(self, id: Str) -> Version {
  drive = @drive else return Version { content: :erased(id), changes: @changes }
  Version { content: if @is_deleted { :deleted(drive) } else { :logged(drive) }, changes: @changes }
}

live saved_drives = storage.records<SavedDrive>("drives", shows_notice: false)

// The drives whose changes in this tab aren't yet known to be stored.
var unstored_ids = Set<Text>()

// `saved_drives` keeps a change that has failed, shows it in place of whatever another tab then
// stores, and writes it with its next save. So after a failure, `catch_up` does all the writing.
// Until it has, `held` stands in front of `saved_drives`, with this tab's later changes and with
// the stored versions of `overruled_ids`, whose failed changes were dropped.
var held = Map<Text, Version>()
var overruled_ids = Set<Text>()
var is_retry_due = false
live is_holding = @saved_drives.has_failed or @is_retry_due

// Counting one more has `catch_up` read the disk afresh.
var reads_asked = 0
live other_tabs = storage.watch("drives/", on.outside_change: @reads_asked += 1)

// This tab's changes that were overruled, until the page has said so.
pub var dropped = List<Dropped>()
pub data Dropped { own: Content, stored: Content }

// While the sample is open, it takes the saved log's place, and changes to it aren't saved.
var sample_log: Log? = none

pub live is_sample = @sample_log is not none

pub live log: Log = @sample_log else stored_log()

fn stored_log() -> Log {
  var all = @saved_drives.all.map((id, it) => it.version(id)) + @held.values()
  if settings_store.version() is some(version) { all.push(version) }
  Log.of(all)
}

// This is none until the log has been set up.
pub live profile: Profile? = if @sample_log is some(open) {
  open.profile()
} else {
  settings_store.profile
}

pub live is_loading = @saved_drives.is_loading

// The browser refused to read the saved drives, so `drives` and `lines` may lack any of them.
pub live is_unread = @saved_drives.is_unavailable and not @is_sample

pub live unreadable_count = @saved_drives.unreadable.size
pub live drives = @log.drives()
pub live deleted = @log.deleted()
pub live lines = tally(@drives, @profile)

// A change that the browser refuses stays in the open log, and goes with the next save of its kind.
pub live has_failed_to_store = not @is_profile_stored or (@is_holding and not @are_drives_stored)
pub live is_profile_stored = settings_store.is_stored
live are_drives_stored = @unstored_ids.is_empty()

// Waits for the disk, however many saves fail first. Returns false if any of these drives has been
// changed again by then, or its change was dropped. The sample's have nothing to wait for.
pub fn wait_until_stored(expected: [Content]) -> Bool {
  if @is_sample { return true }
  made = expected.filter_map(it => version_of(it.subject()))
  await until @are_drives_stored
  are_kept(made) and expected.all(it => version_of(it.subject())?.content == it)
}

// Likewise for the versions that a merge made, though those may have been changed again.
pub fn wait_until_merged(made: [Version]) -> Bool {
  await until @are_drives_stored and @is_profile_stored
  are_kept(made)
}

fn are_kept(made: [Version]) -> Bool {
  made.all(it => version_of(it.content.subject())?.includes(it) else false)
}

fn tally(drives: [Drive], settings: Profile?) -> List<Line> {
  required = settings?.required else Requirements {}
  ledger.tally(drives, required.night_rule, required.cap_minutes())
}

pub fn line_if_saved(drive: Drive) -> Line? {
  others = @drives.filter(it => it.id != drive.id)
  tally(others + [drive], @profile).first_where(line => line.drive.id == drive.id)
}

pub fn lines_if_merged(backup: CheckedBackup, answers: Map<Subject, Side>) -> List<Line> {
  merged = merging.merge(@log, backup.accepted, answers, "preview")
  tally(merged.drives(), merged.profile())
}

pub fn drives_overlapping(drive: Drive) -> List<Drive> {
  @drives.filter(it => it.id != drive.id and it.overlaps(drive))
}

// Reading `log` for each of many saves would build it again each time.
pub fn version_of(subject: Subject) -> Version? {
  if @sample_log is some(open) { return open.versions.get(subject) }
  match subject {
    :drive(id) => drive_version(id)
    :settings => settings_store.version()
  }
}

fn drive_version(id: Str) -> Version? {
  if @held.get(id) is some(version) { return version }
  @saved_drives.all.get(id)?.version(id)
}

// `seen` is what the log had for this drive earlier, if anything.
pub fn has_changed_since(id: Str, seen: Version?) -> Bool {
  now = version_of(:drive(id)) else return false
  not now.is_same_as(seen else return true)
}

fn save(content: Content) {
  put(revise(version_of(content.subject()), content, page.uuid()))
}

fn put(version: Version) {
  if edit @sample_log is some(open) {
    open.versions[version.content.subject()] = version
    return
  }

  :drive(id) = version.content.subject() else return write(version)
  @unstored_ids.add(id)
  if not @is_holding { return write(version) }
  @held[id] = version
  retry_drives()
}

fn write(version: Version) {
  changes = version.changes
  match version.content {
    :logged(drive) => @saved_drives.set(drive.id, SavedDrive { drive, changes })
    :deleted(drive) => @saved_drives.set(drive.id, SavedDrive { drive, is_deleted: true, changes })
    :erased(id) => @saved_drives.set(id, SavedDrive { drive: none, is_deleted: true, changes })
    :settings(changed) => settings_store.save(changed, changes)
  }
}

fn retry_drives() {
  @is_retry_due = true
  @reads_asked += 1
}

// Drops each unstored change that another tab has overruled, and only then tries the rest again.
task catch_up {
  run while @is_holding
  restart on @reads_asked

  ids = @unstored_ids.union(@overruled_ids)
  for id, stored in (await read_stored(ids)) else return {
    own = drive_version(id) else continue
    if own.includes(stored) { continue }
    if @unstored_ids.has(id) and not stored.includes(own) {
      @dropped.push(Dropped { own: own.content, stored: stored.content })
    }

    @unstored_ids.swap_remove(id)
    @overruled_ids.add(id)
    @held[id] = stored
  }

  if not @is_retry_due { return }
  for id in ids { write(drive_version(id) else continue) }
  @held = Map()
  @is_retry_due = false
}

// What's on the disk for these drives, apart from a damaged record. It's none if a read is refused.
fn read_stored(ids: Set<Text>) -> Map<Text, Version>? {
  var found = Map<Text, Version>()
  for (key, file) in try await Storage.files("drives/") {
    id: Text = key.strip_prefix("drives/") else continue
    if not ids.has(id) { continue }
    record = json.try_decode<SavedDrive>(try await Files.read_text(file)) else continue
    found[id] = record.version(id)
  }

  found
}

// Once all is on the disk, `saved_drives` follows other tabs again.
task stop_tracking {
  run while @saved_drives.is_saved
    and not @is_retry_due
    and not (@unstored_ids.is_empty() and @overruled_ids.is_empty())

  @unstored_ids = Set()
  @overruled_ids = Set()
  if not @held.is_empty() { @held = Map() }
}

pub fn take_dropped() -> List<Dropped> { replace(edit @dropped, []) }

pub fn save_profile(changed: Profile) { save(:settings(changed)) }

// Adds the drive, or replaces the one that has its id, even if that was deleted. An erased one
// stays erased.
pub fn save_drive(checked: Checked) {
  if not is_erased(checked.drive.id) { save(:logged(checked.drive)) }
}

// Nothing waits in between, so the drives are stored all or none. Returns the versions that are
// new.
fn put_all(changed: Log) -> List<Version> {
  made = changed.versions.values().filter(it => version_of(it.content.subject()) != it)
  for version in made { put(version) }
  made
}

pub fn merge(backup: CheckedBackup, answers: Map<Subject, Side>) -> List<Version> {
  made = put_all(merging.merge(@log, backup.accepted, answers, page.uuid()))

  // A backup that's opened again has nothing new to save, though it may not be stored yet.
  settings_store.retry()
  if @is_holding { retry_drives() }
  made
}

// What Undo needs. Its drive was in the log, and so can go back without being checked again.
pub type Deletion { drive: Drive, was_sample: Bool }

pub fn delete_drive(id: Str) -> Deletion? {
  drive: Drive = try @drives.first_where(it => it.id == id)
  save(:deleted(drive))
  Deletion { drive, was_sample: @is_sample }
}

pub type UndoOutcome =
  | put_back
  | too_late  // Nothing was changed.
  // It's now deleted with these other details, which need the form's checks.
  | needs_restoring(Drive)

pub fn undo(deletion: Deletion) -> UndoOutcome {
  // Undo can outlast the sample, whose drives mustn't get into a real log.
  if deletion.was_sample != @is_sample { return :too_late }

  // Nor may it replace a later version, even one that couldn't be read.
  if @is_unread { return :too_late }
  now: Drive = @deleted.first_where(it => it.id == deletion.drive.id) else return :too_late
  if not Content.deleted(now).is_like(:deleted(deletion.drive)) { return :needs_restoring(now) }

  save(:logged(deletion.drive))
  :put_back
}

// Erases those of the drives that are still deleted, and returns what they were.
pub fn erase_drives(ids: Set<Text>) -> List<Drive> {
  // Another tab may have restored one, in a save that this tab couldn't read.
  if @is_unread { return [] }

  found = @deleted.filter(it => ids.has(it.id))
  _ = put_all(erasing.erase(@log, ids, page.uuid()))
  found
}

pub fn is_erased(id: Str) -> Bool { version_of(:drive(id))?.content == :erased(id) }

pub fn open_sample(today: Date) { @sample_log = sample.log(today) }

pub fn close_sample() { @sample_log = none }
