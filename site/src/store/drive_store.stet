// Keeps the drives in the browser's storage, where a save may fail while other tabs go on saving.
//
// `records` keeps a write that has failed, shows it in place of whatever another tab then stores,
// and repeats it with its next write. So after a failure, changes are held back from it until
// `catch_up` has compared them with the disk.
import json { Json }
import storage
import ../rules/drive { Drive }
import ../rules/versions { Content, Version }

// `drive` is none once it has been erased.
data SavedDrive { drive: Drive?, is_deleted: Bool = false, changes: Set<Text> = Set() }
  where is_deleted or drive is not none

SavedDrive is Json {
  is_saved = true
  version = 2
  fn upgrade(take old: Drive) -> SavedDrive { SavedDrive { drive: old } }
}

fn SavedDrive.of(version: Version) -> SavedDrive {
  SavedDrive {
    drive: version.content.drive(),
    is_deleted: version.content is not :logged(_),
    changes: version.changes,
  }
}

fn SavedDrive.version(self, id: Str) -> Version {
  drive = @drive else return Version { content: :erased(id), changes: @changes }
  Version { content: if @is_deleted { :deleted(drive) } else { :logged(drive) }, changes: @changes }
}

// Stet's own notice doesn't come back once it's dismissed, so the page draws its own.
live records = storage.records<SavedDrive>("drives", shows_notice: false)
live other_tabs = storage.watch("drives/", on.outside_change: catch_up.restart())

// What has become of this tab's change to a drive, until all is known to be on the disk.
type Pending =
  | sent                // It's in `records`, on its way to the disk or refused.
  | held(Version)       // It was made after a failure, and waits for the retry.
  | overruled(Version)  // It was dropped for this version, which another tab stored.
  | written_over        // The retry has put that version in its place in `records`.

var pending = Map<Text, Pending>()
var is_retry_due = false

// This tab's changes that were overruled, until the page has said so.
pub var dropped = List<Dropped>()
pub data Dropped { own: Content, stored: Content }

pub live is_loading = @records.is_loading
pub live is_unread = @records.is_unavailable
pub live unreadable_count = @records.unreadable.size
pub live is_stored = not @pending.any((_, it) => it.is_unstored())
pub live has_failed = @is_holding and not @is_stored

live is_holding = @records.has_failed or @is_retry_due
live held_versions = @pending.values().filter_map(it => it.held_version())

fn Pending.is_unstored(self) -> Bool { self is :sent | :held(_) }

fn Pending.held_version(self) -> Version? {
  (:held(version) | :overruled(version)) = self else return none
  version
}

// The version that stands is the one that's held back from `records`, if there is one.
pub fn version_of(id: Str) -> Version? {
  @pending.get(id)?.held_version() else @records.all.get(id)?.version(id)
}

// Likewise for every drive. If one is listed twice, the later stands.
pub fn all_versions() -> List<Version> {
  @records.all.map((id, it) => it.version(id)) + @held_versions
}

pub fn save(id: Str, version: Version) {
  if @is_holding {
    @pending[id] = :held(version)
    retry()
  } else {
    @pending[id] = :sent
    @records.set(id, SavedDrive.of(version))
  }
}

pub fn retry() {
  if not @is_holding { return }
  @is_retry_due = true
  catch_up.restart()
}

pub fn take_dropped() -> List<Dropped> { replace(edit @dropped, []) }

// Drops each unstored change that another tab has overruled, and only then tries the rest again.
task catch_up {
  run while @is_holding

  for id, stored in (await read_stored(Set.of(@pending.keys()))) else return {
    yield_if_overruled(id, stored)
  }

  if @is_retry_due { send_pending() }
}

fn yield_if_overruled(id: Str, stored: Version) {
  own = version_of(id) else return
  if own.includes(stored) { return }
  if @pending.get(id) is some(it) and it.is_unstored() and not stored.includes(own) {
    @dropped.push(Dropped { own: own.content, stored: stored.content })
  }

  @pending[id] = :overruled(stored)
}

fn send_pending() {
  for id, it in @pending {
    @records.set(id, SavedDrive.of(version_of(id) else continue))
    @pending[id] = if it.is_unstored() { :sent } else { :written_over }
  }

  @is_retry_due = false
}

// What's on the disk for these drives, apart from a damaged record. It's none if a read is refused.
fn read_stored(ids: Set<Text>) -> Map<Text, Version>? {
  var found = Map<Text, Version>()
  for (key, file) in try await Storage.files("drives/") {
    id: Text = key.strip_prefix("drives/") else continue
    if not ids.has(id) { continue }
    record = json.try_decode<SavedDrive>(try await Files.read_text(file)) else continue
    found[id] = record.version(id)
  }

  found
}

// Once all is on the disk, `records` follows other tabs again.
task forget_pending {
  run while @records.is_saved and not @is_retry_due and not @pending.is_empty()

  @pending = Map()
}
