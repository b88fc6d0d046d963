// All that the page saves. Other files read it, and change it only through these functions.
import json { Json }
import storage
import time { Date }
import ./rules/drive { Drive }
import ./rules/entry { Checked }
import ./rules/ledger { Line }
import ./rules/profile { Profile }
import ./rules/progress { Requirements }
import ./rules/sample

pub data Book { profile: Profile, drives: List<Drive> }
pub Book is Json { is_saved = true }

data Saved { profile: Profile? = none }
Saved is Json

// Stet's own notice doesn't come back once it's dismissed, so the page draws `has_failed_to_store`.
live saved = storage.slot("profile", Saved {}, area: :unsent, shows_notice: false)
live saved_drives = storage.records<Drive>("drives", shows_notice: false)

// While the sample is open, it takes the saved log's place, and changes to it aren't saved.
var sample_book: Book? = none

pub live is_sample = @sample_book is not none

// This is none until the log has been set up.
pub live profile: Profile? = if @sample_book is some(book) {
  book.profile
} else {
  @saved.value.profile
}

pub live is_loading = @saved_drives.is_loading

// The browser refused to read the saved drives, so `drives` and `lines` may lack any of them.
pub live is_unread = @saved_drives.is_unavailable and not @is_sample

pub live unreadable_count = @saved_drives.unreadable.size
pub live drives = @sample_book?.drives else @saved_drives.all.values()
pub live lines = tally(@drives)

// A change that the browser refuses stays in the open log, and goes with the next save of its kind.
pub live has_failed_to_store = @saved.has_failed or @saved_drives.has_failed
pub live is_profile_stored = not @saved.has_failed
pub live are_drives_stored = @saved_drives.is_saved

// Waits for the disk, however many saves fail first. Returns false if any of these has been changed
// or deleted by then. The sample's drives have nothing to wait for.
pub fn wait_until_stored(expected: [Drive]) -> Bool {
  if @is_sample { return true }
  await until @are_drives_stored
  expected.all(it => @saved_drives.all.get(it.id) == it)
}

fn tally(drives: [Drive]) -> List<Line> {
  required = @profile?.required else Requirements {}
  ledger.tally(drives, required.night_rule, required.cap_minutes())
}

pub fn line_if_saved(drive: Drive) -> Line? {
  others = @drives.filter(it => it.id != drive.id)
  tally(others + [drive]).first_where(line => line.drive.id == drive.id)
}

pub fn drives_overlapping(drive: Drive) -> List<Drive> {
  @drives.filter(it => it.id != drive.id and it.overlaps(drive))
}

pub fn save_profile(changed: Profile) {
  if edit @sample_book is some(book) {
    book.profile = changed
  } else {
    @saved.change(it => it.profile = copy changed)
  }
}

// Adds the drive, or replaces the one that has its id.
pub fn save_drive(checked: Checked) { put(checked.drive) }

fn put(drive: Drive) {
  if edit @sample_book is some(book) {
    book.drives = book.drives.filter(it => it.id != drive.id) + [drive]
  } else {
    @saved_drives.set(drive.id, drive)
  }
}

// Adds the drives that the log doesn't have, leaves the others as they are, and returns the new.
pub fn add_missing(offered: [Checked]) -> List<Drive> {
  known = Set.of(@drives.map(it => it.id))
  missing = offered.filter(it => not known.has(it.drive.id))
  for checked in missing { save_drive(checked) }
  missing.map(it => it.drive)
}

// A backup that's opened again has nothing new to save, though its drives may not be stored yet.
pub fn retry_failed_saves() {
  if @saved.has_failed { @saved.set(@saved.value) }
  if @saved_drives.has_failed and @drives.first() is some(drive) { put(drive) }
}

// A drive that was in the log, and so can go back without being checked again.
pub type Removed { drive: Drive, was_sample: Bool }

pub fn remove_drive(id: Str) -> Removed? {
  drive: Drive = try @drives.first_where(it => it.id == id)
  if edit @sample_book is some(book) {
    book.drives.retain(it => it.id != id)
  } else {
    @saved_drives.remove(id)
  }

  Removed { drive, was_sample: @is_sample }
}

// An offer to undo can outlast the sample, whose drives mustn't get into a real log.
pub fn put_back(removed: Removed) {
  if removed.was_sample == @is_sample { put(removed.drive) }
}

pub fn open_sample(today: Date) {
  required = Requirements {
    day_hours: 35,
    bad_weather_hours: 5,
    daily_cap: 120,
    finish_by: today.plus_days(111),
  }

  @sample_book = Book {
    profile: Profile { learner: "Maya Rivera", home: sample.home, required },
    drives: sample.drives(today),
  }
}

pub fn close_sample() { @sample_book = none }
