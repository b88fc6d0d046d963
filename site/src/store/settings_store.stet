// Keeps the settings in the browser's storage. After a failed save, the fields that were changed in
// this tab stand over whatever other tabs store, until a later save succeeds.
import json { Json }
import storage
import ../rules/profile { Profile }
import ../rules/profile_draft { ProfileDraft }
import ../rules/versions { Version, older_setup }

data SavedSettings { profile: Profile? = none, changes: Set<Text> = older_setup }
SavedSettings is Json

// A slot stops following other tabs once its save has failed, so one reads and another writes.
// Stet's own notice doesn't come back once it's dismissed, so the page draws its own.
live reader = storage.slot("profile", SavedSettings {}, area: :unsent, shows_notice: false)
live writer = storage.slot("profile", SavedSettings {}, area: :unsent, shows_notice: false)

// Settings that haven't been stored, with those that were stored when they were made.
data Unstored { own: SavedSettings, before: Profile? }
var unstored: Unstored? = none

live shown: SavedSettings = @unstored?.over(@reader.value) else @reader.value

// This is none until the log has been set up.
pub live profile = @shown.profile

pub live is_stored = @unstored is none

pub fn version() -> Version? {
  Version { content: :settings(try @shown.profile), changes: @shown.changes }
}

// The result is made from both, so that no backup of either disagrees with it.
fn Unstored.over(self, stored: SavedSettings) -> SavedSettings {
  if stored.profile is none { return @own }
  if stored.changes.has_all(@own.changes) and stored.changes != @own.changes { return stored }

  (was, now) = (ProfileDraft.of(@before), ProfileDraft.of(stored.profile))
  SavedSettings {
    profile: ProfileDraft.of(@own.profile).follow(was, now).profile(),
    changes: @own.changes.union(stored.changes),
  }
}

pub fn save(changed: Profile, changes: Set<Text>) {
  @unstored = Unstored {
    own: SavedSettings { profile: changed, changes },
    before: @reader.value.profile,
  }

  write_unstored()
}

pub fn retry() {
  if not @is_stored { write_unstored() }
}

fn write_unstored() {
  // A tab that was frozen may not have heard of another's save.
  @reader.read_again()
  @writer.set(@shown)
  if @writer.has_failed { return }
  @reader.read_again()
  @unstored = none
}
