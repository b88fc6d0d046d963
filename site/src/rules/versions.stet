// A drive or the settings, with the changes that made it what it is. That's how two devices tell
// which version was made from which, without trusting a clock.
import ./drive { Drive }
import ./drive_draft { DriveDraft }
import ./profile { Profile }

// An erased drive leaves its random id behind, or any older backup would add it again.
pub type Content = logged(Drive) | deleted(Drive) | erased(id: Text) | settings(Profile)

// What a version is a version of.
pub type Subject = drive(id: Text) | settings

pub fn Content.subject(self) -> Subject {
  match self {
    :logged(drive) | :deleted(drive) => :drive(drive.id)
    :erased(id) => :drive(id)
    :settings(_) => :settings
  }
}

// It's none for the settings, and for a drive that has been erased.
pub fn Content.drive(self) -> read Drive? {
  (:logged(drive) | :deleted(drive)) = self else return none
  drive
}

// Browsers can work out different moments from the same typing, so drives are alike if the form
// would show the same for each.
pub fn Content.is_like(self, other: Content) -> Bool {
  match (self, other) {
    (:logged(a), :logged(b)) | (:deleted(a), :deleted(b)) =>
      DriveDraft.shown(a) == DriveDraft.shown(b)
    (:erased(_), :erased(_)) => true
    (:settings(a), :settings(b)) => a == b
    else => false
  }
}

// `changes` has a random id for the change that made this version, and for each that made one that
// it came from. A drive that has never been changed has none.
pub data Version { content: Content, changes: Set<Text> = Set() }

// Settings from before changes were recorded count as one setup that has never been changed.
pub const older_setup: Set<Text> = Set.of(["older"])

pub fn Version.is_made_from(self, other: Version) -> Bool {
  claim result
    == ((every it in other.changes { @changes.has(it) })
      and any it in @changes { not other.changes.has(it) })

  @changes.has_all(other.changes) and not other.changes.has_all(@changes)
}

// Saving something unaltered leaves the same version. Changing it and changing it back doesn't.
pub fn Version.is_same_as(self, other: Version) -> Bool {
  @changes == other.changes and @content.is_like(other.content)
}

// Whether this can take the other's place without losing a change.
pub fn Version.includes(self, other: Version) -> Bool { @is_same_as(other) or @is_made_from(other) }

// The version that results from saving `content` over `before`. `change` is an id that's new.
pub fn revise(before: read Version?, content: Content, change: Text) -> Version {
  claim result.content == content
  claim if before is some(was) {
    if content.is_like(was.content) {
      result.changes == was.changes
    } else {
      was.changes.has(change) or result.is_made_from(was)
    }
  }

  earlier = before else {
    // Drives that are logged separately have different ids, but settings need telling apart.
    return Version {
      content,
      changes: if content is :settings(_) { Set.of([change]) } else { Set() },
    }
  }

  var changes = earlier.changes
  if not content.is_like(earlier.content) { changes.add(change) }
  Version { content, changes }
}

pub proof fn being_made_from_passes_on(first: Version, second: Version, third: Version) {
  require second.is_made_from(first) and third.is_made_from(second)
  claim third.is_made_from(first) and not first.is_made_from(third)
}

// The version that stands for each drive, and for the settings once they've been set up.
pub data Log { versions: Map<Subject, Version> = Map() }

pub fn Log.of(versions: [Version]) -> Log {
  Log { versions: Map.of(versions, it => (it.content.subject(), it)) }
}

pub fn Log.profile(self) -> Profile? {
  :settings(profile) = (try @versions.get(:settings)).content else return none
  profile
}

pub fn Log.drives(self) -> List<Drive> {
  @versions.values().filter_map(it => if it.content is :logged(drive) { drive } else { none })
}

pub fn Log.deleted(self) -> List<Drive> {
  @versions.values().filter_map(it => if it.content is :deleted(drive) { drive } else { none })
}
