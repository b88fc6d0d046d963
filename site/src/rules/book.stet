// What a backup file holds.
import json { Json }
import ./drive { Drive }
import ./profile { Profile }
import ./versions { Log, Version, older_setup }

// Older backups have just `profile` and `drives`.
pub data Book {
  profile: Profile,
  profile_changes: Set<Text> = older_setup,
  drive_changes: Map<Text, Set<Text>> = Map(),  // By id, for each drive that has any.
  deleted: List<Drive> = [],
  erased: List<Text> = [],  // Only their ids.
  drives: List<Drive>,
}

pub Book is Json { is_saved = true }

pub fn Book.of(log: Log) -> Book? {
  var book = Book { profile: try log.profile(), deleted: log.deleted(), drives: log.drives() }
  for subject, version in log.versions {
    if version.content is :erased(id) { book.erased.push(id) }
    match subject {
      :settings => book.profile_changes = version.changes
      :drive(id) => if not version.changes.is_empty() { book.drive_changes[id] = version.changes }
    }
  }

  book
}

pub fn Book.versions(self) -> List<Version> {
  [Version { content: :settings(@profile), changes: @profile_changes }]
    + @drives.map(it => Version { content: :logged(it), changes: @changes_to(it.id) })
    + @deleted.map(it => Version { content: :deleted(it), changes: @changes_to(it.id) })
    + @erased.map(id => Version { content: :erased(id), changes: @changes_to(id) })
}

fn Book.changes_to(self, id: Str) -> Set<Text> { @drive_changes.get(id) else Set() }
