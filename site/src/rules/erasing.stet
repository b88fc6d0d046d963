// Erases deleted drives for good.
import ./versions { Log, revise }

// `ids` are the drives that were asked about, and `change` is an id that's new.
pub fn erase(log: Log, ids: Set<Text>, change: Text) -> Log {
  var after = log
  for subject, version in log.versions {
    if version.content is :deleted(drive) and ids.has(drive.id) {
      after.versions[subject] = revise(version, :erased(drive.id), change)
    }
  }

  after
}
