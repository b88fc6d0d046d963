// Erases deleted drives for good.
import ./versions { Log, Subject, Version, revise }

spec fn is_dealt_with(before: Version?, after: Version?, ids: Set<Text>, change: Text) -> Bool {
  if before is some(was) and was.content is :deleted(drive) and ids.has(drive.id) {
    after is some(now)
      and now.content == :erased(drive.id)
      and (was.changes.has(change) or now.is_made_from(was))
  } else {
    identical(after, before)
  }
}

spec fn counts(version: Version?) -> Bool { version?.content is some(:logged(_) | :settings(_)) }

// `ids` are the drives that were asked about, and `change` is an id that's new.
pub fn erase(log: Log, ids: Set<Text>, change: Text) -> Log {
  claim every it: Subject {
    is_dealt_with(log.versions.get(it), result.versions.get(it), ids, change)
  }

  // Every total, square, suggestion and line of the sheet comes from what counts.
  claim every it: Subject {
    if counts(log.versions.get(it)) or counts(result.versions.get(it)) {
      identical(result.versions.get(it), log.versions.get(it))
    }
  }

  var after = log
  for subject, version in log.versions {
    invariant every it: Subject {
      if _rest.has(it) {
        identical(after.versions.get(it), log.versions.get(it))
      } else {
        is_dealt_with(log.versions.get(it), after.versions.get(it), ids, change)
      }
    }

    if version.content is :deleted(drive) and ids.has(drive.id) {
      after.versions[subject] = revise(version, :erased(drive.id), change)
    }
  }

  after
}
