// Puts a backup's drives through the form's checks.
import ./drive { Drive }
import ./drive_draft { is_complete, recheck }
import ./merging { effect_of }
import ./versions { Log, Version }

// Only `CheckedBackup.of` makes one, and the log merges nothing else.
pub type CheckedBackup { pub readonly accepted: Log, refused: List<Version> }
  claim every _, version in @accepted.versions {
    if version.content is :logged(drive) { is_complete(drive) }
  }

// A deleted drive isn't checked until it's restored, or a bad drive's deletion could never travel.
pub fn CheckedBackup.of(versions: [Version], now: Moment) -> CheckedBackup {
  claim every _, version in result.accepted.versions {
    if version.content is :logged(drive) { drive.end.moment() <= now }
  }

  var accepted = Log {}, refused = List<Version>()
  for version in versions {
    var content = version.content
    if version.content is :logged(drive) {
      checked = recheck(drive, now) else {
        refused.push(version)
        continue
      }

      content = :logged(checked.drive)
    }

    accepted.versions[content.subject()] = Version { ..version, content }
  }

  CheckedBackup { accepted, refused }
}

// The refused drives that would otherwise have made a difference to this log.
pub fn CheckedBackup.left_out_of(self, log: Log) -> List<Drive> {
  Log.of(@refused.filter(it => effect_of(log.versions.get(it.content.subject()), it) is not none))
    .drives()
}

// A backup is taken to be damaged if its drives are all refused, and all unknown to the log.
pub fn CheckedBackup.is_useless_to(self, log: Log) -> Bool {
  not @refused.is_empty()
    and @accepted.versions.all((subject, _) => subject == :settings)
    and not @refused.any(it => log.versions.has(it.content.subject()))
}
