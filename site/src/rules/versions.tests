import ./examples { drive_on, new_york }
import ./moments { Stamp }
import ./progress { Requirements }

test "each change is made from all that came before it, even one that puts things back" {
  drive = drive_on(1, "10:00", 60)
  logged = revise(none, :logged(drive), "log")
  deleted = revise(logged, :deleted(drive), "delete")
  restored = revise(deleted, :logged(drive), "restore")
  expect deleted.is_made_from(logged) and restored.is_made_from(deleted)
  expect restored.is_made_from(logged) and not logged.is_made_from(restored)
  expect not restored.is_made_from(restored)
}

test "saving a drive isn't a change if the form would show the same" {
  drive = drive_on(1, "10:00", 60)
  saved = each(
    drive,
    Drive { ..drive, met: drive.met.reversed(), notes: " " },
    Drive {
      ..drive,
      start: Stamp { at: drive.start.at - 60, offset: -240 },
      end: Stamp { at: drive.end.at - 60, offset: -240 },
    },
  )
  expect revise(Version { content: :logged(drive) }, :logged(saved), "save")
    == Version { content: :logged(saved) }
}

test "settings that are set up separately aren't made from each other" {
  profile = Profile { learner: "Maya", home: new_york, required: Requirements {} }
  moms = revise(none, :settings(profile), "mom")
  dads = revise(
    revise(none, :settings(profile), "dad"),
    :settings(Profile { ..profile, permit: "1" }),
    "edit",
  )
  expect not moms.is_made_from(dads) and not dads.is_made_from(moms)
}
