// Deleting a drive, and the two ways to bring it back: Undo and Restore.
import widgets/toasts
import ../logbook { Deletion }
import ../rules/drive { Drive }
import ../rules/drive_draft { DriveDraft, recheck }
import ./drive_form
import ./storage_alerts
import ./words

pub action delete(drive: Drive) {
  overlap if running

  deletion = logbook.delete_drive(drive.id) else return

  // Undo is offered even if the deletion can't be stored, so this doesn't wait long.
  is_stored = await race(
    () => await logbook.wait_until_stored([:deleted(drive)]),
    () => {
      await sleep(1s)
      false
    },
  )
  report = if is_stored {
    "Deleted {words.name_drive(drive)}."
  } else {
    words.sentence_about(drive, "is off this page, but may be back after a reload.")
  }

  // Erasing the drive takes the message away, with its Undo.
  await race(
    () => { await until logbook.is_erased(drive.id) },
    () => if await toasts.show_with_button(report, "Undo") { undo(deletion) },
  )
}

fn undo(deletion: Deletion) {
  match logbook.undo(deletion) {
    :put_back | :too_late => {}
    :needs_restoring(changed) => restore(changed)
  }
}

// A drive that the form refuses is opened in it, to be corrected.
pub fn restore(drive: Drive) {
  checked = recheck(drive, Clock.now()) else {
    // Undo can be pressed over an open form, which mustn't lose what's typed in it.
    if not drive_form.is_open { return drive_form.open(DriveDraft.of(drive)) }
    return toasts.show(
      words.sentence_about(drive, "needs correcting. Restore it once this form is closed."),
      kind: :warning,
    )
  }

  logbook.save_drive(checked)
  warning = if logbook.drives_overlapping(checked.drive).is_empty() {
    ""
  } else {
    " It overlaps another, so both earn nothing until one is fixed."
  }

  storage_alerts.report_when_stored(
    [:logged(checked.drive)],
    "Restored {words.name_drive(drive)}.{warning}",
  )
}
