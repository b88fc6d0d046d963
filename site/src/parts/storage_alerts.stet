// What the page says about the browser's storage, which may be slow or refuse it.
import widgets/toasts
import ../logbook
import ../rules/versions { Content, Version }
import ../store/drive_store { Dropped }
import ./words

pub view UnreadAlert() {
  if logbook.is_unread {
    <div class="alert danger" role="alert">
      "The saved drives couldn't be read, so the log can't be shown, added to or backed up. "
      "Reload the page to try again."
    </div>
  }
}

pub view UnstoredAlert() {
  if logbook.has_failed_to_store {
    <div class="alert danger unstored" role="alert">
      if report_merge_when_stored.running {
        "The merge couldn't be saved on this device."
      } else {
        "Your changes couldn't be saved on this device."
      }
      if not logbook.is_unread {
        " To keep your changes, download a backup in Settings before you close this page."
      }
    </div>
  }
}

// Reports that these drives are logged or erased, but only once that would outlast a reload.
pub action report_when_stored(drives: List<Content>, report: Text) {
  overlap if running

  if await logbook.wait_until_stored(drives) { toasts.show(report, kind: :success) }
}

pub action report_merge_when_stored(made: List<Version>, report: Text) {
  overlap if running

  if await logbook.wait_until_merged(made) { toasts.show(report, kind: :success) }
}

// This stays until it's dismissed, since whoever made the change is looking at the other tab.
task report_dropped {
  run while not drive_store.dropped.is_empty()

  dropped = drive_store.take_dropped()
  what = if dropped.size == 1 { "change to it was" } else { "changes to them were" }
  toasts.show(
    "Another tab has changed {describe_dropped(dropped)}, so this tab's {what} dropped.",
    kind: :warning,
    duration: 0s,
  )
}

const max_named = 3

// A drive that both tabs erased has no name left.
fn describe_dropped(dropped: [Dropped]) -> Text {
  drives = dropped.filter_map(it => copy (it.own.drive() else it.stored.drive()))
  if drives.size == dropped.size <= max_named {
    words.name_drives(drives)
  } else {
    dropped.size.with_noun("drive", "drives")
  }
}
