// What the page says about the browser's storage, which may be slow or refuse it.
import widgets/toasts
import ../logbook
import ../rules/versions { Content }

pub view UnreadAlert() {
  if logbook.is_unread {
    <div class="alert danger" role="alert">
      "The saved drives couldn't be read, so the log can't be shown, added to or backed up. "
      "Reload the page to try again."
    </div>
  }
}

pub view UnstoredAlert() {
  if logbook.has_failed_to_store {
    <div class="alert danger unstored" role="alert">
      if report_merge_when_stored.running {
        "The merge couldn't be saved on this device."
      } else {
        "Your changes couldn't be saved on this device."
      }
      if not logbook.is_unread {
        " To keep your changes, download a backup in Settings before you close this page."
      }
    </div>
  }
}

// Reports that these drives are logged or erased, but only once that would outlast a reload.
pub action report_when_stored(drives: List<Content>, report: Text) {
  overlap if running

  if await logbook.wait_until_stored(drives) { toasts.show(report, kind: :success) }
}

pub action report_merge_when_stored(report: Text) {
  overlap if running

  await until logbook.are_drives_stored and logbook.is_profile_stored
  toasts.show(report, kind: :success)
}
