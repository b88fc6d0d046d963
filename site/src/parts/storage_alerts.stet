// What the page says about the browser's storage, which may be slow or refuse it.
import widgets/toasts
import ../logbook
import ../rules/drive { Drive }

pub view UnreadAlert() {
  if logbook.is_unread {
    <div class="alert danger" role="alert">
      "The saved drives couldn't be read, so the log can't be shown, added to or backed up. "
      "Reload the page to try again."
    </div>
  }
}

pub view UnstoredAlert() {
  if logbook.has_failed_to_store {
    <div class="alert danger unstored" role="alert">
      "Your changes couldn't be saved on this device. "
      "To keep them, download a backup in Settings before you close this page."
    </div>
  }
}

// Reports that these drives are in the log, but only once they'd outlast a reload.
pub action report_when_stored(drives: List<Drive>, report: Text) {
  overlap if running

  if await logbook.wait_until_stored(drives) { toasts.show(report, kind: :success) }
}
