// What the page says when the browser refuses its storage.
import ../logbook

pub view UnreadAlert() {
  if logbook.is_unread {
    <div class="alert danger" role="alert">
      "The saved drives couldn't be read, so the log can't be shown, added to or backed up. "
      "Reload the page to try again."
    </div>
  }
}
