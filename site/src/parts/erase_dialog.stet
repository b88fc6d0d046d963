// Asks before deleted drives are erased for good.
import widgets/dialog
import widgets/toasts
import ../logbook
import ../rules/drive { Drive }
import ../rules/versions { Content }
import ./storage_alerts
import ./words

pub action ask(listed: List<Drive>) {
  skip if running

  if not await dialog.confirm(
    "Erase {name_one_or_count(listed, "deleted drives")} for good?",
    detail: "This can't be undone. It doesn't change the backups that you've already downloaded.",
    accept: "Erase",
    decline: "Cancel",
    is_destructive: true,
  ) {
    return
  }

  erased = logbook.erase_drives(Set.of(listed.map(it => it.id)))
  if erased.is_empty() {
    return toasts.show("The list has changed, so nothing was erased.")
  }

  storage_alerts.report_when_stored(
    erased.map(it => Content.erased(it.id)),
    "Erased {name_one_or_count(erased, "drives")}.",
  )
}

fn name_one_or_count(drives: [Drive], plural: Str) -> Text {
  [only] = drives else return "{drives.size.with_commas()} {plural}"
  words.name_drive(only)
}
