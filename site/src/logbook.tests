import test_tabs { BrowserTab, css, wait }
import ./family { download, drives_in, log_drive, start_log }

with test_tabs

// Three drives of an hour each, with no notices left on the screen.
fn three_drives() -> BrowserTab {
  tab = start_log()
  for day in 1..=3 { log_drive(tab, day, "10:00", "11:00") }
  tab.reload()
  tab
}

fn page_says(tab: BrowserTab, text: Str) -> Bool { tab.has_text(css("body"), text) }

test "a drive that can't be stored isn't called saved, and a backup rescues it" {
  tab = three_drives()
  tab.set_storage_full(true)
  always(
    () => not page_says(tab, "Saved a drive"),
    () => {
      log_drive(tab, 4, "10:00", "11:00")
      wait(1m)
    },
  )
  expect page_says(tab, "couldn't be saved")
  expect drives_in(download(tab)).size == 4
}
