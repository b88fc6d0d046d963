import json
import test_tabs { BrowserTab, css, open_tab, wait }
import ./family { backup_of, book_in, download, drives_in, log_drive, open, open_page, start_log }
import ./rules/book { Book }
import ./rules/examples { drive_on }

with test_tabs

// An hour's drive on each of December's first days, with no notices left on the screen.
fn log_of(days: Int) -> BrowserTab {
  tab = start_log()
  for day in 1..=days { log_drive(tab, day, "10:00", "11:00") }
  tab.reload()
  tab
}

fn page_says(tab: BrowserTab, text: Str) -> Bool { tab.has_text(css("body"), text) }

test "a drive that can't be stored isn't called saved, and a backup rescues it" {
  tab = log_of(3)
  tab.set_storage_full(true)
  always(
    () => not page_says(tab, "Saved a drive"),
    () => {
      log_drive(tab, 4, "10:00", "11:00")
      wait(1m)
    },
  )
  expect page_says(tab, "couldn't be saved")
  expect drives_in(download(tab)).size == 4
}

// Each way to change the log, and what the page says once it's done.
table Change | report: Str {
  new_drive  | "Saved a drive of 20 min."
  edit_drive | "Saved a drive of 1 h."
  backup     | "Added 1 drive from the backup."
  merge      | "Merged the backup."
  settings   | "Settings saved."
  deletion   | "Deleted the drive of Dec 1, 10:00 AM."
}

fn Change.make(self, tab: BrowserTab) {
  tab.click(if self is :backup | :merge | :settings { "Settings" } else { "Drives" })
  match self {
    :new_drive => log_drive(tab, 20, "10:00", "10:20", supervisor: "changed")
    :edit_drive => {
      tab.click("Edit Dec 1, 10:00 AM")
      tab.type("Notes", "changed")
      tab.click("Save drive")
    }
    :backup => {
      added = Drive { ..drive_on(1, "10:00", 30), supervisor: "changed" }
      open(tab, json.encode(Book { ..book_in(download(tab)), drives: [added] }))
    }
    :merge => {
      open(tab, backup_of([]).replace(`"permit":""`, `"permit":"changed"`))
      tab.click(css(".version", showing: "The backup"))
      tab.click("Merge")
    }
    :settings => {
      tab.type("Permit number", "changed")
      tab.click("Save settings")
    }
    :deletion => tab.click("Delete Dec 1, 10:00 AM")
  }
}

fn Change.is_in(self, backup: Str) -> Bool {
  if self != :deletion { return backup.contains(`"changed"`) }
  not drives_in(backup).any(it => "{it.start.date()}" == "2027-12-01")
}

test "any change is called done just if it outlasts a reload, and any loss is warned of" {
  set_time_limit(5m)
  change = each(Change.all)
  (has_failed_before, is_full) = each((false, true), (true, true), (true, false))
  tab = log_of(1)
  if has_failed_before {
    tab.set_storage_full(true)
    log_drive(tab, 10, "10:00", "10:45")
    wait(10s)
    if tab.is_visible("Dismiss") { tab.click("Dismiss") }
  }

  tab.set_storage_full(is_full)
  change.make(tab)
  wait(2s)
  is_called_done = page_says(tab, change.report)
  is_warned = page_says(tab, "couldn't be saved on this device")
  rescued = download(tab)
  tab.reload()
  kept = download(tab)

  expect change.is_in(rescued)
  expect is_full or change.is_in(kept)
  expect is_called_done == change.is_in(kept)
  expect is_warned == (drives_in(kept) != drives_in(rescued) or not change.is_in(kept))
}

test "a drive that's deleted before it could be stored is never called saved" {
  tab = log_of(3)
  tab.set_storage_full(true)
  log_drive(tab, 4, "10:00", "11:00")
  tab.click("Drives")
  tab.click("Delete Dec 4, 10:00 AM")
  wait(2s)
  expect not page_says(tab, "Saved a drive") and page_says(tab, "couldn't be saved")

  // The deleted drive is kept too, so the warning lasts until that's stored.
  tab.set_storage_full(false)
  tab.click("Delete Dec 3, 10:00 AM")
  wait(2s)
  expect not page_says(tab, "Saved a drive") and not page_says(tab, "couldn't be saved")
}

test "a backup that couldn't be stored can be opened again once there's room" {
  text = download(log_of(3))
  phone = open_page(browser: "phone")
  phone.set_storage_full(true)
  open(phone, text)
  phone.click("Settings")
  open(phone, text)
  expect page_says(phone, "couldn't be saved") and not page_says(phone, "Added")
  phone.set_storage_full(false)
  open(phone, text)
  expect page_says(phone, "Added 3 drives") and not page_says(phone, "couldn't be saved")
  phone.reload()
  expect drives_in(download(phone)) == drives_in(text)
}

test "Undo doesn't replace a version that another tab has saved since" {
  tab = log_of(1)
  other = open_tab("/?screen=drives")
  other.click("Edit Dec 1, 10:00 AM")
  tab.click("Drives")
  tab.click("Delete Dec 1, 10:00 AM")
  other.type("End", "10:20")
  other.click("Save drive")
  other.click("Replace")
  tab.click("Undo")
  expect tab.texts(css(".credit")) == ["0:20"]
}
