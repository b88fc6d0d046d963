// Failed saves: what the page says of them, and what becomes of one once another tab has stored.
import random
import test_tabs { BrowserTab, css, role, wait }
import ../family {
  backup_of, book_in, delete, deleted, download, drives_in, edit_june, erase, log_drive, log_june,
  move_to, open, open_page, phone_from, start_log, total, two_tabs, while_refused,
}
import ../rules/book { Book }
import ../rules/examples { drive_on }

with test_tabs

// An hour's drive on each of December's first days, with no notices left on the screen.
fn log_of(days: Int) -> BrowserTab {
  tab = start_log()
  for day in 1..=days { log_drive(tab, day, "10:00", "11:00") }
  tab.reload()
  tab
}

fn page_says(tab: BrowserTab, text: Str) -> Bool { tab.has_text(css("body"), text) }

test "a drive that can't be stored isn't called saved, and a backup rescues it" {
  tab = log_of(3)
  tab.set_storage_full(true)
  always(
    () => not page_says(tab, "Saved a drive"),
    () => {
      log_drive(tab, 4, "10:00", "11:00")
      wait(1m)
    },
  )
  expect page_says(tab, "couldn't be saved")
  expect drives_in(download(tab)).size == 4
}

// Each way to change the log, and what the page says once it's done.
table Change | report: Str {
  new_drive  | "Saved a drive of 20 min."
  edit_drive | "Saved a drive of 1 h."
  backup     | "Added 1 drive from the backup."
  merge      | "Merged the backup."
  settings   | "Settings saved."
  deletion   | "Deleted the drive of Dec 1, 10:00 AM."
}

fn Change.make(self, tab: BrowserTab) {
  tab.click(if self is :backup | :merge | :settings { "Settings" } else { "Drives" })
  match self {
    :new_drive => log_drive(tab, 20, "10:00", "10:20", supervisor: "changed")
    :edit_drive => {
      tab.click("Edit Dec 1, 10:00 AM")
      tab.type("Notes", "changed")
      tab.click("Save drive")
    }
    :backup => {
      added = Drive { ..drive_on(1, "10:00", 30), supervisor: "changed" }
      open(tab, json.encode(Book { ..book_in(download(tab)), drives: [added] }))
    }
    :merge => {
      open(tab, backup_of([]).replace(`"permit":""`, `"permit":"changed"`))
      tab.click(css(".version", showing: "The backup"))
      tab.click("Merge")
    }
    :settings => {
      tab.type("Permit number", "changed")
      tab.click("Save settings")
    }
    :deletion => tab.click("Delete Dec 1, 10:00 AM")
  }
}

fn Change.is_in(self, backup: Str) -> Bool {
  if self != :deletion { return backup.contains(`"changed"`) }
  not drives_in(backup).any(it => "{it.start.date()}" == "2027-12-01")
}

test "any change is called done just if it outlasts a reload, and any loss is warned of" {
  set_time_limit(5m)
  change = each(Change.all)
  (has_failed_before, is_full) = each((false, true), (true, true), (true, false))
  tab = log_of(1)
  if has_failed_before {
    tab.set_storage_full(true)
    log_drive(tab, 10, "10:00", "10:45")
    wait(10s)
    if tab.is_visible("Dismiss") { tab.click("Dismiss") }
  }

  tab.set_storage_full(is_full)
  change.make(tab)
  wait(2s)
  is_called_done = page_says(tab, change.report)
  is_warned = page_says(tab, "couldn't be saved on this device")
  rescued = download(tab)
  tab.reload()
  kept = download(tab)

  expect change.is_in(rescued)
  expect is_full or change.is_in(kept)
  expect is_called_done == change.is_in(kept)
  expect is_warned == (drives_in(kept) != drives_in(rescued) or not change.is_in(kept))
}

test "a drive that's deleted before it could be stored is never called saved" {
  tab = log_of(3)
  tab.set_storage_full(true)
  log_drive(tab, 4, "10:00", "11:00")
  tab.click("Drives")
  tab.click("Delete Dec 4, 10:00 AM")
  wait(2s)
  expect not page_says(tab, "Saved a drive") and page_says(tab, "couldn't be saved")

  // The deleted drive is kept too, so the warning lasts until that's stored.
  tab.set_storage_full(false)
  tab.click("Delete Dec 3, 10:00 AM")
  wait(2s)
  expect not page_says(tab, "Saved a drive") and not page_says(tab, "couldn't be saved")
}

test "a backup that couldn't be stored can be opened again once there's room" {
  text = download(log_of(3))
  phone = open_page(browser: "phone")
  phone.set_storage_full(true)
  open(phone, text)
  phone.click("Settings")
  open(phone, text)
  expect page_says(phone, "couldn't be saved") and not page_says(phone, "Added")
  phone.set_storage_full(false)
  open(phone, text)
  expect page_says(phone, "Added 3 drives") and not page_says(phone, "couldn't be saved")
  phone.reload()
  expect drives_in(download(phone)) == drives_in(text)
}

const june_3 = "Jun 3, 10:00 AM"

const june_3_dropped =
  "Another tab has changed the drive of Jun 3, 10:00 AM, so this tab's change to it was dropped."

test "a change that failed to store doesn't bring back a drive that another tab has erased" {
  set_time_limit(5m)
  is_deletion = each(false, true)
  (tab, other) = two_tabs(days: 3)
  edit_june(other, 3, "Notes", "Hopeless")
  key = "drives/{drives_in(download(other))[2].id}"
  while_refused(tab, () => {
    edit_june(tab, 2, "Supervisor", "Dad")
    if is_deletion { delete(tab, june_3) } else { edit_june(tab, 3, "Supervisor", "Dad") }
  })

  delete(other, june_3)
  erase(other, june_3)
  log_june(tab, 9)
  expect not (tab.stored_file(key) else panic("no record")).text().contains("Hopeless")
  expect tab.is_visible(june_3_dropped)
    and tab.count(css(".toast", showing: "Saved a drive of 1 h.")) == 2
  for _ in 0..2 {
    for it in [tab, other] {
      backup = download(it)
      expect total(it) == "3 h" and deleted(it).is_empty() and not backup.contains("Hopeless")
      expect drives_in(backup).map(drive => drive.supervisor) == ["Mom", "Dad", "Mom"]
      it.reload()
    }
  }
}

test "an erasure that failed to store doesn't destroy a drive that another tab has restored" {
  set_time_limit(120s)
  (tab, other) = two_tabs(days: 3)
  delete(other, june_3)
  always(
    () => not tab.has_text(css("body"), "Erased"),
    () => {
      while_refused(tab, () => erase(tab, june_3))
      other.click("Restore {june_3}")
      log_june(tab, 9)
    },
  )
  expect tab.is_visible(june_3_dropped)
  for _ in 0..2 {
    for it in [tab, other] {
      expect total(it) == "4 h"
      it.reload()
    }
  }
}

test "the drives whose changes were dropped are named if they're few, and otherwise counted" {
  set_time_limit(5m)
  days = each(2, 4)
  (tab, other) = two_tabs(days: days)
  while_refused(tab, () => for day in 1..=days { edit_june(tab, day, "Supervisor", "Dad") })
  move_to(other, "Boston")

  // They're named in the order of their random ids.
  named = match drives_in(download(other)) {
    [a, b] if a.id < b.id => "the drive of Jun 1, 10:00 AM and the drive of Jun 2, 10:00 AM"
    [_, _] => "the drive of Jun 2, 10:00 AM and the drive of Jun 1, 10:00 AM"
    else => "4 drives"
  }

  expect tab.is_visible(
    "Another tab has changed {named}, so this tab's changes to them were dropped."
  )
  expect tab.count(css(".unstored")) == 0
  for it in [tab, other] {
    expect drives_in(download(it)).map(drive => "{drive.place.name} with {drive.supervisor}")
      == List<Text>.filled(days, "Boston, MA with Mom")
  }
}

// A drive in the slow model. Each note is different, so it names the drive and its version.
type Kept = logged(note: Text) | deleted(note: Text) | erased

// Edits, deletes, restores or erases the drive, and returns what it then is.
fn Kept.change(self, tab: BrowserTab, day: Int, note: Text, is_removal: Bool) -> Kept {
  drive = "Jun {day}, 10:00 AM"
  match self {
    :logged(was) if is_removal => {
      tab.click("Delete {drive}")
      :deleted(was)
    }
    :logged(_) => {
      edit_june(tab, day, "Notes", note)
      :logged(note)
    }
    :deleted(_) if is_removal => {
      erase(tab, drive)
      :erased
    }
    :deleted(was) => {
      tab.click("Restore {drive}")
      :logged(was)
    }
    :erased => panic("an erased drive can't be changed")
  }
}

// The notes of the logged drives, and of the deleted ones, newest first.
fn notes_in(drives: [Kept]) -> (List<Text>, List<Text>) {
  (
    drives.reversed().filter_map(it => if it is :logged(note) { note } else { none }),
    drives.reversed().filter_map(it => if it is :deleted(note) { note } else { none }),
  )
}

fn notes_on(tab: BrowserTab) -> (List<Text>, List<Text>) {
  (tab.texts(css(".panel:not(.deleted) .tags small")), tab.texts(css(".deleted .tags small")))
}

test "two tabs whose saves fail at random agree with a slow model, where what's stored stands" {
  set_time_limit(10m)
  var rng = random.new(each(1, 2, 3))
  (first, second) = two_tabs(days: 3)
  tabs = [first, second]
  var stored = List.filled_by(3, i => Kept.logged("June {i + 1}"))
  for day in 1..=3 { edit_june(first, day, "Notes", "June {day}") }

  // For each tab, its unstored change to each drive.
  var unstored: List<List<Kept?>> = [[none, none, none], [none, none, none]]
  var drops = 0
  for step in 0..30 {
    (here, at, is_refused) = (rng.below(2), rng.below(3), rng.below(2) == 0)
    (tab, there) = (tabs[here], 1 - here)
    seen: Kept = unstored[here][at] else stored[at]
    if seen == :erased { continue }

    tab.set_storage_full(is_refused)
    unstored[here][at] = seen.change(tab, at + 1, "Step {step}", rng.below(3) == 0)
    wait(12s)
    var is_dropped = false
    for i in 0..3 {
      if is_refused { break }
      stored[i] = unstored[here][i].take() else continue
      if unstored[there][i].take() is not none { is_dropped = true }
    }

    for which, it in tabs {
      expect notes_on(it) == notes_in(List.filled_by(3, i => unstored[which][i] else stored[i]))
      expect it.is_visible(css(".unstored")) == unstored[which].any(change => change is not none)
      expect it.has_text(css("body"), "dropped") == (is_dropped and which == there)
    }

    if is_dropped {
      drops += 1
      tabs[there].click(css(".toast[data-kind=warning] button"))
    }
  }

  first.reload()
  expect notes_on(first) == notes_in(stored) and drops > 0
}

test "a dropped change is never called done, even if another tab made the same one" {
  set_time_limit(5m)
  (change, report) = each(
    ("edit", "Saved a drive of 2 h."),
    ("merge", "Merged the backup."),
    ("erasure", "Erased the drive of Jun 3, 10:00 AM."),
  )
  (tab, other) = two_tabs(days: 3)
  if change == "erasure" { delete(other, june_3) }
  while_refused(tab, () => if change == "merge" {
    merge_correction(tab)
  } else {
    redo(tab, change)
  })

  always(
    () => not tab.is_visible(report),
    () => {
      redo(other, change)
      log_june(tab, 9)
    },
  )
  expect tab.has_text(css(".toasts"), "dropped") and tab.is_visible("Saved a drive of 1 h.")
}

fn redo(tab: BrowserTab, change: Str) {
  if change == "erasure" { erase(tab, june_3) } else { edit_june(tab, 3, "End", "12:00") }
}

fn merge_correction(tab: BrowserTab) {
  phone = phone_from(download(tab), "phone")
  edit_june(phone, 3, "End", "12:00")
  open(tab, download(phone))
  tab.click("Merge")
}
