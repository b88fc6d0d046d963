// What becomes of a change that one tab couldn't store, once another tab has stored its own.
import random
import test_tabs { BrowserTab, css, role, wait }
import ./family {
  delete, deleted, download, drives_in, edit_june, erase, log_june, move_to, open, phone_from,
  total, two_tabs, while_refused,
}

with test_tabs

const june_3 = "Jun 3, 10:00 AM"

const dropped =
  "Another tab has changed the drive of Jun 3, 10:00 AM, so this tab's change to it was dropped."

test "a change that failed to store doesn't bring back a drive that another tab has erased" {
  set_time_limit(5m)
  is_deletion = each(false, true)
  (tab, other) = two_tabs(days: 3)
  edit_june(other, 3, "Notes", "Hopeless")
  key = "drives/{drives_in(download(other))[2].id}"
  while_refused(tab, () => {
    edit_june(tab, 2, "Supervisor", "Dad")
    if is_deletion { delete(tab, june_3) } else { edit_june(tab, 3, "Supervisor", "Dad") }
  })

  delete(other, june_3)
  erase(other, june_3)
  log_june(tab, 9)
  expect not (tab.stored_file(key) else panic("no record")).text().contains("Hopeless")
  expect tab.is_visible(dropped) and tab.count(css(".toast", showing: "Saved a drive of 1 h.")) == 2
  for _ in 0..2 {
    for it in [tab, other] {
      backup = download(it)
      expect total(it) == "3 h" and deleted(it).is_empty() and not backup.contains("Hopeless")
      expect drives_in(backup).map(drive => drive.supervisor) == ["Mom", "Dad", "Mom"]
      it.reload()
    }
  }
}

test "an erasure that failed to store doesn't destroy a drive that another tab has restored" {
  set_time_limit(120s)
  (tab, other) = two_tabs(days: 3)
  delete(other, june_3)
  always(
    () => not tab.has_text(css("body"), "Erased"),
    () => {
      while_refused(tab, () => erase(tab, june_3))
      other.click("Restore {june_3}")
      log_june(tab, 9)
    },
  )
  expect tab.is_visible(dropped)
  for _ in 0..2 {
    for it in [tab, other] {
      expect total(it) == "4 h"
      it.reload()
    }
  }
}

test "the drives whose changes were dropped are named if they're few, and otherwise counted" {
  set_time_limit(5m)
  days = each(2, 4)
  (tab, other) = two_tabs(days: days)
  while_refused(tab, () => for day in 1..=days { edit_june(tab, day, "Supervisor", "Dad") })
  move_to(other, "Boston")

  // They're named in the order of their random ids.
  named = match drives_in(download(other)) {
    [a, b] if a.id < b.id => "the drive of Jun 1, 10:00 AM and the drive of Jun 2, 10:00 AM"
    [_, _] => "the drive of Jun 2, 10:00 AM and the drive of Jun 1, 10:00 AM"
    else => "4 drives"
  }

  expect tab.is_visible(
    "Another tab has changed {named}, so this tab's changes to them were dropped."
  )
  expect tab.count(css(".unstored")) == 0
  for it in [tab, other] {
    expect drives_in(download(it)).map(drive => "{drive.place.name} with {drive.supervisor}")
      == List<Text>.filled(days, "Boston, MA with Mom")
  }
}

// A drive in the slow model. Each note is different, so it names the drive and its version.
type Kept = logged(note: Text) | deleted(note: Text) | erased

// Edits, deletes, restores or erases the drive, and returns what it then is.
fn Kept.change(self, tab: BrowserTab, day: Int, note: Text, is_removal: Bool) -> Kept {
  drive = "Jun {day}, 10:00 AM"
  match self {
    :logged(was) if is_removal => {
      tab.click("Delete {drive}")
      :deleted(was)
    }
    :logged(_) => {
      edit_june(tab, day, "Notes", note)
      :logged(note)
    }
    :deleted(_) if is_removal => {
      erase(tab, drive)
      :erased
    }
    :deleted(was) => {
      tab.click("Restore {drive}")
      :logged(was)
    }
    :erased => panic("an erased drive can't be changed")
  }
}

// The notes of the logged drives, and of the deleted ones, newest first.
fn notes_in(drives: [Kept]) -> (List<Text>, List<Text>) {
  (
    drives.reversed().filter_map(it => if it is :logged(note) { note } else { none }),
    drives.reversed().filter_map(it => if it is :deleted(note) { note } else { none }),
  )
}

fn notes_on(tab: BrowserTab) -> (List<Text>, List<Text>) {
  (tab.texts(css(".panel:not(.deleted) .tags small")), tab.texts(css(".deleted .tags small")))
}

test "two tabs whose saves fail at random agree with a slow model, where what's stored stands" {
  set_time_limit(10m)
  var rng = random.new(each(1, 2, 3))
  (first, second) = two_tabs(days: 3)
  tabs = [first, second]
  var stored = List.filled_by(3, i => Kept.logged("June {i + 1}"))
  for day in 1..=3 { edit_june(first, day, "Notes", "June {day}") }

  // For each tab, its unstored change to each drive.
  var unstored: List<List<Kept?>> = [[none, none, none], [none, none, none]]
  var drops = 0
  for step in 0..30 {
    (here, at, is_refused) = (rng.below(2), rng.below(3), rng.below(2) == 0)
    (tab, there) = (tabs[here], 1 - here)
    seen: Kept = unstored[here][at] else stored[at]
    if seen == :erased { continue }

    tab.set_storage_full(is_refused)
    unstored[here][at] = seen.change(tab, at + 1, "Step {step}", rng.below(3) == 0)
    wait(12s)
    var is_dropped = false
    for i in 0..3 {
      if is_refused { break }
      stored[i] = unstored[here][i].take() else continue
      if unstored[there][i].take() is not none { is_dropped = true }
    }

    for which, it in tabs {
      expect notes_on(it) == notes_in(List.filled_by(3, i => unstored[which][i] else stored[i]))
      expect it.is_visible(css(".unstored")) == unstored[which].any(change => change is not none)
      expect it.has_text(css("body"), "dropped") == (is_dropped and which == there)
    }

    if is_dropped {
      drops += 1
      tabs[there].click(css(".toast[data-kind=warning] button"))
    }
  }

  first.reload()
  expect notes_on(first) == notes_in(stored) and drops > 0
}

test "a dropped change is never called done, even if another tab made the same one" {
  set_time_limit(5m)
  (change, report) = each(
    ("edit", "Saved a drive of 2 h."),
    ("merge", "Merged the backup."),
    ("erasure", "Erased the drive of Jun 3, 10:00 AM."),
  )
  (tab, other) = two_tabs(days: 3)
  if change == "erasure" { delete(other, june_3) }
  while_refused(tab, () => if change == "merge" {
    merge_correction(tab)
  } else {
    redo(tab, change)
  })

  always(
    () => not tab.is_visible(report),
    () => {
      redo(other, change)
      log_june(tab, 9)
    },
  )
  expect tab.has_text(css(".toasts"), "dropped") and tab.is_visible("Saved a drive of 1 h.")
}

fn redo(tab: BrowserTab, change: Str) {
  if change == "erasure" { erase(tab, june_3) } else { edit_june(tab, 3, "End", "12:00") }
}

fn merge_correction(tab: BrowserTab) {
  phone = phone_from(download(tab), "phone")
  edit_june(phone, 3, "End", "12:00")
  open(tab, download(phone))
  tab.click("Merge")
}
