// What becomes of a change that one tab couldn't store, once another tab has stored its own.
import test_tabs { BrowserTab, css, role, wait }
import ./family { delete, deleted, download, drives_in, erase, log_june, total, two_tabs }

with test_tabs

const june_3 = "Jun 3, 10:00 AM"

const dropped =
  "Another tab has changed the drive of Jun 3, 10:00 AM, so this tab's change to it was dropped."

fn edit_june(tab: BrowserTab, day: Int, field: Str, text: Str) {
  tab.click("Drives")
  tab.click("Edit Jun {day}, 10:00 AM")
  tab.type(role(:field, field), text)
  tab.click("Save drive")
}

// The browser's tabs all share this, so only one of them should act meanwhile.
fn while_refused(tab: BrowserTab, steps: fn()) {
  tab.set_storage_full(true)
  steps()
  wait(2s)
  expect tab.count(css(".unstored")) == 1
  tab.set_storage_full(false)
}

test "a change that failed to store doesn't bring back a drive that another tab has erased" {
  set_time_limit(5m)
  is_deletion = each(false, true)
  (tab, other) = two_tabs(days: 3)
  edit_june(other, 3, "Notes", "Hopeless")
  key = "drives/{drives_in(download(other))[2].id}"
  while_refused(tab, () => {
    edit_june(tab, 2, "Supervisor", "Dad")
    if is_deletion { delete(tab, june_3) } else { edit_june(tab, 3, "Supervisor", "Dad") }
  })

  delete(other, june_3)
  erase(other, june_3)
  log_june(tab, 9)
  expect not (tab.stored_file(key) else panic("no record")).text().contains("Hopeless")
  expect tab.is_visible(dropped) and tab.count(css(".toast", text: "Saved a drive of 1 h.")) == 2
  for _ in 0..2 {
    for it in [tab, other] {
      backup = download(it)
      expect total(it) == "3 h" and deleted(it).is_empty() and not backup.contains("Hopeless")
      expect drives_in(backup).map(drive => drive.supervisor) == ["Mom", "Dad", "Mom"]
      it.reload()
    }
  }
}

test "an erasure that failed to store doesn't destroy a drive that another tab has restored" {
  set_time_limit(120s)
  (tab, other) = two_tabs(days: 3)
  delete(other, june_3)
  always(
    () => not tab.has_text(css("body"), "Erased"),
    () => {
      while_refused(tab, () => erase(tab, june_3))
      other.click("Restore {june_3}")
      log_june(tab, 9)
    },
  )
  expect tab.is_visible(dropped)
  for _ in 0..2 {
    for it in [tab, other] {
      expect total(it) == "4 h"
      it.reload()
    }
  }
}
