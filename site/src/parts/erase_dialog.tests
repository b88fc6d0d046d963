// Erasing deleted drives, as the family does it.
import json
import test_tabs { BrowserTab, css, open_tab, role, wait }
import ../family {
  agree, book_in, delete, deleted, download, edit_june, erase, fill_drive, has_nothing_new, listed,
  log_june, log_on, look_at, open, open_page, outcome, phone_from, total, usual_log,
}
import ../rules/book { Book }
import ../rules/drive { Drive }
import ../rules/examples { days_later }

with test_tabs

const june_2 = "Jun 2, 10:00 AM"
const june_3 = "Jun 3, 10:00 AM"

// An hour on each of June's first three days. Mom regrets the last one's note.
fn log_with_a_regret() -> BrowserTab {
  tab = usual_log(days: 2, browser: "mom")
  fill_drive(tab, 3, "10:00", "11:00", supervisor: "Grandpa", month: 6, year: 2026)
  tab.type("Notes", "Hopeless today")
  tab.click("Save drive")
  tab
}

fn mentions_june_3(text: Str) -> Bool { text.contains("Hopeless") or text.contains("Grandpa") }

test "a drive is erased only after a yes, and leaves nothing in storage or in a backup" {
  set_time_limit(120s)
  tab = log_with_a_regret()
  delete(tab, june_3)
  before = download(tab)
  key = "drives/{book_in(before).deleted[0].id}"
  expect deleted(tab).size == 1 and not tab.is_visible("Erase all")
  tab.click("Erase {june_3}")
  expect tab.is_visible("Erase the drive of Jun 3, 10:00 AM for good?")
  tab.click("Cancel")
  expect download(tab) == before and deleted(tab).size == 1
  expect mentions_june_3(before) and mentions_june_3(tab.stored_file(key)?.text() else "")

  erase(tab, june_3)
  expect tab.is_visible("Erased the drive of Jun 3, 10:00 AM.")
  for _ in 0..2 {
    expect deleted(tab).is_empty() and total(tab) == "2 h"
    tab.click("Print")
    expect tab.count(css(".date")) == 2
    tab.reload()
  }

  stored = json.parse((tab.stored_file(key) else panic("no record")).text())
  expect stored.root().entries().map(it => it.name) == ["stet_version", "is_deleted", "changes"]
  expect not mentions_june_3(download(tab))

  fill_drive(tab, 3, "10:00", "11:00", month: 6, year: 2026)
  expect tab.count(css(".preview p")) == 1
  tab.click("Save drive")
  expect total(tab) == "3 h"
}

test "erasing a drive takes away its Undo, and no other's" {
  set_time_limit(120s)
  tab = log_with_a_regret()
  for drive in [june_2, june_3] { delete(tab, drive) }
  expect tab.count(role(:button, "Undo")) == 2
  erase(tab, june_3)
  tab.click("Undo")
  expect not tab.is_visible("Undo") and total(tab) == "2 h" and deleted(tab).is_empty()
}

fn other_screens(tab: BrowserTab) -> List<Text> {
  var seen = List<Text>()
  for screen in ["Progress", "Skills", "Print"] {
    tab.click(screen)
    seen.extend(tab.texts(css("main")))
  }

  seen
}

test "Erase all covers every page of the list, and changes no other screen" {
  set_time_limit(120s)
  tab = log_with_a_regret()
  text = download(tab)
  june_1 = family.drives_in(text)[0]
  april = List.filled_by(30, i => days_later(june_1, -32 - i))
  open(tab, json.encode(Book { ..book_in(text), deleted: april }))
  before = other_screens(tab)
  expect deleted(tab).size == 25
  tab.click("Erase all")
  expect tab.is_visible("Erase 30 deleted drives for good?")
  tab.press("escape")
  expect book_in(download(tab)).deleted.size == 30

  tab.click("Drives")
  tab.click("Erase all")
  agree(tab)
  expect tab.is_visible("Erased 30 drives.") and not tab.is_visible("Erase all")
  for _ in 0..2 {
    expect deleted(tab).is_empty() and total(tab) == "3 h" and other_screens(tab) == before
    tab.reload()
  }
}

test "only drives that were asked about, and are still deleted, are erased" {
  set_time_limit(120s)
  tab = log_with_a_regret()
  for drive in [june_2, june_3] { delete(tab, drive) }
  tab.click("Erase all")
  other = open_tab("/?screen=drives", browser: "mom")
  other.click("Restore {june_2}")
  delete(other, "Jun 1, 10:00 AM")
  expect tab.is_visible("Erase 2 deleted drives for good?")
  agree(tab)
  expect tab.is_visible("Erased the drive of Jun 3, 10:00 AM.")
  for it in [tab, other] {
    expect total(it) == "1 h" and deleted(it) == ["Jun 1, 2026 10:00 AM – 11:00 AM"]
  }
}

test "a drive that's put back while the question is open isn't erased" {
  set_time_limit(120s)
  tab = log_with_a_regret()
  delete(tab, june_3)
  tab.click("Erase {june_3}")
  tab.click("Undo")

  // The row has gone, and the dialog takes its question back.
  expect tab.count(css("dialog")) == 0 and total(tab) == "3 h"

  delete(tab, june_3)
  tab.click("Erase {june_3}")
  open_tab("/?screen=drives", browser: "mom").click("Restore {june_3}")
  agree(tab)
  expect tab.is_visible("The list has changed, so nothing was erased.") and total(tab) == "3 h"
}

test "a form that another tab has open doesn't bring an erased drive back" {
  set_time_limit(120s)
  tab = log_with_a_regret()
  other = open_tab("/?screen=drives", browser: "mom")
  if each("edit", "restore") == "edit" {
    other.click("Edit {june_3}")
    delete(tab, june_3)
  } else {
    // Restore opens the form only for a drive that needs correcting.
    bad = Drive { ..family.drives_in(download(tab))[2], supervisor: "" }
    tab.store_file("drives/{bad.id}", json.encode(bad).bytes)
    delete(tab, june_3)
    other.click("Restore {june_3}")
  }

  other.type(role(:field, "Supervisor"), "Dad")
  expect not other.is_disabled("Save drive")
  erase(tab, june_3)
  expect other.is_visible("This drive was erased in another tab, so it can't be saved.")
  expect other.is_disabled("Save drive")
  other.press_in("Notes", "enter")
  expect total(tab) == "2 h" and not mentions_june_3(download(tab))
}

test "a drive isn't called erased until that's stored" {
  set_time_limit(120s)
  tab = log_with_a_regret()
  delete(tab, june_3)
  tab.set_storage_full(true)
  erase(tab, june_3)
  always(() => not tab.has_text(css("body"), "Erased"), () => wait(1m))
  expect tab.has_text(role(:alert), "Your changes couldn't be saved on this device.")

  tab.set_storage_full(false)
  log_june(tab, 4)
  expect tab.is_visible("Erased the drive of Jun 3, 10:00 AM.") and tab.count(css(".unstored")) == 0
  tab.reload()
  expect deleted(tab).is_empty()
}

test "erasing in the sample touches nothing that's saved" {
  set_time_limit(120s)
  sample = open_page(browser: "mom")
  sample.click("Look around a sample log")
  tab = log_with_a_regret()
  delete(tab, june_3)
  before = log_on(tab)

  sample.click("Drives")
  for _ in 0..2 {
    sample.click(css("tbody tr:first-child [aria-label^=Delete]"))
  }

  sample.click("Erase all")
  agree(sample)
  expect sample.is_visible("Erased 2 drives.") and deleted(sample).is_empty()
  tab.reload()
  expect log_on(tab) == before
}

test "Restore and Erase are both in sight on a small phone, and stand apart" {
  set_time_limit(120s)
  tab = log_with_a_regret()
  for drive in [june_2, june_3] { delete(tab, drive) }
  for width in [320, 800, 1280] {
    tab.resize(width, 700)
    (left, right) = (tab.bounding_box("Restore {june_3}"), tab.bounding_box("Erase {june_3}"))
    list = tab.bounding_box(css(".deleted"))
    expect left.x >= list.x and right.x - left.x - left.width >= 6.0
    expect right.x + right.width <= list.x + list.width <= F64(width)
    expect not tab.overflows_horizontally(css("html"))
  }
}

fn erase_june_3(tab: BrowserTab) {
  delete(tab, june_3)
  erase(tab, june_3)
}

test "no older backup brings an erased drive back, even on a phone that never had it" {
  set_time_limit(120s)
  mom = log_with_a_regret()
  while_logged = download(mom)
  delete(mom, june_3)
  while_deleted = download(mom)
  mom.click("Drives")
  erase(mom, june_3)
  maya = phone_from(download(mom), "maya")
  expect maya.is_visible("Added 2 drives from the backup.")
  for tab in [mom, maya] {
    expect has_nothing_new(tab, while_logged) and has_nothing_new(tab, while_deleted)
    expect not mentions_june_3(download(tab))
  }
}

test "an erasure reaches Dad's phone once he has seen it, even if he deleted the drive too" {
  set_time_limit(120s)
  (has_deleted, heading, before) = each(
    (false, "1 deletion, erased for good", "3 h"),
    (true, "1 deleted drive, erased for good", "2 h"),
  )
  mom = log_with_a_regret()
  dad = phone_from(download(mom), "dad")
  erase_june_3(mom)
  if has_deleted { delete(dad, june_3) }

  hers = download(mom)
  look_at(dad, hers)
  expect listed(dad) == [heading] and outcome(dad)[0] == "Total credit: {before} before, 2 h after"
  expect dad.texts(css(".change h4")) == ["Jun 3, 2026, 10:00 AM – 11:00 AM"]
  dad.click("Cancel")
  expect mentions_june_3(download(dad))

  open(dad, hers)
  dad.click("Merge")
  expect has_nothing_new(dad, hers) and not mentions_june_3(download(dad))
  look_at(mom, download(dad))
  expect mom.is_visible("That backup has nothing new.") and log_on(mom) == log_on(dad)
}

test "an erasure against an edit is a disagreement, whichever phone meets it" {
  set_time_limit(120s)
  is_mom_first = each(true, false)
  mom = log_with_a_regret()
  dad = phone_from(download(mom), "dad")
  erase_june_3(mom)
  edit_june(dad, 3, "End", "10:30")
  (first, second) = if is_mom_first { (mom, dad) } else { (dad, mom) }
  look_at(first, download(second))
  expect listed(first) == ["1 disagreement"] and first.is_disabled("Merge")
  expect first.texts(css(".merge legend")) == ["Jun 3, 2026, 10:00 AM – 10:30 AM"]
  expect first.texts(css(".merge mark")) == ["Erased for good"]
  expect first.texts(css(".version")).map(mentions_june_3) == [not is_mom_first, is_mom_first]
  first.click(css(".version", showing: "This device"))
  first.click("Merge")

  look_at(second, download(first))
  expect listed(second)
    == [if is_mom_first { "1 deletion, erased for good" } else { "1 restoration" }]
  second.click("Merge")
  expect log_on(mom) == log_on(dad) and mentions_june_3(download(mom)) != is_mom_first
  expect total(mom) == if is_mom_first { "2 h" } else { "2 h 30 min" }
}

test "Mom is shown a drive that Dad kept and then deleted, before it's back in her list" {
  set_time_limit(120s)
  mom = log_with_a_regret()
  dad = phone_from(download(mom), "dad")
  erase_june_3(mom)
  edit_june(dad, 3, "End", "10:30")
  look_at(dad, download(mom))
  dad.click(css(".version", showing: "This device"))
  dad.click("Merge")
  delete(dad, june_3)
  look_at(mom, download(dad))
  expect listed(mom) == ["1 erased drive, back among the deleted"]
  mom.click("Merge")
  expect deleted(mom) == ["Jun 3, 2026 10:00 AM – 10:30 AM"]
}
