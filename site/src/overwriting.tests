// Nothing that's out of date replaces a newer version of a drive without asking.
import json
import test_tabs { BrowserTab, css, role }
import ./family {
  book_in, delete, download, drives_in, edit_june, erase, log_on, move_to, open, phone_from,
  two_tabs,
}
import ./rules/book { Book }
import ./rules/conditions { Condition }
import ./rules/drive { Drive }
import ./rules/examples
import ./rules/moments { Stamp }

with test_tabs

const june_1 = "Jun 1, 10:00 AM"

// The minutes, help and note of each drive that's logged.
fn details(tab: BrowserTab) -> List<(Int, List<Condition>, Text)> {
  drives_in(download(tab)).map(it => (it.length(), it.helped, it.notes))
}

test "a form asks before it replaces another tab's correction" {
  set_time_limit(120s)
  (tab, other) = two_tabs()
  for it in [tab, other] { it.click("Edit {june_1}") }
  other.type("End", "12:00")
  other.click("Help with side streets")
  other.click("Save drive")
  tab.type("Notes", "Good mirrors")
  tab.click("Save drive")
  expect details(other) == [(120, [:side_streets], "")]
  expect tab.is_visible("This drive has been changed since you opened it. Replace that version?")

  tab.click("Keep editing")
  expect tab.value("Notes") == "Good mirrors" and details(other) == [(120, [:side_streets], "")]
  tab.click("Save drive")
  tab.click("Replace")
  expect details(other) == [(60, [], "Good mirrors")] and tab.count(css("dialog")) == 0
}

// Each way to change June 1 while it's logged. None moves its start.
type Newer =
  | corrected
  | moved
  | merged
  | deleted
  | corrected_and_deleted
  | deleted_and_undone
  | erased

fn Newer.make(self, tab: BrowserTab) {
  match self {
    :corrected => edit_june(tab, 1, "End", "12:00")
    :moved => move_to(tab, "Boston")
    :merged => {
      phone = phone_from(download(tab), "phone")
      Newer.corrected.make(phone)
      open(tab, download(phone))
      tab.click("Merge")
    }
    :deleted => delete(tab, june_1)
    :corrected_and_deleted => for step in [Newer.corrected, :deleted] { step.make(tab) }
    :deleted_and_undone => {
      delete(tab, june_1)
      tab.click("Undo")
    }
    :erased => {
      delete(tab, june_1)
      erase(tab, june_1)
    }
  }
}

// A yes covers only the version that was asked about.
test "a form replaces no newer version without a yes, however and whenever that was made" {
  set_time_limit(10m)
  (newer, is_during_question) = (each(Newer.all), each(false, true))
  (tab, other) = two_tabs()
  tab.click("Edit {june_1}")
  tab.type("Notes", "Good mirrors")
  if is_during_question {
    edit_june(other, 1, "End", "10:30")
    tab.click("Save drive")
  }

  newer.make(other)
  stored = log_on(other)
  if is_during_question { tab.click("Replace") } else { tab.press_in("Notes", "enter") }
  expect log_on(other) == stored
  if newer == :erased {
    expect tab.is_disabled("Save drive") and not tab.is_visible(role(:button, "Replace"))
    return
  }

  what = if newer is :deleted | :corrected_and_deleted { "deleted" } else { "changed" }
  expect tab.is_visible("This drive has been {what} since you opened it. Replace that version?")
  tab.click("Replace")
  expect details(other) == [(60, [], "Good mirrors")]
}

test "an unaltered form changes nothing and asks nothing, whatever has happened to its drive" {
  set_time_limit(5m)
  newer = each(Newer.corrected, Newer.deleted, Newer.deleted_and_undone)
  (tab, other) = two_tabs()
  tab.click("Edit {june_1}")
  newer.make(other)
  stored = log_on(other)
  tab.click("Save drive")
  expect tab.count(css("dialog")) == 0 and log_on(other) == stored
}

test "a form asks nothing if its drive was only saved unaltered, or another was changed" {
  set_time_limit(120s)
  (tab, other) = two_tabs(days: 2)
  tab.click("Edit {june_1}")
  edit_june(other, 1, "End", "11:00")
  edit_june(other, 2, "End", "12:00")
  tab.type("Notes", "Good mirrors")
  tab.click("Save drive")
  expect details(other) == [(60, [], "Good mirrors"), (120, [], "")]
}

fn correct_and_delete(tab: BrowserTab) {
  tab.click("Edit {june_1}")
  tab.type("End", "12:00")
  tab.type("Notes", "Ran a stop sign")
  tab.click("Save drive")
  delete(tab, june_1)
}

test "the first deletion's Undo brings back a drive as it was last deleted" {
  set_time_limit(120s)
  (tab, _) = two_tabs()
  delete(tab, june_1)
  tab.click("Restore {june_1}")
  correct_and_delete(tab)
  expect tab.count(role(:button, "Undo")) == 2
  tab.click(css(".toast:last-child button", text: "Undo"))  // The oldest is last.
  expect details(tab) == [(120, [], "Ran a stop sign")]
}

test "Undo keeps a correction that a backup has brought" {
  set_time_limit(120s)
  (mom, _) = two_tabs()
  dad = phone_from(download(mom), "dad")
  mom.click("Drives")
  correct_and_delete(mom)
  hers = download(mom)
  delete(dad, june_1)
  dad.click("Settings")
  open(dad, hers)
  dad.click("Undo")
  expect details(dad) == [(120, [], "Ran a stop sign")]
}

// The form would refuse a drive with no supervisor.
type Detail = end | town | help | notes | no_supervisor

fn Detail.change(self, drive: Drive) -> Drive {
  match self {
    :end => Drive { ..drive, end: Stamp { ..drive.end, at: drive.end.at + 60 } }
    :town => Drive { ..drive, place: examples.new_york }
    :help => Drive { ..drive, helped: [:side_streets] }
    :notes => Drive { ..drive, notes: "Ran a stop sign" }
    :no_supervisor => Drive { ..drive, supervisor: "" }
  }
}

// Deletes June 1, and then merges a backup in which it's deleted with this detail changed.
fn delete_and_change(tab: BrowserTab, detail: Detail) {
  text = download(tab)
  drive = detail.change(drives_in(text)[0])
  drive_changes = Map.of([drive], it => (it.id, Set<Text>.of(["correct", "delete"])))
  delete(tab, june_1)
  tab.click("Settings")
  open(tab, json.encode(Book { ..book_in(text), drives: [], deleted: [drive], drive_changes }))
  tab.click("Drives")
}

test "once a deleted drive's details have changed, Undo does just what Restore does" {
  set_time_limit(5m)
  detail = each(Detail.all)
  (first, _) = two_tabs()
  second = phone_from(download(first), "second")
  outcomes = [(first, "Undo"), (second, "Restore {june_1}")].map(((tab, button)) => {
    delete_and_change(tab, detail)
    tab.click(button)
    shown = (tab.texts(css("dialog form")), tab.is_visible("Restored the drive of {june_1}."))
    tab.reload()
    book = book_in(download(tab))
    (shown, book.drives, book.deleted)
  })

  expect outcomes[0] == outcomes[1]
  expect outcomes[0].1.is_empty() == (detail == :no_supervisor)
}

test "an Undo whose drive needs correcting leaves an open form as it is" {
  set_time_limit(120s)
  (tab, _) = two_tabs(days: 2)
  delete_and_change(tab, :no_supervisor)
  tab.click("Edit Jun 2, 10:00 AM")
  tab.type("Notes", "Good mirrors")
  tab.click("Undo")
  expect tab.value("Notes") == "Good mirrors" and tab.has_text(css(".toasts"), "needs correcting")
}
