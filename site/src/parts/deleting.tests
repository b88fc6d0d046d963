import json
import test_tabs { BrowserTab, css, role }
import ../family {
  book_in, busy_week, credits, details, download, drives_in, fill_drive, log_drive, open,
  phone_from, start_log, two_tabs,
}
import ../rules/book { Book }
import ../rules/drive_draft { Problem }
import ../rules/examples { drive_on }
import ../rules/moments { Stamp }

with test_tabs

const june_1 = "Jun 1, 10:00 AM"

test "deleting one of two overlapping entries frees the other, and Undo puts it back" {
  tab = busy_week()
  tab.click("Drives")
  tab.click("Delete Dec 22, 10:30 AM")
  expect credits(tab)[0] == "0:50"
  tab.click("Undo")
  expect credits(tab)[..2] == ["0:00 Overlaps", "0:00 Overlaps"]
}

test "a deleted drive is listed, and counts for nothing anywhere until it's restored" {
  tab = start_log()
  log_drive(tab, 20, "10:00", "11:00")
  log_drive(tab, 21, "10:00", "10:30", picks: [
    "Side streets",
    "Reversing",
    "Help with side streets",
  ])
  tab.click("Drives")
  tab.click("Delete Dec 21, 10:00 AM")
  tab.reload()
  expect credits(tab) == ["1:00"]
  expect tab.texts(css(".deleted .when")) == ["Dec 21, 2027 10:00 AM – 10:30 AM"]
  tab.click("Print")
  expect tab.texts(css(".date")) == ["Dec 20, 2027 10:00 AM – 11:00 AM"]
  tab.click("Skills")
  expect tab.is_visible("Reversing + daylight: Not met yet")
  tab.click(role(:tab, "Roads"))
  expect tab.is_visible("Side streets + daylight: Managed alone")

  tab.click("Drives")
  tab.click("Restore Dec 21, 10:00 AM")
  expect tab.is_visible("Restored the drive of Dec 21, 10:00 AM.")
  tab.reload()
  expect credits(tab) == ["0:30", "1:00"] and tab.count(css(".deleted .when")) == 0
}

test "a deleted drive overlaps nothing, and restoring it warns of an overlap" {
  tab = start_log()
  log_drive(tab, 21, "10:00", "10:30")
  tab.click("Drives")
  tab.click("Delete Dec 21, 10:00 AM")
  fill_drive(tab, 21, "10:05", "10:30")
  expect tab.count(css(".preview p")) == 1
  tab.click("Save drive")
  expect credits(tab) == ["0:25"]
  tab.click("Restore Dec 21, 10:00 AM")
  expect tab.is_visible(
    "Restored the drive of Dec 21, 10:00 AM. It overlaps another, so both earn nothing until one is fixed."
  )
  expect credits(tab) == ["0:00 Overlaps", "0:00 Overlaps"]
}

test "a drive that the form refuses is restored only once it's corrected" {
  tab = start_log()
  unsupervised = drive_on(1, "10:00", 30)
  tab.store_file("drives/{unsupervised.id}", json.encode(unsupervised).bytes)
  tab.click("Drives")
  tab.click("Delete Dec 1, 10:00 AM")
  tab.click("Restore Dec 1, 10:00 AM")
  expect tab.is_visible("Restore drive") and tab.is_visible(Problem.no_supervisor.message)
  tab.click("Save drive")
  expect credits(tab).is_empty()
  tab.type(role(:field, "Supervisor"), "Dad")
  tab.click("Save drive")
  expect credits(tab) == ["0:30"] and tab.count(css(".deleted .when")) == 0
}

test "Undo doesn't replace a version that another tab has saved since" {
  (tab, other) = two_tabs()
  other.click("Edit {june_1}")
  tab.click("Delete {june_1}")
  other.type("End", "10:20")
  other.click("Save drive")
  other.click("Replace")
  tab.click("Undo")
  expect credits(tab) == ["0:20"]
}

fn correct_and_delete(tab: BrowserTab) {
  tab.click("Edit {june_1}")
  tab.type("End", "12:00")
  tab.type("Notes", "Ran a stop sign")
  tab.click("Save drive")
  family.delete(tab, june_1)
}

test "the first deletion's Undo brings back a drive as it was last deleted" {
  set_time_limit(120s)
  (tab, _) = two_tabs()
  family.delete(tab, june_1)
  tab.click("Restore {june_1}")
  correct_and_delete(tab)
  expect tab.count(role(:button, "Undo")) == 2
  tab.click(css(".toast:last-child button", text: "Undo"))  // The oldest is last.
  expect details(tab) == [(120, [], "Ran a stop sign")]
}

test "Undo keeps a correction that a backup has brought" {
  set_time_limit(120s)
  (mom, _) = two_tabs()
  dad = phone_from(download(mom), "dad")
  mom.click("Drives")
  correct_and_delete(mom)
  hers = download(mom)
  family.delete(dad, june_1)
  dad.click("Settings")
  open(dad, hers)
  dad.click("Undo")
  expect details(dad) == [(120, [], "Ran a stop sign")]
}

// The form would refuse a drive with no supervisor.
type Detail = end | town | help | notes | no_supervisor

fn Detail.change(self, drive: Drive) -> Drive {
  match self {
    :end => Drive { ..drive, end: Stamp { ..drive.end, at: drive.end.at + 60 } }
    :town => Drive { ..drive, place: examples.new_york }
    :help => Drive { ..drive, helped: [:side_streets] }
    :notes => Drive { ..drive, notes: "Ran a stop sign" }
    :no_supervisor => Drive { ..drive, supervisor: "" }
  }
}

// Deletes June 1, and then merges a backup in which it's deleted with this detail changed.
fn delete_and_change(tab: BrowserTab, detail: Detail) {
  text = download(tab)
  drive = detail.change(drives_in(text)[0])
  drive_changes = Map.of([drive], it => (it.id, Set<Text>.of(["correct", "delete"])))
  family.delete(tab, june_1)
  tab.click("Settings")
  open(tab, json.encode(Book { ..book_in(text), drives: [], deleted: [drive], drive_changes }))
  tab.click("Drives")
}

test "once a deleted drive's details have changed, Undo does just what Restore does" {
  set_time_limit(5m)
  detail = each(Detail.all)
  (first, _) = two_tabs()
  second = phone_from(download(first), "second")
  outcomes = [(first, "Undo"), (second, "Restore {june_1}")].map(((tab, button)) => {
    delete_and_change(tab, detail)
    tab.click(button)
    shown = (tab.texts(css("dialog form")), tab.is_visible("Restored the drive of {june_1}."))
    tab.reload()
    book = book_in(download(tab))
    (shown, book.drives, book.deleted)
  })

  expect outcomes[0] == outcomes[1]
  expect outcomes[0].1.is_empty() == (detail == :no_supervisor)
}

test "an Undo whose drive needs correcting leaves an open form as it is" {
  set_time_limit(120s)
  (tab, _) = two_tabs(days: 2)
  delete_and_change(tab, :no_supervisor)
  tab.click("Edit Jun 2, 10:00 AM")
  tab.type("Notes", "Good mirrors")
  tab.click("Undo")
  expect tab.value("Notes") == "Good mirrors" and tab.has_text(css(".toasts"), "needs correcting")
}
