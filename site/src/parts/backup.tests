import test_tabs { BrowserTab, css, role }
import ../family {
  book_in, busy_week, delete, download, drives_in, fill_drive, log_drive, log_june, look_at, open,
  open_page, phone_from, start_log, total, usual_log,
}
import ../rules/drive { Drive }
import ../rules/examples { days_later }
import ../rules/moments { Stamp }

with test_tabs

test "a backup starts a second device, and opening it again undoes nothing there" {
  text = download(busy_week())
  phone = open_page(browser: "phone")
  open(phone, text)
  expect phone.texts(css(".earned")) == ["2 h 10 min", "1 h 17 min", "53 min", "40 min"]

  log_drive(phone, 23, "09:00", "09:20")
  phone.click("Drives")
  phone.click("Delete Dec 19, 8:00 PM")
  phone.click("Settings")
  open(phone, text)
  expect phone.is_visible("That backup has nothing new.")
  phone.click("Progress")
  expect phone.texts(css(".earned"))[0] == "1 h 50 min"
}

test "a backup doesn't undo a correction to a drive, or a change of the settings" {
  tab = start_log(cap: "30")
  log_drive(tab, 21, "09:00", "09:20")
  text = download(tab)
  tab.type("Daily cap, in minutes", "45")
  tab.click("Save settings")
  tab.click("Drives")
  tab.click("Edit Dec 21, 9:00 AM")
  tab.type("End", "09:50")
  tab.click("Save drive")
  tab.click("Settings")
  open(tab, text)
  expect tab.is_visible("That backup has nothing new.")
  tab.click("Drives")
  expect tab.texts(css(".credit")) == ["0:45 0:05 over cap"]
}

test "a damaged or doctored file changes nothing" {
  text = download(busy_week())
  phone = open_page(browser: "phone")
  for bad in [
    text.replace("}", ""),
    text.replace("America/New_York", "Mars/Olympus"),
    text.replace(`"at":3`, `"at":4`),
    text.replace(`"end":{"at":3`, `"end":{"at":2`),
  ] {
    phone.reload()
    open(phone, bad)
    expect phone.has_text(css(".toast"), "Nothing was changed.")
      and phone.is_visible("Start the log")
  }
}

test "another learner's drives are added only after a yes" {
  tab = start_log()
  log_drive(tab, 23, "09:00", "09:20")
  text = download(tab).replace("Maya", "Leo").replace(`"id":"`, `"id":"leo`)
  open(tab, text)
  expect tab.is_visible("Add Leo's drives to Maya's log?")
  tab.press("escape")
  open(tab, text)
  tab.click("Add them")
  expect tab.texts(css(".merge h3")) == ["1 disagreement", "1 new drive"]
  tab.click(css(".version", showing: "This device"))
  tab.click("Merge")
  expect tab.value("Learner's name") == "Maya" and drives_in(download(tab)).size == 2
}

// One drive, from 9:00 to 9:30 AM on December 21 in New York, where the offset is -300.
fn small_backup() -> Text {
  tab = start_log(cap: "30")
  log_drive(tab, 21, "09:00", "09:30", picks: ["Side streets", "Reversing", "Help with reversing"])
  download(tab)
}

fn only_drive_in(text: Str) -> Text {
  (_, some(drives)) = text.cut_text(`"drives":[`) else panic("no drives")
  drives.strip_suffix("]}") else panic("the drives aren't last")
}

// The small backup's drive, with each thing that the form would refuse.
fn spoiled(drive: Str) -> List<Text> {
  [
    drive.replace(`"side_streets",`, ""),
    drive.replace(`"Mom"`, `""`),
    drive.replace(`"Mom"`, `" "`),
    drive.replace(`"dry"`, `"dry","rain","snow"`),
    drive.replace(`"dry",`, ""),
    drive.replace(`"light_traffic"`, `"light_traffic","heavy_traffic"`),
    drive.replace(`"dry"`, `"darkness","dry"`),
    drive.replace(`"helped":["reversing"]`, `"helped":["merging"]`),
    drive.replace(`"helped":["reversing"]`, `"helped":["dry"]`),
    drive.replace("America/New_York", "Mars/Olympus"),
    drive.replace(`"offset":-300`, `"offset":600`),
    drive.replace(`"offset":-300},"end"`, `"offset":-239},"end"`),
    drive.replace(`"offset":-300},"place"`, `"offset":-361},"place"`),
    drive.replace("America/New_York", "").replace(":-300", ":0"),
    drive.replace(`"at":3`, `"at":4`),
  ]
}

test "whatever is wrong with one drive, the others are restored and it isn't" {
  set_time_limit(120s)
  text = small_backup()
  drive = only_drive_in(text)
  for i, bad in spoiled(drive) {
    phone = open_page(browser: "phone {i}")
    open(phone, text.replace(drive, "{bad.replace(`"id":"`, `"id":"bad`)},{drive}"))
    phone.click("Add the rest")
    expect phone.is_visible("Added 1 drive from the backup.")
    phone.click("Drives")
    expect phone.texts(css(".credit")) == ["0:30"]
    phone.close()
  }
}

test "a backup with anything that a form would refuse changes nothing" {
  set_time_limit(120s)
  text = small_backup()
  drive = only_drive_in(text)
  phone = open_page(browser: "phone")
  for bad in spoiled(drive).map(it => text.replace(drive, it)) + [
    text.replace(drive, "{drive},{drive}"),
    text.replace(`"deleted":[]`, `"deleted":[` + drive + "]"),
    text.replace(`"erased":[]`, `"erased":` + json.encode([drives_in(text)[0].id])),
    text.replace(drive, "").replace("America/New_York", ""),
    text.replace(`"Maya"`, `" "`),
    text.replace(`"total_hours":10`, `"total_hours":0`),
  ] {
    expect bad != text
    phone.reload()
    open(phone, bad)
    expect phone.has_text(css(".toast"), "Nothing was changed.")
      and phone.is_visible("Start the log")
  }

  open(phone, text)
  expect phone.is_visible("Added 1 drive from the backup.")
}

// Earlier versions let a drive with no supervisor in from a backup, and storage isn't checked
// again.
fn log_with_a_bad_drive() -> BrowserTab {
  tab = start_log()
  log_drive(tab, 21, "09:00", "09:30")
  log_drive(tab, 22, "09:00", "09:45")
  bad = Drive { ..drives_in(download(tab))[0], supervisor: "" }
  tab.store_file("drives/{bad.id}", json.encode(bad).bytes)
  tab.reload()
  tab
}

test "one bad drive in a log doesn't cost the rest of its backup" {
  text = download(log_with_a_bad_drive())
  phone = open_page(browser: "phone")
  open(phone, text)
  expect phone.has_text(role(:dialog), "Dec 21, 9:00 AM")
  phone.press("escape")
  expect phone.is_visible("Start the log")
  open(phone, text)
  phone.click("Add the rest")
  expect phone.texts(css(".earned"))[0] == "45 min"
}

test "a download names a drive that it can't restore, until that's corrected" {
  warning = "This backup can't restore the drive of Dec 21, 9:00 AM. Correct that under Drives, and download another."
  tab = log_with_a_bad_drive()
  text = download(tab)
  expect tab.is_visible(warning)

  tab.reload()
  tab.click("Drives")
  tab.click("Edit Dec 21, 9:00 AM")
  tab.type(role(:field, "Supervisor"), "Dad")
  tab.click("Save drive")
  _ = download(tab)
  expect not tab.is_visible(warning)

  // The log has that drive, so there's nothing to leave out.
  open(tab, text)
  expect tab.is_visible("That backup has nothing new.")
}

// The backup that the same typing gives in a browser that takes New York to be an hour ahead, as
// one that had missed a change in the law would.
fn from_stale_browser(text: Str) -> Text {
  var book = json.try_decode<Book>(text) else panic("not a backup")
  for edit drive in book.drives {
    drive = Drive {
      ..drive,
      id: "stale {drive.id}",
      start: Stamp { at: drive.start.at - 60, offset: -240 },
      end: Stamp { at: drive.end.at - 60, offset: -240 },
    }
  }

  json.encode(book)
}

test "a drive that both parents logged overlaps itself, though their browsers' clocks disagree" {
  tab = start_log()
  log_drive(tab, 21, "09:00", "09:30")
  open(tab, from_stale_browser(download(tab)))
  tab.click("Drives")
  expect tab.texts(css(".credit")) == ["0:00 Overlaps", "0:00 Overlaps"]
}

test "an offset that's an hour out is put right, and gets no second cap" {
  tab = start_log(cap: "30")
  log_drive(tab, 21, "09:00", "09:30")
  log_drive(tab, 21, "23:15", "23:45")
  phone = open_page(browser: "phone")
  open(phone, from_stale_browser(download(tab)))
  phone.click("Print")
  expect phone.texts(css(".date"))
    == ["Dec 21, 2027 9:00 AM – 9:30 AM", "Dec 21, 2027 11:15 PM – 11:45 PM"]
  expect phone.texts(css(".totals .number")) == ["1:00", "0:30", "0:00"]
}

test "an offset that's edited to put a drive on the next day puts it under that day's cap" {
  tab = start_log(cap: "30")
  log_drive(tab, 21, "23:15", "23:45")
  log_drive(tab, 22, "09:00", "09:30")
  phone = open_page(browser: "phone")
  open(phone, download(tab).replace(`"offset":-300`, `"offset":-240`))
  phone.click("Print")
  expect phone.texts(css(".date"))
    == ["Dec 22, 2027 12:15 AM – 12:45 AM", "Dec 22, 2027 10:00 AM – 10:30 AM"]
  expect phone.texts(css(".totals .number")) == ["1:00", "0:00", "0:30"]
}

test "drives through midnight, a change of the clocks or another town come back as they were" {
  set_time_limit(120s)
  tab = start_log()
  log_drive(tab, 14, "01:30", "03:15", month: 3)
  log_drive(tab, 7, "01:10", "01:20", month: 11)
  log_drive(tab, 7, "01:50", "01:05", picks: ["Highway", "Help with darkness"], month: 11)
  log_drive(tab, 20, "22:00", "10:00", picks: ["Downtown", "Snow or ice", "Heavy traffic"])
  fill_drive(tab, 22, "23:50", "00:10")
  tab.type("Near", "Adelaide")
  tab.click("Save drive")
  text = download(tab)

  phone = open_page(browser: "phone")
  open(phone, text)
  expect phone.is_visible("Added 5 drives from the backup.")
  expect drives_in(download(phone)) == drives_in(text)
}

test "a backup says what it added, and when the part that it keeps has nothing new" {
  set_time_limit(120s)
  mom = usual_log(days: 1, browser: "mom")
  dad = phone_from(download(mom), "dad")
  for day in 2..=4 { log_june(mom, day) }
  delete(mom, "Jun 4, 10:00 AM")
  hers = download(mom)
  look_at(dad, hers)
  expect dad.is_visible("Added 2 drives and 1 deleted drive from the backup.")
  expect total(dad) == "3 h"

  june_9 = Drive { ..days_later(drives_in(hers)[0], 8), supervisor: "" }
  look_at(dad, json.encode(Book { ..book_in(hers), drives: drives_in(hers) + [june_9] }))
  expect dad.is_visible("Leave out 1 drive?") and dad.has_text(role(:dialog), "Jun 9, 10:00 AM")
  dad.click("Add the rest")
  expect dad.is_visible("The rest of that backup has nothing new.") and total(dad) == "3 h"
}

test "a backup restores a drive whose stored record is damaged" {
  set_time_limit(120s)
  warning = "1 saved drive couldn't be read. Opening a backup in Settings restores what it has."
  tab = usual_log(days: 2)
  text = download(tab)
  key = "drives/{drives_in(text)[0].id}"
  tab.store_file(key, (tab.stored_file(key) else panic("no record")).body[..40])
  tab.reload()
  expect total(tab) == "1 h" and tab.texts(css(".alert")) == [warning]

  look_at(tab, text)
  expect tab.is_visible("Added 1 drive from the backup.")
  tab.reload()
  expect total(tab) == "2 h" and tab.count(css(".alert")) == 0
}
