import test_tabs { BrowserTab, css }
import ../family { busy_week, log_drive, open_page, start_log }

with test_tabs

fn download(tab: BrowserTab) -> Text {
  tab.click("Settings")
  tab.click("Download a backup")
  tab.downloads()[0].text()
}

fn open(tab: BrowserTab, text: Str) {
  tab.add_file("backup.json", "application/json", text.bytes)
  tab.type(css("input[type=file]"), "backup.json")
}

test "a backup starts a second device, and opening it again adds only what's missing" {
  text = download(busy_week())
  phone = open_page(browser: "phone")
  open(phone, text)
  expect phone.texts(css(".earned")) == ["2 h 10 min", "1 h 17 min", "53 min", "40 min"]

  log_drive(phone, 23, "09:00", "09:20")
  phone.click("Drives")
  phone.click("Delete Dec 19, 8:00 PM")
  phone.click("Settings")
  open(phone, text)
  expect phone.is_visible("Added 1 drive from the backup.")
  phone.click("Progress")
  expect phone.texts(css(".earned"))[0] == "2 h 30 min"
}

test "a damaged or doctored file changes nothing" {
  text = download(busy_week())
  phone = open_page(browser: "phone")
  for bad in [
    text.replace("}", ""),
    text.replace("America/New_York", "Mars/Olympus"),
    text.replace(`"at":3`, `"at":4`),
    text.replace(`"end":{"at":3`, `"end":{"at":2`),
  ] {
    phone.reload()
    open(phone, bad)
    expect phone.has_text(css(".toast"), "Nothing was changed.")
      and phone.is_visible("Start the log")
  }
}

test "another learner's drives are added only after a yes" {
  tab = start_log()
  log_drive(tab, 23, "09:00", "09:20")
  text = download(tab).replace("Maya", "Leo").replace(`"id":"`, `"id":"leo`)
  open(tab, text)
  expect tab.is_visible("Add Leo's drives to Maya's log?")
  tab.press("escape")
  open(tab, text)
  tab.click("Add them")
  expect tab.is_visible("Added 1 drive from the backup.")
}
