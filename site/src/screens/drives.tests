import test_tabs { BrowserTab, css, open_tab, role }
import ../family {
  busy_week, credits, download, fill_drive, log_drive, log_june, start_log, usual_log,
}

with test_tabs

test "each drive is listed with its day, night and credit, newest first" {
  tab = busy_week()
  tab.click("Drives")
  expect tab.texts(css(".when strong"))
    == ["Dec 22, 2027", "Dec 22, 2027", "Dec 21, 2027", "Dec 21, 2027", "Dec 19, 2027"]
  expect tab.texts(css("td:nth-child(4)")) == ["0:25", "0:50", "0:32", "0:45", "0:00"]
  expect tab.texts(css("td:nth-child(5)")) == ["0:00", "0:00", "0:43", "0:00", "0:40"]
  expect credits(tab) == ["0:00 Overlaps", "0:00 Overlaps", "0:45 0:30 over cap", "0:45", "0:40"]
  expect tab.count(css(".helped")) == 1 and tab.has_text(css(".helped"), "Merging")
  tab.type("Search", "rain")
  expect credits(tab) == ["0:40"]
}

test "each status in the filter leaves just its own drives" {
  set_time_limit(120s)
  tab = usual_log(days: 1, cap: "60")
  log_drive(tab, 2, "10:00", "11:30", month: 6, year: 2026)
  for from in ["10:00", "10:05"] { log_june(tab, 3, from: from) }
  tab.click("Drives")
  tab.click("Filter by Status")
  for (status, expected) in [
    ("Counts in full", "Jun 1, 2026"),
    ("Over the cap", "Jun 2, 2026"),
    ("Overlaps", "Jun 3, 2026 and Jun 3, 2026"),
  ] {
    tab.click(role(:checkbox, status))
    expect tab.texts(css(".when strong")).join(" and ") == expected
    tab.click(role(:checkbox, status))
  }
}

test "an edit replaces its drive, doesn't overlap it, and outlasts a reload" {
  tab = start_log()
  log_drive(tab, 21, "16:00", "17:15", picks: ["Highway", "Help with darkness"])
  tab.click("Drives")
  expect tab.count(css(".helped")) == 1
  tab.click("Edit Dec 21, 4:00 PM")
  tab.type("End", "16:20")
  expect tab.count(css(".preview p")) == 1
  tab.click("Save drive")
  tab.reload()
  expect credits(tab) == ["0:20"] and tab.count(css(".helped")) == 0
}

test "a double click on Save logs one drive" {
  tab = start_log()
  tab.click("Drives")
  expect tab.is_visible("No drives yet. Press “Log a drive” after the first one.")
  fill_drive(tab, 21, "09:00", "09:30")
  tab.double_click("Save drive")
  expect credits(tab) == ["0:30"]
}

test "two tabs that log drives at the same time keep both, under one cap" {
  first = start_log(cap: "60")
  second = open_tab("/?screen=drives")
  first.click("Drives")
  fill_drive(first, 21, "09:00", "09:40")
  fill_drive(second, 21, "12:00", "12:30")
  first.click("Save drive")
  second.click("Save drive")
  for tab in [first, second] { expect credits(tab) == ["0:20 0:10 over cap", "0:40"] }
}

// At midnight on April 3, Santiago's clocks go back to 11 PM. So 150 of these 180 minutes are on
// the 3rd, and 30 are on the 4th.
test "an hour that's repeated before midnight stays under its own day's cap" {
  tab = start_log(cap: "90", town: "-33.45, -70.67", zone: "America/Santiago")
  log_drive(tab, 3, "22:30", "00:30", month: 4)
  tab.click("Drives")
  tab.reload()
  expect credits(tab) == ["2:00 1:00 over cap"]
}

test "adding a note doesn't erase help with a dusk that no longer counts as night" {
  tab = start_log()
  log_drive(tab, 21, "16:00", "17:00", picks: ["Highway", "Help with darkness"])
  tab.click("Settings")
  tab.type("Night lasts", "from an hour after sunset to an hour before sunrise")
  tab.click("Save settings")
  tab.click("Drives")
  tab.click("Edit Dec 21, 4:00 PM")
  tab.type("Notes", "Dazzled by headlights.")
  tab.click("Save drive")
  expect tab.texts(css(".helped")) == ["Darkness , with help"]
}

test "saving a drive unchanged keeps all of it, whatever has been done to the settings" {
  set_time_limit(120s)
  (field, value) =
    each(("Night lasts", "hour"), ("Home town", "Miami"), ("Daily cap, in minutes", "5"))
  tab = start_log()
  picks: List<Text> = ["Highway", "Rain", "Heavy traffic", "Merging"]
  helped = (picks + ["Darkness"]).map(it => "Help with {it.lower_ascii()}")
  log_drive(tab, 21, "16:00", "17:00", picks: picks + helped)
  tab.click("Settings")
  tab.type(field, value)
  tab.click("Save settings")
  if field == "Home town" { tab.click("Move") }

  before = download(tab)
  tab.click("Drives")
  tab.click("Edit Dec 21, 4:00 PM")
  expect tab.texts(css(".help [aria-pressed=true]")).size == helped.size
  tab.click("Save drive")
  expect download(tab) == before
}
