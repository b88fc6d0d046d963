import random
import test_tabs { BrowserTab, css }
import ../family {
  backup_of, busy_week, fill_drive, log_drive, open, open_page, start_log, usual_log,
}
import ../rules/examples { december, drive_on }
import ../rules/moments { time_of }
import ../rules/progress { Cap }

with test_tabs

// This is README.md's example.
test "a drive through sunset and over the cap has the same figures in the form, Progress and the sheet" {
  set_time_limit(120s)
  tab = usual_log(cap: "60")
  fill_drive(tab, 21, "16:00", "17:15", year: 2026)
  expect tab.texts(css(".preview p")) == [
    "1 h 15 min = 32 min of daylight + 43 min of night",
    "15 min is over the daily cap, and won't count.",
  ]
  tab.click("Save drive")
  expect tab.texts(css(".earned"))[..3] == ["1 h", "32 min", "28 min"]
  expect tab.texts(css(".distance")) == ["49 h to go"]
  tab.click("Print")
  expect tab.texts(css(".totals .number")) == ["1:15", "0:32", "0:28"]
}

test "the sheet has every drive in order, with its credit and the totals" {
  tab = busy_week()
  tab.click("Print")
  expect tab.texts(css("dd"))[3..]
    == ["Dec 23, 2027", "2 h 10 min of 10 h", "1 h 17 min", "53 min of 2 h", "40 min"]
  expect tab.texts(css("td.number")).chunks(3).map(row => row.join(" ")) == [
    "0:40 0:00 0:40", "0:45 0:45 0:00", "1:15 0:32 0:13", "0:50 0:00 0:00", "0:25 0:00 0:00",
    "3:55 1:17 0:53",
  ]
  expect tab.texts(css(".date"))[2] == "Dec 21, 2027 4:00 PM – 5:15 PM"
  expect tab.texts(css(".details"))[2..4] == [
    "Main roads, Dry Merging 30 min over the daily cap.",
    "Highway, Dry No credit, since it overlaps another entry.",
  ]
  expect tab.has_text(css(".method"), "No day earns more than 1 h 30 min.")
}

test "the sheet says whose log it is" {
  tab = start_log()
  tab.click("Settings")
  tab.type("Permit number", "P-1234")
  tab.click("Save settings")
  tab.click("Print")
  expect tab.texts(css("dd"))[..3] == ["Maya", "P-1234", "New York, NY"]
}

test "each supervisor signs once, for their own hours" {
  tab = busy_week()
  log_drive(tab, 23, "09:00", "09:10", supervisor: "dad ")
  tab.click("Print")
  expect tab.texts(css(".signature :first-child")) == [
    "Mom, supervisor for 1 h 25 min of credit",
    "Dad, supervisor for 55 min of credit",
    "Maya, learner",
  ]
}

test "only the sheet is printed, and an empty one isn't offered" {
  tab = start_log()
  tab.click("Print")
  expect tab.is_disabled("Print the log")
  log_drive(tab, 23, "09:00", "09:10")
  expect tab.is_visible("Print the log") and tab.is_visible("Log a drive")
  tab.set_printing(true)
  expect tab.is_visible("Supervised driving log")
  expect not tab.is_visible("Print the log") and not tab.is_visible("Log a drive")
}

test "a drive through midnight names both dates, and the credit that each got" {
  tab = start_log(cap: "60")
  log_drive(tab, 15, "10:00", "10:40", month: 6, year: 2026)
  log_drive(tab, 15, "23:00", "01:00", month: 6, year: 2026)
  log_drive(tab, 20, "23:00", "00:00", month: 6, year: 2026)
  tab.click("Print")
  expect tab.texts(css(".date"))[1..]
    == ["Jun 15, 2026 and Jun 16, 2026 11:00 PM – 1:00 AM", "Jun 20, 2026 11:00 PM – 12:00 AM"]
  expect tab.texts(css(".details"))[1..] == [
    "Side streets, Dry Credit: 20 min on Jun 15, 1 h on Jun 16. 40 min over the daily cap.",
    "Side streets, Dry",
  ]
  expect tab.texts(css("td.number"))[3..6] == ["2:00", "0:00", "1:20"]
}

test "with no cap, such a drive names both dates and leaves its credit whole" {
  tab = start_log()
  log_drive(tab, 31, "23:30", "00:01", year: 2026)
  tab.click("Print")
  expect tab.texts(css(".date")) == ["Dec 31, 2026 and Jan 1, 2027 11:30 PM – 12:01 AM"]
  expect tab.texts(css(".details")) == ["Side streets, Dry"]
}

// Reads "1:20" or "1 h 20 min".
fn minutes_in(text: Str) -> Int {
  for minutes in 0..=12 * 60 {
    if text == words.hours_and_minutes(minutes) or text == words.length(minutes) { return minutes }
  }

  panic("not a length")
}

// Adds up the credit for each date from what's printed, as a clerk would.
fn credit_by_date(tab: BrowserTab) -> Map<Text, Int> {
  (details, figures) = (tab.texts(css(".details")), tab.texts(css("td.number")))
  var found = Map<Text, Int>()
  for row, when in tab.texts(css(".date")) {
    credit = minutes_in(figures[3 * row + 1]) + minutes_in(figures[3 * row + 2])
    (_, some(shares)) = details[row].cut_text("Credit: ") else {
      expect not when.contains(" and ")
      found.get_or_insert(when.cut(',').0, 0) += credit
      continue
    }

    var shared = 0
    for share in shares.cut('.').0.split_text(", ") {
      (length, some(date)) = share.cut_text(" on ") else panic("no date")
      expect when.contains("{date},")
      found.get_or_insert(date, 0) += minutes_in(length)
      shared += minutes_in(length)
    }

    expect shared == credit
  }

  found
}

test "a clerk who adds up the sheet finds each date's driving, up to the cap" {
  set_time_limit(120s)
  cap: Cap = each(1, 60, 200)
  var rng = random.new(u64(cap)), drives = List<Drive>()
  for day in 1..=25 {
    drives.push(drive_on(day, "10:00", 1 + rng.below(90)))
    drives.push(drive_on(day, "{time_of(22 * 60 + 15 * rng.below(8))}", 15 * (1 + rng.below(12))))
  }

  tab = open_page()
  open(tab, backup_of(drives, required: Requirements { daily_cap: cap }))
  tab.click("Print")
  printed = credit_by_date(tab)
  for day in 1..=26 {
    midnight = december(day) * 1440 + 300
    driven = drives.sum(it => max(0, min(it.end.at, midnight + 1440) - max(it.start.at, midnight)))
    expect (printed.get("Dec {day}") else 0) == min(cap, driven)
  }
}
