// Steps for the page tests. Maya lives in New York, where the sun sets at 4:32 PM on December 21.
import clock
import json
import test_tabs { BrowserTab, css, open_blank_tab, open_tab, role, wait }
import time
import ./rules/book { Book }
import ./rules/conditions { Condition }
import ./rules/drive { Drive }
import ./rules/examples { new_york }
import ./rules/profile { Profile }
import ./rules/progress { Requirements }
import ./rules/sun { NightRule }
import ./rules/versions { Log }

// Noon on December 23, 2027.
const usual_time = "2027-12-23T17:00:00Z"

// Opens the page on a device whose clock is in another zone.
pub fn open_page(browser: Str = "tab", at: Str = usual_time, zone: Str = "UTC") -> BrowserTab {
  _ = clock.sleep_until(time.parse(at) else panic("not a time"))
  tab = open_blank_tab(browser: browser)
  tab.set_time_zone(zone)
  tab.visit("/")
  tab
}

// Fills in the form for a new log. `fields` are any others to type in, by their labels.
pub fn fill_first_form(
  tab: BrowserTab,
  learner: Str = "Maya",
  town: Str = "New York",
  fields: [(Str, Str)] = [],
) {
  tab.type("Learner's name", learner)
  tab.type("Home town", town)
  for (field, text) in fields { tab.type(field, text) }
}

// Unless `fields` says otherwise, the log needs few hours, so that a test can finish them.
pub fn start_log(
  cap: Str = "",
  fields: [(Str, Str)] = [("Total hours", "10"), ("Night hours", "2")],
  town: Str = "New York",
  zone: Str = "UTC",
  at: Str = usual_time,
  browser: Str = "tab",
) -> BrowserTab {
  tab = open_page(browser: browser, at: at, zone: zone)
  fill_first_form(tab, town: town, fields: fields)
  if not cap.is_empty() { tab.type("Daily cap, in minutes", cap) }
  tab.click("Start the log")
  tab
}

pub fn set_night_rule(tab: BrowserTab, rule: NightRule) {
  tab.click("Settings")
  tab.type("Night lasts", rule.label)
  tab.click("Save settings")
}

// Opens the form and fills it in, by default for a day in December 2027.
// `picks` are the chips to press.
pub fn fill_drive(
  tab: BrowserTab,
  day: Int,
  from: Str,
  to: Str,
  picks: [Str] = ["Side streets"],
  supervisor: Str = "Mom",
  month: Int = 12,
  year: Int = 2027,
) {
  tab.click(role(:button, "Log a drive"))
  tab.type("Date", "{year}-{month.zero_pad(2)}-{day.zero_pad(2)}")
  tab.type("Start", from)
  tab.type("End", to)
  tab.type(role(:field, "Supervisor"), supervisor)
  for pick in picks { tab.click(pick) }
}

pub fn log_drive(
  tab: BrowserTab,
  day: Int,
  from: Str,
  to: Str,
  picks: [Str] = ["Side streets"],
  supervisor: Str = "Mom",
  month: Int = 12,
  year: Int = 2027,
) {
  fill_drive(tab, day, from, to, picks: picks, supervisor: supervisor, month: month, year: year)
  tab.click("Save drive")
}

// With a cap of 90 minutes, the first three drives earn 45 + 32 minutes of daylight and 13 + 40 of
// night, and 30 minutes are over the cap. The last two overlap.
pub fn busy_week() -> BrowserTab {
  tab = start_log(cap: "90")
  log_drive(
    tab,
    21,
    "16:00",
    "17:15",
    picks: ["Main roads", "Merging", "Help with merging"],
    supervisor: "Dad",
  )
  log_drive(tab, 21, "09:00", "09:45", picks: ["Side streets", "Reversing"])
  log_drive(tab, 19, "20:00", "20:40", picks: ["Side streets", "Rain"])
  log_drive(tab, 22, "10:00", "10:50", picks: ["Highway"])
  log_drive(tab, 22, "10:30", "10:55", picks: ["Highway"], supervisor: "Dad")
  tab
}

pub fn download(tab: BrowserTab) -> Text {
  tab.click("Settings")
  tab.click("Download a backup")
  (tab.downloads().last() else panic("no download")).text()
}

pub fn open(tab: BrowserTab, text: Str) {
  tab.add_file("backup.json", "application/json", text.bytes)
  tab.click("Open a backup")
  tab.type(css("input[type=file]"), "backup.json")
}

// A backup of Maya's log in New York, with these drives.
pub fn backup_of(drives: [Drive], required: Requirements = Requirements {}) -> Text {
  json.encode(Book {
    profile: Profile { learner: "Maya", home: new_york, required },
    drives: drives.map(it => Drive { ..it, supervisor: "Mom" }),
  })
}

pub fn book_in(text: Str) -> Book { json.try_decode<Book>(text) else panic("not a backup") }

pub fn drives_in(text: Str) -> List<Drive> { book_in(text).drives.sorted_by(it => it.start.at) }

// All that the tab would back up, in a form where the order of the drives doesn't matter.
pub fn log_on(tab: BrowserTab) -> Log { Log.of(book_in(download(tab)).versions()) }

pub fn log_june(
  tab: BrowserTab,
  day: Int,
  from: Str = "10:00",
  supervisor: Str = "Mom",
  picks: [Str] = ["Side streets"],
) {
  log_drive(tab, day, from, "11:00", picks: picks, supervisor: supervisor, month: 6, year: 2026)
}

// A log with the usual requirements, and an hour on each of June's first days.
pub fn usual_log(days: Int = 0, cap: Str = "", browser: Str = "tab") -> BrowserTab {
  tab = start_log(cap: cap, fields: [], browser: browser)
  for day in 1..=days { log_june(tab, day) }
  tab
}

// Two tabs of that log, both on Drives.
pub fn two_tabs(days: Int = 1) -> (BrowserTab, BrowserTab) {
  tab = usual_log(days: days)
  tab.visit("/?screen=drives")
  (tab, open_tab("/?screen=drives"))
}

// Storage is full for all of the browser's tabs, so only this one should act meanwhile.
pub fn while_refused(tab: BrowserTab, steps: fn()) {
  tab.set_storage_full(true)
  steps()
  wait(2s)
  expect tab.count(css(".unstored")) == 1
  tab.set_storage_full(false)
}

pub fn phone_from(backup: Str, name: Str) -> BrowserTab {
  tab = open_page(browser: name)
  open(tab, backup)
  tab
}

// A reload clears away the earlier notices.
pub fn look_at(tab: BrowserTab, backup: Str) {
  tab.click("Settings")
  tab.reload()
  open(tab, backup)
}

pub fn has_nothing_new(tab: BrowserTab, backup: Str) -> Bool {
  before = log_on(tab)
  look_at(tab, backup)
  tab.is_visible("That backup has nothing new.") and log_on(tab) == before
}

pub fn listed(tab: BrowserTab) -> List<Text> { tab.texts(css(".merge h3")) }

pub fn outcome(tab: BrowserTab) -> List<Text> { tab.texts(css(".outcome p")) }

pub fn total(tab: BrowserTab) -> Text {
  tab.click("Progress")
  tab.texts(css(".earned"))[0]
}

pub fn deleted(tab: BrowserTab) -> List<Text> {
  tab.click("Drives")
  tab.texts(css(".deleted .when"))
}

pub fn delete(tab: BrowserTab, drive: Str) {
  tab.click("Drives")
  tab.click("Delete {drive}")
}

pub fn agree(tab: BrowserTab) { tab.click(css("dialog button", text: "Erase")) }

pub fn erase(tab: BrowserTab, drive: Str) {
  tab.click("Erase {drive}")
  agree(tab)
}

pub fn edit_june(tab: BrowserTab, day: Int, field: Str, text: Str, picks: [Str] = []) {
  tab.click("Drives")
  tab.click("Edit Jun {day}, 10:00 AM")
  tab.type(role(:field, field), text)
  for pick in picks { tab.click(pick) }
  tab.click("Save drive")
}

pub fn move_to(tab: BrowserTab, town: Str) {
  tab.click("Settings")
  tab.type("Home town", town)
  tab.click("Save settings")
  tab.click("Move")
}

// The minutes, help and note of each drive that's logged.
pub fn details(tab: BrowserTab) -> List<(Int, List<Condition>, Text)> {
  drives_in(download(tab)).map(it => (it.length(), it.helped, it.notes))
}

pub fn credits(tab: BrowserTab) -> List<Text> { tab.texts(css(".credit")) }
