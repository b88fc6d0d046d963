import test_tabs { BrowserTab, css, role }
import ../family { download, log_drive, log_on, open, open_page }

with test_tabs

fn log_june(tab: BrowserTab, day: Int, from: Str = "10:00", supervisor: Str = "Mom") {
  log_drive(tab, day, from, "11:00", supervisor: supervisor, month: 6, year: 2026)
}

// Mom's log, with an hour on each of June's first three days.
fn moms_phone() -> BrowserTab {
  tab = open_page(browser: "mom")
  tab.type("Learner's name", "Maya")
  tab.type("Home town", "New York")
  tab.click("Start the log")
  for day in 1..=3 { log_june(tab, day) }
  tab
}

fn phone_from(backup: Str, name: Str) -> BrowserTab {
  tab = open_page(browser: name)
  open(tab, backup)
  tab
}

fn parents() -> (BrowserTab, BrowserTab) {
  mom = moms_phone()
  dad = phone_from(download(mom), "dad")
  (mom, dad)
}

// A reload clears away the earlier notices.
fn look_at(tab: BrowserTab, backup: Str) {
  tab.click("Settings")
  tab.reload()
  open(tab, backup)
}

fn has_nothing_new(tab: BrowserTab, backup: Str) -> Bool {
  before = log_on(tab)
  look_at(tab, backup)
  tab.is_visible("That backup has nothing new.") and log_on(tab) == before
}

fn listed(tab: BrowserTab) -> List<Text> { tab.texts(css(".merge h3")) }
fn outcome(tab: BrowserTab) -> List<Text> { tab.texts(css(".outcome p")) }

fn total(tab: BrowserTab) -> Text {
  tab.click("Progress")
  tab.texts(css(".earned"))[0]
}

fn deleted(tab: BrowserTab) -> List<Text> {
  tab.click("Drives")
  tab.texts(css(".deleted .when"))
}

fn delete(tab: BrowserTab, drive: Str) {
  tab.click("Drives")
  tab.click("Delete {drive}")
}

fn end_at(tab: BrowserTab, day: Int, end: Str, picks: [Str] = []) {
  tab.click("Drives")
  tab.click("Edit Jun {day}, 10:00 AM")
  tab.type("End", end)
  for pick in picks { tab.click(pick) }
  tab.click("Save drive")
}

fn keep(tab: BrowserTab, question: Int, side: Side) {
  tab.click(css(".question:nth-of-type({question}) .version", showing: side.label))
}

// Both have logged June 8, and have swapped backups without being asked anything.
fn parents_with_a_double() -> (BrowserTab, BrowserTab) {
  (mom, dad) = parents()
  log_june(mom, 8)
  log_june(dad, 8, from: "10:05", supervisor: "Dad")
  for (to, from) in [(dad, mom), (mom, dad)] {
    look_at(to, download(from))
    expect to.is_visible("Added 1 drive from the backup.") and to.count(role(:dialog)) == 0
    expect total(to) == "3 h" and to.has_text(css(".alert"), "2 entries overlap")
  }

  (mom, dad)
}

test "a double that Mom deletes stays deleted, and goes from Dad's phone once he merges" {
  set_time_limit(120s)
  (mom, dad) = parents_with_a_double()
  delete(mom, "Jun 8, 10:05 AM")
  expect total(mom) == "4 h"
  expect has_nothing_new(mom, download(dad)) and total(mom) == "4 h"

  (hers, his) = (download(mom), log_on(dad))
  look_at(dad, hers)
  expect listed(dad) == ["1 deletion"]
  expect dad.texts(css(".change h4")) == ["Jun 8, 2026, 10:05 AM – 11:00 AM"]
  expect outcome(dad) == ["Total credit: 3 h before, 4 h after", "No entries would overlap."]
  dad.click("Cancel")
  expect total(dad) == "3 h" and log_on(dad) == his

  look_at(dad, hers)
  dad.click("Merge")
  expect dad.is_visible("Merged the backup.")
  for _ in 0..2 {
    expect total(dad) == "4 h" and deleted(dad) == ["Jun 8, 2026 10:05 AM – 11:00 AM"]
    dad.reload()
  }

  expect has_nothing_new(dad, hers)
}

test "Dad answers each disagreement once, and Mom isn't asked again" {
  set_time_limit(120s)
  (mom, dad) = parents()
  end_at(mom, 1, "10:30")
  end_at(dad, 1, "11:30")
  delete(mom, "Jun 2, 10:00 AM")
  end_at(dad, 2, "10:20")
  for tab in [mom, dad] { end_at(tab, 3, "10:50") }

  hers = download(mom)
  look_at(dad, hers)
  expect listed(dad) == ["2 disagreements"] and dad.count(css(".merge :checked")) == 0
  expect dad.texts(css(".merge mark")) == [
    "10:00 AM – 11:30 AM",
    "10:00 AM – 10:30 AM",
    "10:00 AM – 10:20 AM",
    "Deleted",
    "10:00 AM – 11:00 AM",
  ]
  expect dad.is_disabled("Merge")
  keep(dad, 1, :backup)
  expect dad.is_disabled("Merge") and outcome(dad).has("1 disagreement left to answer.")
  keep(dad, 2, :here)
  expect outcome(dad)
    == ["Total credit: 2 h 40 min before, 1 h 40 min after", "No entries would overlap."]
  dad.click("Merge")
  expect total(dad) == "1 h 40 min" and has_nothing_new(dad, hers)

  look_at(mom, download(dad))
  expect listed(mom) == ["1 restoration"] and mom.has_text(css(".change h4"), "Jun 2")
  expect mom.texts(css(".change ins")) == ["10:00 AM – 10:20 AM"]
  expect outcome(mom)[0] == "Total credit: 1 h 20 min before, 1 h 40 min after"
  mom.click("Merge")
  expect total(mom) == "1 h 40 min" and deleted(mom).is_empty()
}
