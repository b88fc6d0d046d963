import test_tabs { BrowserTab, css, open_tab, role, wait }
import ../family {
  delete, deleted, download, edit_june, has_nothing_new, listed, log_june, log_on, look_at, move_to,
  open, open_page, outcome, phone_from, start_log, total, usual_log,
}

with test_tabs

// Both phones have an hour on each of June's first three days.
fn parents() -> (BrowserTab, BrowserTab) {
  mom = usual_log(days: 3, browser: "mom")
  dad = phone_from(download(mom), "dad")
  (mom, dad)
}

fn keep(tab: BrowserTab, question: Int, side: Side) {
  tab.click(css(".question:nth-of-type({question}) .version", showing: side.label))
}

// Both have logged June 8, and have swapped backups without being asked anything.
fn parents_with_a_double() -> (BrowserTab, BrowserTab) {
  (mom, dad) = parents()
  log_june(mom, 8)
  log_june(dad, 8, from: "10:05", supervisor: "Dad")
  for (to, from) in [(dad, mom), (mom, dad)] {
    look_at(to, download(from))
    expect to.is_visible("Added 1 drive from the backup.") and to.count(role(:dialog)) == 0
    expect total(to) == "3 h" and to.has_text(css(".alert"), "2 entries overlap")
  }

  (mom, dad)
}

test "a double that Mom deletes stays deleted, and goes from Dad's phone once he merges" {
  set_time_limit(120s)
  (mom, dad) = parents_with_a_double()
  delete(mom, "Jun 8, 10:05 AM")
  expect total(mom) == "4 h"
  expect has_nothing_new(mom, download(dad)) and total(mom) == "4 h"

  (hers, his) = (download(mom), log_on(dad))
  look_at(dad, hers)
  expect listed(dad) == ["1 deletion"]
  expect dad.texts(css(".change h4")) == ["Jun 8, 2026, 10:05 AM – 11:00 AM"]
  expect outcome(dad) == ["Total credit: 3 h before, 4 h after", "No entries would overlap."]
  dad.click("Cancel")
  expect total(dad) == "3 h" and log_on(dad) == his

  look_at(dad, hers)
  dad.click("Merge")
  expect dad.is_visible("Merged the backup.")
  for _ in 0..2 {
    expect total(dad) == "4 h" and deleted(dad) == ["Jun 8, 2026 10:05 AM – 11:00 AM"]
    dad.reload()
  }

  expect has_nothing_new(dad, hers)
}

test "Dad answers each disagreement once, and Mom isn't asked again" {
  set_time_limit(120s)
  (mom, dad) = parents()
  edit_june(mom, 1, "End", "10:30")
  edit_june(dad, 1, "End", "11:30")
  delete(mom, "Jun 2, 10:00 AM")
  edit_june(dad, 2, "End", "10:20")
  for tab in [mom, dad] { edit_june(tab, 3, "End", "10:50") }

  hers = download(mom)
  look_at(dad, hers)
  expect listed(dad) == ["2 disagreements"] and dad.count(css(".merge :checked")) == 0
  expect dad.texts(css(".merge mark")) == [
    "10:00 AM – 11:30 AM",
    "10:00 AM – 10:30 AM",
    "10:00 AM – 10:20 AM",
    "Deleted",
    "10:00 AM – 11:00 AM",
  ]
  expect dad.is_disabled("Merge")
  keep(dad, 1, :backup)
  expect dad.is_disabled("Merge") and outcome(dad).has("1 disagreement left to answer.")
  keep(dad, 2, :here)
  expect outcome(dad)
    == ["Total credit: 2 h 40 min before, 1 h 40 min after", "No entries would overlap."]
  dad.click("Merge")
  expect total(dad) == "1 h 40 min" and has_nothing_new(dad, hers)

  look_at(mom, download(dad))
  expect listed(mom) == ["1 restoration"] and mom.has_text(css(".change h4"), "Jun 2")
  expect mom.texts(css(".change ins")) == ["10:00 AM – 10:20 AM"]
  expect outcome(mom)[0] == "Total credit: 1 h 20 min before, 1 h 40 min after"
  mom.click("Merge")
  expect total(mom) == "1 h 40 min" and deleted(mom).is_empty()
}

fn merge_from(tab: BrowserTab, backup: Str, expected: List<Text>) {
  look_at(tab, backup)
  expect listed(tab) == expected
  tab.click("Merge")
}

test "when each deletes the other's double, both are gone until one is restored" {
  set_time_limit(120s)
  (mom, dad) = parents_with_a_double()
  delete(mom, "Jun 8, 10:05 AM")
  delete(dad, "Jun 8, 10:00 AM")
  look_at(dad, download(mom))
  expect listed(dad) == ["1 deletion"]
  expect outcome(dad)[0] == "Total credit: 3 h 55 min before, 3 h after"
  dad.click("Merge")
  merge_from(mom, download(dad), ["1 deletion"])
  for tab in [dad, mom] {
    tab.click("Print")
    expect tab.count(css(".date")) == 3 and total(tab) == "3 h" and deleted(tab).size == 2
  }

  mom.click("Restore Jun 8, 10:00 AM")
  merge_from(dad, download(mom), ["1 restoration"])
  expect has_nothing_new(mom, download(dad)) and log_on(mom) == log_on(dad)
  for tab in [mom, dad] { expect total(tab) == "4 h" and deleted(tab).size == 1 }
}

// The tabs share one clock, so test/storage.py has the phone that's a day slow.
test "a correction of a correction passes through a third phone, with no disagreement" {
  set_time_limit(120s)
  mom = usual_log(days: 3, browser: "mom")
  first = download(mom)
  (dad, maya) = (phone_from(first, "dad"), phone_from(first, "maya"))
  edit_june(mom, 3, "End", "10:30", picks: ["Help with side streets"])
  look_at(dad, download(mom))
  expect dad.texts(css(".change dl > div"))
    == ["Time 10:00 AM – 11:00 AM → 10:00 AM – 10:30 AM", "Help with none → Side streets"]
  dad.click("Merge")
  edit_june(dad, 3, "End", "10:45")
  merge_from(maya, download(dad), ["1 correction"])
  merge_from(mom, download(maya), ["1 correction"])
  for tab in [mom, dad, maya] {
    expect has_nothing_new(tab, first) and total(tab) == "2 h 45 min"
    tab.click("Skills")
    tab.click(role(:tab, "Roads"))
    expect tab.is_visible("Side streets + daylight: Needed help")
  }
}

test "the settings travel as one item, and saving them unaltered isn't a change" {
  set_time_limit(120s)
  (night_hours, expected) = each(("10", "New settings"), ("15", "1 disagreement"))
  (mom, dad) = parents()
  mom.type("Daily cap, in minutes", "30")
  mom.click("Save settings")
  log_june(dad, 4)
  dad.click("Settings")
  dad.type("Night hours", night_hours)
  dad.click("Save settings")

  look_at(dad, download(mom))
  expect listed(dad) == [expected]
  if night_hours == "10" {
    expect dad.texts(css(".change dl > div")) == ["Daily cap none → 30 min"]
  } else {
    expect dad.texts(css(".merge mark")) == ["15", "none", "10", "30 min"]
    keep(dad, 1, :backup)
  }

  expect outcome(dad)[0] == "Total credit: 4 h before, 2 h after"
  dad.click("Merge")
  expect dad.value("Daily cap, in minutes") == "30" and dad.value("Night hours") == "10"
  expect total(dad) == "2 h"
}

test "Undo travels, and the backup from before it then does nothing" {
  set_time_limit(120s)
  (mom, dad) = parents()
  delete(dad, "Jun 3, 10:00 AM")
  earlier = download(dad)
  dad.click("Undo")
  merge_from(mom, earlier, ["1 deletion"])
  expect total(mom) == "2 h"
  merge_from(mom, download(dad), ["1 restoration"])
  expect total(mom) == "3 h" and has_nothing_new(mom, earlier) and total(mom) == "3 h"
}

// These are as the page wrote them before backups carried changes.
const older_town =
  `{"name":"New York, NY","latitude":40.71,"longitude":-74.01,"zone":"America/New_York"}`

fn older_profile() -> Text {
  `{"learner":"Maya","permit":"","home":`
    + older_town
    + `,"required":{"total_hours":50,"day_hours":0,"night_hours":10,"bad_weather_hours":0,"night_rule":"sunset"}}`
}

fn older_drive(day: Int, minutes: Int = 60) -> Text {
  start = (20_604 + day) * 1440 + 14 * 60
  `{"id":"june DAY","start":{"at":START,"offset":-240},"end":{"at":END,"offset":-240},"place":TOWN,"met":["side_streets","dry","light_traffic"],"helped":[],"supervisor":"Mom","notes":""}`
    .replace("DAY", "{day}")
    .replace("START", "{start}")
    .replace("END", "{start + minutes}")
    .replace("TOWN", older_town)
}

fn older_backup(drives: [Text]) -> Text {
  `{"profile":` + older_profile() + `,"drives":[` + drives.join(",") + "]}"
}

fn older_log() -> BrowserTab {
  tab = open_page()
  tab.store(:unsent, "profile", `{"profile":` + older_profile() + "}")
  for day in 1..=3 { tab.store_file("drives/june {day}", older_drive(day).bytes) }
  tab.reload()
  tab
}

test "older copies that differ are a disagreement, unless the log's has been changed since" {
  set_time_limit(120s)
  tab = older_log()
  expect total(tab) == "3 h"
  backup = older_backup([older_drive(1), older_drive(2, minutes: 30), older_drive(3)])
  match each("untouched", "saved unaltered", "edited", "deleted") {
    "untouched" => {}
    "saved unaltered" => edit_june(tab, 2, "End", "11:00")
    "edited" => {
      edit_june(tab, 2, "End", "10:45")
      expect has_nothing_new(tab, backup) and total(tab) == "2 h 45 min"
      return
    }
    else => {
      delete(tab, "Jun 2, 10:00 AM")
      expect has_nothing_new(tab, backup) and total(tab) == "2 h"
      return
    }
  }

  look_at(tab, backup)
  expect listed(tab) == ["1 disagreement"]
  keep(tab, 1, :here)
  tab.click("Merge")
  expect has_nothing_new(tab, backup) and total(tab) == "3 h"
}

test "settings that were set up separately disagree if they differ, even with older ones" {
  set_time_limit(120s)
  (permit, expected) = each(("", List<Text>()), ("X1", ["1 disagreement"]))
  tab = start_log(fields: [("Permit number", permit)])
  look_at(tab, older_backup([]))
  expect listed(tab) == expected
  expect tab.is_visible("That backup has nothing new.") == expected.is_empty()
}

test "one answer can settle every disagreement, either way, and moves no other drive" {
  set_time_limit(120s)
  (answer, town) = each(("the backup", "Boston, MA"), ("this device", "Chicago, IL"))
  (mom, dad) = parents()
  move_to(mom, "Boston")
  log_june(dad, 4)
  move_to(dad, "Chicago")
  look_at(dad, download(mom))
  expect listed(dad) == ["4 disagreements"]
  keep(dad, 2, :here)
  keep(dad, 3, :backup)
  dad.click("Keep all from {answer}")
  expect dad.count(css(".merge :checked")) == 4
  dad.click("Merge")
  expect dad.count(role(:dialog)) == 0 and dad.value("Home town") == town
  expect family.drives_in(download(dad)).map(it => it.place.name)
    == [town, town, town, "Chicago, IL"]
}

test "the list has what needs no look too, and counts the entries that would overlap" {
  set_time_limit(120s)
  (mom, dad) = parents()
  for day in [4, 5] { log_june(mom, day) }
  delete(mom, "Jun 5, 10:00 AM")
  edit_june(mom, 1, "End", "10:30")
  log_june(dad, 4, from: "10:30", supervisor: "Dad")
  look_at(dad, download(mom))
  expect listed(dad) == ["1 correction", "1 new drive", "1 for the list of deleted drives"]
  expect outcome(dad) == [
    "Total credit: 3 h 30 min before, 2 h 30 min after",
    "2 entries would overlap, and earn nothing.",
  ]
}

test "a drive that was deleted before this log had it goes straight among the deleted" {
  set_time_limit(120s)
  (mom, dad) = parents()
  log_june(mom, 4)
  delete(mom, "Jun 4, 10:00 AM")
  look_at(dad, download(mom))
  expect dad.is_visible("Added 1 deleted drive from the backup.")
  expect total(dad) == "3 h" and log_on(dad) == log_on(mom)
  expect log_on(phone_from(download(dad), "maya")) == log_on(mom)
}

test "a refused version is named after the question about the learner, and the log keeps its own" {
  set_time_limit(120s)
  (mom, dad) = parents()
  delete(mom, "Jun 3, 10:00 AM")
  for day in [1, 2] { edit_june(mom, day, "End", "10:30") }

  // No drive has a supervisor now, which doesn't stop the deletion.
  look_at(dad, download(mom).replace(`"Mom"`, `""`).replace("Maya", "Leo"))
  dad.click("Add them")
  expect dad.has_text(role(:dialog), "Jun 1, 10:00 AM")
    and dad.has_text(role(:dialog), "Jun 2, 10:00 AM")
  dad.click("Add the rest")
  expect listed(dad) == ["1 disagreement", "1 deletion"]
  keep(dad, 1, :here)
  dad.click("Merge")
  expect total(dad) == "2 h"

  // The real backup also has the deleted drive's supervisor.
  merge_from(dad, download(mom), ["2 corrections", "1 for the list of deleted drives"])
  expect total(dad) == "1 h"
}

test "an answer doesn't choose against a change that another tab makes meanwhile" {
  set_time_limit(120s)
  (mom, dad) = parents()
  edit_june(mom, 1, "End", "10:30")
  edit_june(dad, 1, "End", "10:40")
  hers = download(mom)
  look_at(dad, hers)
  keep(dad, 1, :backup)
  other = open_tab("/", browser: "dad")
  edit_june(other, 1, "End", "10:50")
  expect dad.is_disabled("Merge") and dad.count(css(".merge :checked")) == 0
  expect dad.texts(css(".merge mark")) == ["10:00 AM – 10:50 AM", "10:00 AM – 10:30 AM"]

  look_at(other, hers)
  keep(dad, 1, :backup)
  keep(other, 1, :here)
  other.click("Merge")
  expect dad.is_visible("The log now has all that's in this backup.")
  dad.click("Merge")
  expect total(dad) == "2 h 50 min"
}

test "a merge that can't be stored says only that, until it is" {
  set_time_limit(120s)
  (mom, dad) = parents()
  move_to(mom, "Boston")
  hers = download(mom)
  look_at(dad, hers)
  dad.set_storage_full(true)
  dad.click("Merge")
  open(dad, hers)
  wait(1m)
  expect dad.has_text(role(:alert), "The merge couldn't be saved") and dad.count(css(".toast")) == 0

  dad.set_storage_full(false)
  open(dad, hers)
  expect dad.is_visible("Merged the backup.") and dad.count(css(".unstored")) == 0
  dad.reload()
  expect log_on(dad) == log_on(mom)
}

test "on a small phone, the list fits and the totals and buttons stay in sight" {
  set_time_limit(120s)
  tab = older_log()
  tab.resize(320, 568)
  notes = `"notes":"` + "long".repeat(40)
  drives = [1, 2, 3].map(day => older_drive(day, minutes: 30).replace(`"notes":"`, notes))
  look_at(tab, older_backup(drives))
  expect listed(tab) == ["3 disagreements"] and not tab.overflows_horizontally(css(".effects"))
  expect tab.bounding_boxes(css(".fact")).all(box => box.width >= 200.0)
  for box in tab.bounding_boxes(css(".merge, .merge footer")) {
    expect box.x >= 0.0
      and box.x + box.width <= 320.0
      and box.y >= 0.0
      and box.y + box.height <= 568.0
  }
}

test "two deletions ask nothing, and leave both with the details that were corrected" {
  set_time_limit(120s)
  (mom, dad) = parents()
  edit_june(mom, 2, "End", "10:30")
  for tab in [mom, dad] { delete(tab, "Jun 2, 10:00 AM") }
  look_at(dad, download(mom))
  expect dad.is_visible("Merged the backup.")
  expect deleted(dad) == ["Jun 2, 2026 10:00 AM – 10:30 AM"]
  look_at(mom, download(dad))
  expect mom.is_visible("That backup has nothing new.") and log_on(mom) == log_on(dad)
}

test "the focus ring around the list keeps clear of its first heading" {
  set_time_limit(120s)
  tab = older_log()
  look_at(tab, older_backup([older_drive(1, minutes: 30)]))
  expect tab.is_focused(css(".effects"))
  expect tab.bounding_box(css(".merge h3")).y - tab.bounding_box(css(".effects")).y >= 8.0
}

test "an erasure in a backup is stored and passed on, and outlasts an older copy of its drive" {
  set_time_limit(120s)
  tab = older_log()
  erasure = older_backup([]).replace(
    `"drives"`,
    `"drive_changes":{"june 3":["delete","erase"]},"erased":["june 3"],"drives"`,
  )
  look_at(tab, erasure)
  expect listed(tab) == ["1 deletion, erased for good"]
  tab.click("Merge")
  expect has_nothing_new(tab, older_backup([older_drive(3)]))
  expect total(tab) == "2 h" and tab.count(css(".alert")) == 0 and deleted(tab).is_empty()
  expect family.book_in(download(tab)).erased == ["june 3"]
}
