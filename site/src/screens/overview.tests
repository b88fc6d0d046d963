import clock { FakeClock }
import test_tabs { BrowserTab, css, role, wait }
import ../family { busy_week, fill_drive, log_drive, open_page, start_log }

// The clock starts as 2027 does, since a test can only wait for a later date.
with test_tabs, Clock = FakeClock { ms: 1_798_761_600_000 }

fn sign(tab: BrowserTab) -> List<Text> { tab.texts(css(".sign p")) }

test "the goals count credited time only, and the car and the meters follow them" {
  tab = busy_week()
  expect tab.texts(css(".earned")) == ["2 h 10 min", "1 h 17 min", "53 min", "40 min"]
  expect tab.texts(css(".left"))
    == ["7 h 50 min left of 10 h", "No minimum", "1 h 7 min left of 2 h", "No minimum"]
  expect sign(tab) == ["7 h 50 min to go", "21% of the way there"]
  expect tab.attribute(css(".traveled"), "style") == "width: 21%;"
  expect tab.attribute(css(".goal-night .meter span"), "style") == "width: 44%;"
}

test "the overlap notice leads to just those entries, and goes once they're fixed" {
  tab = busy_week()
  expect tab.texts(css(".alert"))[0].starts_with("2 entries overlap, and earn nothing until")
  tab.click("Fix them")
  expect tab.texts(css(".credit")) == ["0:00 Overlaps", "0:00 Overlaps"]
  tab.click("Delete Dec 22, 10:30 AM")
  tab.click("Progress")
  expect not tab.is_visible("Fix them") and sign(tab)[0] == "7 h to go"
}

test "the hours aren't done until the night's are" {
  tab = start_log()
  expect sign(tab) == ["10 h to go", "0% of the way there"]
  log_drive(tab, 18, "09:00", "15:00")
  log_drive(tab, 19, "09:00", "15:00")
  log_drive(tab, 20, "19:00", "20:59")
  expect sign(tab) == ["1 min to go", "99% of the way there"]
  log_drive(tab, 21, "19:00", "19:01")
  expect sign(tab)[0] == "All hours done"
  expect tab.attribute(role(:progressbar), "aria-valuenow") == "100"
}

test "new requirements apply to the drives that are already logged" {
  tab = busy_week()
  tab.click("Settings")
  tab.type("Daily cap, in minutes", "")
  tab.type("Night lasts", "from 30 minutes after sunset to 30 minutes before sunrise")
  tab.type("Daylight hours", "1")
  tab.type("Bad weather hours", "3")
  tab.type("Finish by", "2028-01-19")
  tab.click("Save settings")
  tab.click("Progress")
  expect tab.texts(css(".left")) == [
    "7 h 20 min left of 10 h",
    "All 1 h done",
    "1 h 7 min left of 2 h",
    "2 h 20 min left of 3 h",
  ]
  expect sign(tab)[1] == "1 h 50 min a week finishes by Jan 19, 2028"
}

// Starts a log that needs 10 hours at night, by default at noon on January 8, 2027, in New York.
fn aim_for(
  finish_by: Str,
  cap: Str,
  hours: Str = "50",
  at: Str = "2027-01-08T17:00:00Z",
) -> BrowserTab {
  fields = [("Total hours", hours), ("Night hours", "10"), ("Finish by", finish_by)]
  start_log(cap: cap, fields: fields, at: at)
}

test "a date that the cap rules out gets the earliest finish, and no pace" {
  expect sign(aim_for("2027-01-29", "60"))
    == ["50 h to go", "The daily cap puts the earliest finish at Feb 26, 2027"]
}

test "a date that's one day too soon gets no pace" {
  expect sign(aim_for("2027-02-25", "60"))
    == ["50 h to go", "The daily cap puts the earliest finish at Feb 26, 2027"]
}

test "a date that the cap just allows gets its pace" {
  expect sign(aim_for("2027-02-26", "60")) == ["50 h to go", "7 h a week finishes by Feb 26, 2027"]
}

test "today earns no more once its cap is used" {
  tab = aim_for("2027-02-25", "60")
  log_drive(tab, 8, "08:00", "09:30", month: 1)
  expect sign(tab) == ["49 h to go", "The daily cap puts the earliest finish at Feb 26, 2027"]
}

test "today can still earn the rest of its cap" {
  tab = aim_for("2027-02-26", "60")
  log_drive(tab, 8, "08:00", "08:45", month: 1)
  expect sign(tab) == ["49 h 15 min to go", "6 h 54 min a week finishes by Feb 26, 2027"]
}

test "the earliest finish waits for the night hours, though the total is met" {
  tab = aim_for("2027-01-11", "120", hours: "10")
  for day in 1..=5 { log_drive(tab, day, "10:00", "12:00", month: 1) }
  expect sign(tab) == ["10 h to go", "The daily cap puts the earliest finish at Jan 12, 2027"]
}

test "without a cap, any date gets a pace" {
  expect sign(aim_for("2027-01-29", ""))
    == ["50 h to go", "15 h 55 min a week finishes by Jan 29, 2027"]
}

test "a date that has passed gets neither a pace nor an earliest finish" {
  expect sign(aim_for("2027-01-07", "60")) == ["50 h to go", "The aim was to finish by Jan 7, 2027"]
}

test "all the hours done is all that's said, on the last day and with its cap used" {
  tab = aim_for("2027-01-08", "300", hours: "10")
  for day in 7..=8 { log_drive(tab, day, "01:00", "06:00", month: 1) }
  expect sign(tab) == ["All hours done", "The log is ready to print and sign."]
}

test "today has its whole cap until midnight in the home town" {
  tab = aim_for("2027-02-26", "60", at: "2027-01-09T04:58:00Z")
  expect sign(tab)[1] == "7 h a week finishes by Feb 26, 2027"
  wait(3m)
  expect sign(tab)[1] == "The daily cap puts the earliest finish at Feb 27, 2027"
}

// It's 9 PM on the 8th in New York, and already the 9th in London.
test "a drive that has used tomorrow's cap doesn't bring the finish nearer" {
  tab = aim_for("2027-02-25", "60", at: "2027-01-09T02:00:00Z")
  fill_drive(tab, 9, "00:30", "01:30", month: 1)
  tab.type("Near", "London, UK")
  tab.click("Save drive")
  expect sign(tab) == ["49 h to go", "The daily cap puts the earliest finish at Feb 26, 2027"]
}

test "the earliest finish fits the sign on a phone" {
  set_time_limit(120s)
  tab = aim_for("2027-01-29", "60")
  tab.resize(320, 640)
  expect sign(tab)[1] == "The daily cap puts the earliest finish at Feb 26, 2027"
  expect not tab.overflows_horizontally(css(".sign"))
  expect not tab.overflows_horizontally(css(".sky"))
  expect not tab.overflows_horizontally(css("html"))
}
