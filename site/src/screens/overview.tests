import test_tabs { BrowserTab, css, role }
import ../family { busy_week, log_drive, start_log }

with test_tabs

fn sign(tab: BrowserTab) -> List<Text> { tab.texts(css(".sign p")) }

test "the goals count credited time only, and the car and the meters follow them" {
  tab = busy_week()
  expect tab.texts(css(".earned")) == ["2 h 10 min", "1 h 17 min", "53 min", "40 min"]
  expect tab.texts(css(".left"))
    == ["7 h 50 min left of 10 h", "No minimum", "1 h 7 min left of 2 h", "No minimum"]
  expect sign(tab) == ["7 h 50 min to go", "21% of the way there"]
  expect tab.attribute(css(".traveled"), "style") == "width: 21%;"
  expect tab.attribute(css(".goal-night .meter span"), "style") == "width: 44%;"
}

test "the overlap notice leads to just those entries, and goes once they're fixed" {
  tab = busy_week()
  expect tab.texts(css(".alert"))[0].starts_with("2 entries overlap")
  tab.click("Fix them")
  expect tab.texts(css(".credit")) == ["0:00 Overlaps", "0:00 Overlaps"]
  tab.click("Delete Dec 22, 10:30 AM")
  tab.click("Progress")
  expect not tab.is_visible("Fix them") and sign(tab)[0] == "7 h to go"
}

test "the hours aren't done until the night's are" {
  tab = start_log()
  expect sign(tab) == ["10 h to go", "0% of the way there"]
  log_drive(tab, 18, "09:00", "15:00")
  log_drive(tab, 19, "09:00", "15:00")
  log_drive(tab, 20, "19:00", "20:59")
  expect sign(tab) == ["1 min to go", "99% of the way there"]
  log_drive(tab, 21, "19:00", "19:01")
  expect sign(tab)[0] == "All hours done"
  expect tab.attribute(role(:progressbar), "aria-valuenow") == "100"
}

test "new requirements apply to the drives that are already logged" {
  tab = busy_week()
  tab.click("Settings")
  tab.type("Daily cap, in minutes", "")
  tab.type("Night lasts", "from 30 minutes after sunset to 30 minutes before sunrise")
  tab.type("Daylight hours", "1")
  tab.type("Bad weather hours", "3")
  tab.type("Finish by", "2028-01-19")
  tab.click("Save settings")
  tab.click("Progress")
  expect tab.texts(css(".left")) == [
    "7 h 20 min left of 10 h",
    "All 1 h done",
    "1 h 7 min left of 2 h",
    "2 h 20 min left of 3 h",
  ]
  expect sign(tab)[1] == "1 h 50 min a week finishes by Jan 19, 2028"
}
