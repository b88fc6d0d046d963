import test_tabs { css }
import ../family { fill_first_form, log_drive, open_page }

with test_tabs

test "nothing that's done in the sample reaches the real log" {
  tab = open_page()
  tab.click("Look around a sample log")
  expect tab.texts(css(".earned")) == ["25 h 5 min", "20 h 55 min", "4 h 10 min", "1 h 25 min"]
  log_drive(tab, 23, "09:00", "09:30")
  expect tab.texts(css(".earned"))[0] == "25 h 35 min"
  tab.click("Drives")
  tab.click("Delete Dec 22, 2:00 PM")

  tab.click("Start your own log")
  fill_first_form(tab, learner: "Zoe", town: "Boston")
  tab.click("Start the log")
  tab.click("Undo")
  tab.click("Progress")
  expect tab.texts(css(".earned"))[0] == "0 min"
}

test "the sample is marked as one, has no backups, and keeps its settings to itself" {
  set_time_limit(120s)
  tab = open_page()
  tab.click("Look around a sample log")
  tab.click("Print")
  expect tab.texts(css(".paper h2")) == ["Supervised driving log (sample)"]
  tab.click("Settings")
  expect tab.texts(css("main h2")) == ["The learner", "What the license needs"]
  tab.type("Total hours", "70")
  tab.click("Save settings")
  tab.click("Progress")
  expect tab.texts(css(".left"))[0] == "44 h 55 min left of 70 h"

  tab.click("Start your own log")
  expect tab.value("Learner's name") == "" and tab.value("Total hours") == "50"
}
