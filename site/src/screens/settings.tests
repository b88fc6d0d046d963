import test_tabs { role }
import ../family { open_page, start_log }

with test_tabs

test "a new log needs a name, a town and some hours" {
  tab = open_page()
  tab.click("Start the log")
  expect tab.is_visible("Enter the learner's name.")
  tab.type("Learner's name", "Maya")
  tab.type("Home town", "Portland")
  expect tab.is_visible("Pick a home town from the list, so that the log knows when it gets dark.")
  tab.click(role(:option, "Portland, OR"))
  tab.type("Total hours", "")
  tab.click("Start the log")
  expect tab.is_visible("Enter the total hours that the license needs.")
}

test "a refused location says what to do instead" {
  tab = open_page()
  tab.set_allowed(:geolocation, false)
  tab.click("Locate me")
  expect tab.is_visible("The browser didn't give a location. Type a city instead.")
}

test "settings outlast a reload, and a cap that's out of range isn't saved" {
  tab = start_log(cap: "90")
  tab.click("Settings")
  tab.type("Night hours", "15")
  tab.click("Save settings")
  tab.type("Daily cap, in minutes", "-5")
  tab.click("Save settings")
  tab.reload()
  expect tab.value("Home town") == "New York, NY" and tab.value("Night hours") == "15"
  expect tab.value("Daily cap, in minutes") == "90"
}
