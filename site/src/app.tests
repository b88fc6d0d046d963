import test_tabs { css, role, wait }
import ./family { busy_week, log_drive, open_page, start_log }

with test_tabs

test "every screen fits a phone" {
  set_time_limit(120s)
  tab = open_page()
  tab.resize(360, 740)
  expect not tab.overflows_horizontally(css("html"))
  tab.click("Look around a sample log")
  for item in Screen.all {
    tab.click(role(:link, item.label))
    expect not tab.overflows_horizontally(css("html"))
  }
}

test "random clicking and typing never breaks the page" {
  set_time_limit(5m)
  busy_week().run_random_steps(150)
}

test "every form asks before a reload loses what's typed, and only then" {
  set_time_limit(120s)
  (opener, field, save) = each(
    ("", "Permit number", "Start the log"),
    ("Settings", "Permit number", "Save settings"),
    ("Edit Dec 21, 9:00 AM", "Notes", "Save drive"),
  )
  (is_typed, is_saved) = each((false, false), (true, false), (true, true))
  tab = if opener.is_empty() { open_page() } else { start_log() }
  if not opener.is_empty() {
    log_drive(tab, 21, "09:00", "09:30")
    tab.click("Drives")
    tab.click(opener)
  } else if is_saved {
    tab.type("Learner's name", "Maya")
    tab.type("Home town", "New York")
  }

  if is_typed { tab.type(field, " X1 ") }
  if is_saved { tab.click(save) }
  wait(1s)
  tab.reload()
  expect tab.browser_messages().has("Leave site?") == (is_typed and not is_saved)
}
