import test_tabs { css, role, wait }
import ./family { busy_week, fill_first_form, log_drive, open_page, start_log }

with test_tabs

test "every screen fits a phone" {
  set_time_limit(120s)
  tab = open_page()
  tab.resize(360, 740)
  expect not tab.overflows_horizontally(css("html"))
  tab.click("Look around a sample log")
  for item in Screen.all {
    tab.click(role(:link, item.label))
    expect not tab.overflows_horizontally(css("html"))
  }
}

test "the mileposts stand apart on a small phone, as do the parts of Settings" {
  set_time_limit(120s)
  tab = open_page()
  tab.resize(320, 700)
  tab.click("Look around a sample log")
  posts = tab.bounding_boxes(css(".milepost"))
  expect posts.size == 4
  for i in 1..4 {
    expect posts[i].x - posts[i - 1].x - posts[i - 1].width >= 6.0
  }

  tab.click("Start your own log")
  fill_first_form(tab)
  tab.click("Start the log")
  tab.click("Settings")
  parts = tab.bounding_boxes(css("h1, .panel"))
  expect parts.size == 3
  for i in 1..3 {
    expect parts[i].y - parts[i - 1].y - parts[i - 1].height >= 12.0
  }
}

test "random clicking and typing never breaks the page" {
  set_time_limit(5m)
  busy_week().run_random_steps(150)
}

test "every form asks before a reload loses what's typed, and only then" {
  set_time_limit(120s)
  (opener, field, save) = each(
    ("", "Permit number", "Start the log"),
    ("Settings", "Permit number", "Save settings"),
    ("Edit Dec 21, 9:00 AM", "Notes", "Save drive"),
  )
  (is_typed, is_saved) = each((false, false), (true, false), (true, true))
  tab = if opener.is_empty() { open_page() } else { start_log() }
  if not opener.is_empty() {
    log_drive(tab, 21, "09:00", "09:30")
    tab.click("Drives")
    tab.click(opener)
  } else if is_saved {
    fill_first_form(tab)
  }

  if is_typed { tab.type(field, " X1 ") }
  if is_saved { tab.click(save) }
  wait(1s)
  tab.reload()
  expect tab.browser_messages().has("Leave site?") == (is_typed and not is_saved)
}
