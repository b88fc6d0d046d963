import test_tabs { css, role }
import ./family { busy_week, open_page }

with test_tabs

test "every screen fits a phone" {
  set_time_limit(120s)
  tab = open_page()
  tab.resize(360, 740)
  expect not tab.overflows_horizontally(css("html"))
  tab.click("Look around a sample log")
  for item in Screen.all {
    tab.click(role(:link, item.label))
    expect not tab.overflows_horizontally(css("html"))
  }
}

test "random clicking and typing never breaks the page" {
  set_time_limit(5m)
  busy_week().run_random_steps(150)
}
