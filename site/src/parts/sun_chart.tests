import test_tabs { css }
import ../family { log_drive, start_log }

test "each leg is drawn on its day and at its time, over that day's light" with test_tabs {
  tab = start_log()
  log_drive(tab, 21, "16:00", "17:15")
  log_drive(tab, 22, "23:30", "00:10")
  expect tab.texts(css(".dates span")) == ["Nov 26", "Dec 9", "Dec 23"]
  expect tab.count(css(".bar")) == 4 and tab.count(css(".bar.at-night")) == 3
  for path in ["M25.5 960v32", "M25.5 992v43", "M26.5 1410v30", "M27.5 0v10"] {
    expect tab.count(css(".bar[d='{path}']")) == 1
  }

  // On December 21, the sun is up from 7:16 to 16:32.
  expect tab.count(css(".daylight[d*='M25 436h1V992']")) == 1
}
