import test_tabs { css }
import ../family { fill_drive, start_log }

with test_tabs

test "coordinates that have lost their minus sign don't turn noon into night" {
  tab = start_log(zone: "America/New_York")
  fill_drive(tab, 21, "11:00", "13:00")
  tab.type("Near", "44.48, 73.21")
  expect tab.texts(css(".preview p")) == ["Pick the town that the drive was near."]
  tab.type("Near", "44.48, -73.21")
  expect tab.texts(css(".preview p")) == ["2 h = 2 h of daylight + 0 min of night"]
}
