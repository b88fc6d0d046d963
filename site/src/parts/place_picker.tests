import test_tabs { css }
import ../family { fill_drive, open_page, start_log }

with test_tabs

test "coordinates that have lost their minus sign don't turn noon into night" {
  tab = start_log(zone: "America/New_York")
  fill_drive(tab, 21, "11:00", "13:00")
  tab.type("Near", "44.48, 73.21")
  expect tab.texts(css(".preview p")) == ["Pick the town that the drive was near."]
  expect tab.is_visible(too_far)
  tab.type("Near", "44.48, -73.21")
  expect tab.texts(css(".preview p")) == ["2 h = 2 h of daylight + 0 min of night"]
}

// At the equinox, midday is light everywhere that people live.
test "no place that's typed or located makes midday dark, and the device's own is accepted" {
  set_time_limit(120s)
  (zone, own) = each(("America/Los_Angeles", -120), ("UTC", 0), ("Pacific/Auckland", 180))
  is_located = each(false, true)
  tab = start_log(zone: zone)
  tab.set_allowed(:geolocation, true)
  fill_drive(tab, 20, "11:00", "13:00", month: 3)
  for longitude in -180..=180 by 30 {
    if is_located {
      tab.type("Near", "")
      tab.set_position(40.0, F64(longitude))
      tab.click("Locate me")
    } else {
      tab.type("Near", "40, {longitude}")
    }

    shown = tab.texts(css(".preview p"))[0]
    if shown == "Pick the town that the drive was near." {
      expect (longitude - own).floor_mod(360) is 60..=300
    } else {
      expect shown == "2 h = 2 h of daylight + 0 min of night"
    }
  }
}

test "Locate me fills in the place, unless the device's clock can't be that place's" {
  (zone, expected) = each(("America/New_York", "44.48, -73.21"), ("UTC", ""))
  tab = open_page(zone: zone)
  tab.set_allowed(:geolocation, true)
  tab.set_position(44.4759, -73.2121)
  tab.click("Locate me")
  expect tab.value("Home town") == expected
  expect tab.is_visible("This device's time zone doesn't match where it is. Type a city instead.")
    == expected.is_empty()
}

test "a field that says York doesn't stand for New York" {
  tab = open_page()
  tab.type("Home town", "York")
  tab.press("tab")
  expect tab.value("Home town") == "New York, NY"
}

test "once the field is left, it shows the place that will be saved" {
  set_time_limit(120s)
  typed = each("Washington", "ringf", "montreal", "51.5074,-0.1278")
  tab = start_log()
  fill_drive(tab, 21, "09:00", "09:30")
  tab.type("Near", typed)
  tab.click("Notes")
  shown = tab.value("Near")
  tab.click("Save drive")
  tab.click("Drives")
  tab.click("Edit Dec 21, 9:00 AM")
  expect tab.value("Near") == shown
}
