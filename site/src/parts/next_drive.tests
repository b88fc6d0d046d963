import clock { FakeClock }
import test_tabs { BrowserTab, css, role, wait }
import ../family { busy_week, log_drive, log_june, set_night_rule, start_log, usual_log }
import ../rules/conditions { Kind }

with test_tabs

fn planned(tab: BrowserTab) -> List<Text> { tab.texts(css(".plan .tag")) }

test "suggestions begin after the first drive, and mind the sunset and the cap" {
  tab = start_log(cap: "60")
  expect tab.has_text(css(".next-drive"), "once the first drive is logged")
  log_drive(tab, 22, "09:00", "09:45", picks: ["Parking lot"])
  log_drive(tab, 23, "09:00", "09:20", picks: ["Parking lot"])
  expect planned(tab) == ["Parking lot", "Daylight", "Dry", "Light traffic", "Smooth stops"]
  expect tab.texts(css(".plan .new")) == ["Smooth stops"]
  expect tab.texts(css(".timing"))
    == ["Be back by 4:33 PM, when the sun sets. Today's cap has 40 min left."]
  tab.click("Another idea")
  expect tab.texts(css(".plan .new")) == ["Side streets"]
  tab.type("Weather outside", "Weather: Rain")
  expect tab.is_visible("Leave rain for later, and get used to side streets first.")
}

test "a page that's left open follows the clock" {
  tab = start_log(cap: "60")
  log_drive(tab, 23, "09:00", "09:20")
  wait(5h)
  expect tab.has_text(css(".timing"), "It's dark now, so save this for daylight.")
  wait(8h)
  expect tab.has_text(css(".timing"), "Today's cap has 1 h left.")
}

// It's 6:30 AM, and the sun rises at 7:18.
test "a drive for daylight isn't offered for the dark before dawn" {
  tab = start_log()
  log_drive(tab, 23, "09:00", "09:20")
  wait(18h + 30m)
  expect planned(tab).has("Daylight")
  expect tab.texts(css(".timing")) == ["It's dark now, so save this for daylight."]
  wait(1h)
  expect tab.texts(css(".timing")) == ["Be back by 4:33 PM, when the sun sets."]
}

fn advice_for(tab: BrowserTab, square: Str) -> Text {
  tab.click(square)
  advice = tab.texts(css(".timing"))[0]
  tab.click("Close")
  advice
}

// 3 AM on January 9, 2027, when the sun rises at 7:20 and sets at 4:47.
const january_ninth = "2027-01-09T08:00:00Z"

test "advice goes by the real sun, and names the later start of night hours"
    with Clock = FakeClock { ms: 1_799_481_600_000 } {
  set_time_limit(120s)
  tab = start_log(at: january_ninth)
  set_night_rule(tab, :hour)
  log_drive(tab, 8, "10:00", "10:30", month: 1)
  tab.click("Skills")
  tab.click(role(:tab, "Roads"))
  too_dark = "It's dark now, so save this for daylight."
  for (later, by_day, by_night) in [
    (0m, too_dark, "It's dark now. Night hours begin again at 5:47 PM."),  // 3 AM
    (3h + 45m, too_dark, "It's dark now. Night hours begin at 5:47 PM."),  // 6:45 AM
    (
      5h + 15m,  // Noon
      "Be back by 4:47 PM, when the sun sets.",
      "Set out after 4:47 PM, when the sun sets. Night hours begin at 5:47 PM.",
    ),
    (5h + 15m, too_dark, "It's dark now. Night hours begin at 5:47 PM."),  // 5:15 PM
    (1h, too_dark, "It's dark now."),                                      // 6:15 PM
  ] {
    wait(later)
    expect advice_for(tab, "Side streets + daylight: Managed alone") == by_day
    expect advice_for(tab, "Side streets + darkness: Not met yet") == by_night
  }
}

test "unfamiliar weather is the one new thing" {
  tab = busy_week()
  tab.type("Weather outside", "Weather: Rain")
  expect tab.texts(css(".plan .new")) == ["Merging"] and tab.count(css(".drop")) > 0
  tab.type("Weather outside", "Weather: Fog")
  expect planned(tab) == ["Side streets", "Daylight", "Fog", "Light traffic", "Reversing"]
  expect not tab.is_visible("Another idea") and tab.count(css(".drop")) == 0
}

test "logging a suggestion without help moves on to the next" {
  tab = busy_week()
  expect tab.has_text(css(".plan"), "Help was needed with merging last time.")
  tab.click("Log this drive")
  expect tab.texts(css("dialog [aria-pressed=true]"))
    == ["Main roads", "Dry", "Light traffic", "Merging"]
  tab.type("Start", "10:00")
  tab.type("End", "10:30")
  tab.click("Save drive")
  expect tab.texts(css(".plan h3")) == ["Parking lot"]
}

test "rain is offered on the main roads, if heavy traffic is all that she knows" {
  tab = start_log()
  picks = ["Side streets", "Main roads", "Intersections", "Heavy traffic"]
  log_drive(tab, 22, "10:00", "10:30", picks: picks)
  tab.type("Weather outside", "Weather: Rain")
  expect planned(tab) == ["Main roads", "Daylight", "Rain", "Heavy traffic", "Intersections"]
  expect tab.texts(css(".plan .new")) == ["Rain"]
  tab.click("Log this drive")
  expect tab.texts(css("dialog [aria-pressed=true]"))
    == ["Main roads", "Rain", "Heavy traffic", "Intersections"]
}

test "no drive is offered while every road would be a second new thing" {
  tab = start_log()
  log_drive(tab, 22, "10:00", "10:30", picks: ["Side streets", "Rain", "Help with side streets"])
  expect tab.texts(css(".next-drive .empty")) == [
    "No drive in this weather adds just one new thing. Try other weather, or look under Skills.",
  ]
  tab.type("Weather outside", "Weather: Rain")
  expect tab.texts(css(".plan .new")) == ["Side streets"]
}

// Each drive runs through sunset, so that it has both lights.
test "a weather is called complete only once its last combination has been managed" {
  set_time_limit(120s)
  everything = (Kind.road.conditions() + Kind.maneuver.conditions()).map(it => it.label)
  tab = start_log()
  for day, weather in ["Rain", "Fog", "Snow or ice"] {
    log_drive(tab, day + 1, "16:00", "17:00", picks: ["Side streets", weather])
  }

  log_drive(tab, 20, "16:00", "17:00", picks: everything)
  expect tab.texts(css(".plan .new")) == ["Heavy traffic"]
  log_drive(tab, 21, "16:00", "17:00", picks: everything + ["Heavy traffic"])
  expect tab.texts(css(".next-drive .empty"))
    == ["Every combination in this weather has been managed without help."]
  tab.type("Weather outside", "Weather: Fog")
  expect planned(tab).has("Fog") and tab.count(css(".plan .new")) == 0
}

// The new thing in each of the ideas for this weather.
fn ideas(tab: BrowserTab, weather: Str) -> List<Text> {
  tab.click("Progress")
  tab.type("Weather outside", "Weather: {weather}")
  var found = List<Text>()
  while tab.texts(css(".plan h3")) is [aim] and not found.has(aim) {
    found.push(aim)
    if tab.is_visible("Another idea") { tab.click("Another idea") }
  }

  found
}

// The new thing in the drive that a square among the roads offers.
fn new_for_square(tab: BrowserTab, square: Str) -> List<Text> {
  tab.click("Skills")
  tab.click(role(:tab, "Roads"))
  tab.click("{square}: Not met yet")
  new = tab.texts(css(".plan .new"))
  tab.click("Close")
  new
}

test "main roads wait until she has managed a road other than a parking lot" {
  set_time_limit(120s)
  tab = usual_log()
  log_june(tab, 1, picks: [
    "Parking lot", "Smooth stops", "Reversing", "Bay parking", "Intersections",
  ])
  expect ideas(tab, "Dry") == ["Side streets", "Three-point turn", "Parallel parking"]
  expect new_for_square(tab, "Main roads + daylight") == ["Side streets"]
  log_june(tab, 2, picks: ["Side streets", "Help with side streets"])
  expect new_for_square(tab, "Main roads + daylight") == ["Side streets"]
  log_june(tab, 3)
  expect new_for_square(tab, "Main roads + daylight") == ["Main roads"]
}

test "merging in a parking lot doesn't ready her for the highway" {
  set_time_limit(120s)
  tab = usual_log()
  log_june(tab, 1, picks: ["Parking lot", "Merging"])
  expect ideas(tab, "Dry")
    == ["Smooth stops", "Side streets", "Reversing", "Bay parking", "Three-point turn"]
  expect new_for_square(tab, "Highway + daylight") == ["Side streets"]
}

test "merging in a parking lot counts for as long as she handles another road" {
  set_time_limit(120s)
  tab = usual_log()
  log_june(tab, 1, picks: ["Parking lot", "Merging"])
  log_june(tab, 2)
  expect new_for_square(tab, "Highway + daylight") == ["Highway"]
  log_june(tab, 3, picks: ["Side streets", "Help with side streets"])
  expect new_for_square(tab, "Highway + daylight") == ["Side streets"]
}

test "rain in a parking lot doesn't ready her for fog or snow" {
  set_time_limit(120s)
  tab = usual_log()
  log_june(tab, 1, picks: ["Parking lot", "Rain"])
  expect ideas(tab, "Fog").is_empty()
  expect tab.is_visible("Leave fog for later, and get used to side streets first.")
  expect ideas(tab, "Snow or ice").is_empty() and ideas(tab, "Rain").has("Side streets")
  log_june(tab, 2, picks: ["Side streets", "Rain"])
  expect ideas(tab, "Fog") == ["Fog"] and ideas(tab, "Snow or ice") == ["Snow or ice"]
}
