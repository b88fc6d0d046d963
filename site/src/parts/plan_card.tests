import messages
import ../rules/sun { NightRule, Place, daylight, is_dark }

with Intl = messages.English {}

// In June, Anchorage's daylight can last past midnight.
test "the advice says that it's dark just while the sun is down" (
  day: u16,
  minutes: u16,
  rule: NightRule,
  is_at_night: Bool,
) {
  place = Place { name: "Anchorage", latitude: 61.22, longitude: -149.9, zone: "" }
  (midnight, minute) = (Int(day) * minutes_per_day + 8 * 60, Int(minutes) % minutes_per_day)
  advice = describe_light(daylight(place, rule, midnight), is_at_night, minute)
  expect advice.starts_with("It's dark") == is_dark(place, :sunset, midnight + minute)

  // Any time that it names is that of the next darkness.
  if advice.ends_with("when night begins.") {
    var dusk = minute
    while not is_dark(place, :sunset, midnight + dusk) { dusk += 1 }
    expect advice.contains(" {locale.time(time_of(dusk))}, ")
  }
}
