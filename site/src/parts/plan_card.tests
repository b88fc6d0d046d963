import time { Date }
import ../rules/examples { WorldClocks, new_york }
import ../rules/sun { is_dark }

with Intl = WorldClocks {}

// In June, Anchorage's daylight can last past midnight, and Fairbanks has only minutes of night
// hours.
const anchorage = Place {
  name: "Anchorage",
  latitude: 61.22,
  longitude: -149.9,
  zone: "America/Anchorage",
}

const fairbanks = Place { ..anchorage, name: "Fairbanks", latitude: 64.84, longitude: -147.72 }

fn stamp_at(place: Place, at: Int) -> Stamp {
  clocks.stamp(Moment.epoch() + 1m * at, place.zone) else panic("an unknown zone")
}

// Walks on from now, to see when the dark next begins today.
fn next_dusk(place: Place, rule: NightRule, now: Stamp) -> Text? {
  for at in now.at + 1..now.at + minutes_per_day {
    if is_dark(place, rule, at) and not is_dark(place, rule, at - 1) {
      dusk = stamp_at(place, at)
      return if dusk.day() == now.day() { locale.time(dusk.time()) } else { none }
    }
  }

  none
}

test "the advice says that it's dark just while the sun is down, and names the right times" (
  town: u8,
  day: u16,
  minutes: u16,
  rule: NightRule,
  is_at_night: Bool,
) {
  place = [anchorage, fairbanks, new_york][town % 3]
  first_day = Date { year: 2027, month: 1, day: 1 }.day_number()
  now = stamp_at(place, (first_day + day % 3650) * minutes_per_day + minutes)
  (light, night_hours) = advise(place, rule, now, is_at_night).cut_text(" Night hours begin")

  expect light.starts_with("It's dark") == is_dark(place, :sunset, now.at)
  if not light.starts_with("It's dark") {
    expect light == match next_dusk(place, :sunset, now) {
      none => "It's still light at midnight today."
      some(sunset) if is_at_night => "Set out after {sunset}, when the sun sets."
      some(sunset) => "Be back by {sunset}, when the sun sets."
    }
  }

  begins = if is_at_night and rule != :sunset { next_dusk(place, rule, now) } else { none }
  again = if is_dark(place, rule, now.at) { " again" } else { "" }
  expect night_hours.map(it => "{it}") == begins.map(it => "{again} at {it}.")
}

test "night hours that last only a few minutes are still named" {
  midnight = Date { year: 2027, month: 6, day: 21 }.day_number() * minutes_per_day + 8 * 60
  expect advise(fairbanks, :hour, stamp_at(fairbanks, midnight + 60), true)
    == "It's dark now. Night hours begin at 1:48 AM."
}
