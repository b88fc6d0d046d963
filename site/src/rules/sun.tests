import time { Date }

fn daylight_at(
  latitude: Latitude,
  longitude: Longitude,
  date: Str,
  utc_hours: Int,
  rule: NightRule = :sunset,
) -> List<Span> {
  day = Date.parse(date) else panic("not a date")
  place = Place { name: "", latitude, longitude, zone: "" }
  daylight(place, rule, day.day_number() * minutes_per_day - utc_hours * 60)
}

// Almanacs round to the minute, and so does the log, so they may differ by one.
fn is_about(spans: [Span], sunrise: (Int, Int), sunset: (Int, Int)) -> Bool {
  [span] = spans else return false
  (span.from - (sunrise.0 * 60 + sunrise.1)).abs() <= 1
    and (span.to - (sunset.0 * 60 + sunset.1)).abs() <= 1
}

test "sunrise and sunset at the solstices match the almanac in London, New York and Sydney" {
  expect is_about(daylight_at(51.51, -0.13, "2026-06-21", 1), (4, 43), (21, 21))
  expect is_about(daylight_at(51.51, -0.13, "2026-12-21", 0), (8, 4), (15, 53))
  expect is_about(daylight_at(40.71, -74.01, "2026-06-21", -4), (5, 25), (20, 31))
  expect is_about(daylight_at(40.71, -74.01, "2026-12-21", -5), (7, 17), (16, 32))
  expect is_about(daylight_at(-33.87, 151.21, "2026-06-21", 10), (7, 0), (16, 54))
  expect is_about(daylight_at(-33.87, 151.21, "2026-12-21", 11), (5, 41), (20, 5))
}

test "a margin lengthens the day at both ends" {
  expect is_about(daylight_at(40.71, -74.01, "2026-12-21", -5, rule: :half_hour), (6, 47), (17, 2))
  expect is_about(daylight_at(40.71, -74.01, "2026-12-21", -5, rule: :hour), (6, 17), (17, 32))
}

test "Tromsø has no night in June and no day in December" {
  expect daylight_at(69.65, 18.96, "2026-06-21", 2) == [Span { from: 0, to: 1440 }]
  expect daylight_at(69.65, 18.96, "2026-12-21", 1).is_empty()
}

test "on Tromsø's last day of sun, the margins join its 23 minutes to make one day" {
  expect daylight_at(69.65, 18.96, "2026-11-27", 1) == [Span { from: 680, to: 703 }]
  expect daylight_at(69.65, 18.96, "2026-11-27", 1, rule: :hour) == [Span { from: 620, to: 763 }]
}

test "the daylight that's shown agrees with each minute's light" (day: u16, rule: NightRule) {
  place = Place { name: "Anchorage", latitude: 61.22, longitude: -149.9, zone: "" }
  midnight = Int(day) * minutes_per_day + 8 * 60
  spans = daylight(place, rule, midnight)
  for minute in 0..minutes_per_day {
    expect spans.any(span => span.from <= minute < span.to)
      != is_dark(place, rule, midnight + minute)
  }
}

// It tries the days that are shorter than four hours, at the hours around noon.
test "a minute is dark just when the sun is down for the whole margin on each side of it" {
  set_time_limit(120s)
  latitude: Latitude = each(-77.85, 67.0, 68.35, 69.65, 71.29, 74.7, 78.22)
  place = Place { name: "", latitude, longitude: 0.0, zone: "" }
  first_day = Date { year: 2027, month: 1, day: 1 }.day_number()
  var short_days = 0
  for day in first_day..first_day + 730 {
    noon = day * minutes_per_day + 720
    if is_sun_up(place, noon - 120) { continue }
    up = List.filled_by(480, i => noon - 240 + i).filter(minute => is_sun_up(place, minute))
    if up.is_empty() { continue }

    short_days += 1
    for rule in NightRule.all {
      for minute in noon - 180..noon + 180 {
        expect is_dark(place, rule, minute) == up.all(it => (it - minute).abs() > rule.margin)
      }
    }
  }

  expect short_days > 0
}
