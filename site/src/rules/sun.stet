// Where the sun is, which is how the log tells daylight from darkness.
import ./moments { minutes_per_day }

pub type Latitude = F64 where -90.0 <= it <= 90.0, "A latitude is from -90 to 90."
pub type Longitude = F64 where -180.0 <= it <= 180.0, "A longitude is from -180 to 180."

// North and east are positive. `zone` names a time zone, such as "America/Chicago".
pub data Place { name: Text, latitude: Latitude, longitude: Longitude, zone: Text }

// Licensing offices disagree about when night begins. `margin` is how many minutes after sunset,
// and before sunrise, still count as day.
pub table NightRule | margin: Int | label: Str {
  sunset            | 0           | "from sunset to sunrise"
  half_hour         | 30          | "from 30 minutes after sunset to 30 minutes before sunrise"
  hour              | 60          | "from an hour after sunset to an hour before sunrise"
}

// At sunset the sun's center is this many degrees below the horizon, since the air bends its light.
const sunset_depth = 0.833

// Noon on January 1, 2000, from which the formulas count, in days since 1970.
const almanac_epoch = 10_957.5

// `hour_angle` is how far the sun is past its noon, and `declination` how far north of the equator.
data Position { hour_angle: F64, declination: F64 }

// Where the sun is in the middle of a minute, in radians. These are the Astronomical Almanac's
// low-precision formulas, with angles in degrees until they're converted.
fn position(place: Place, minute: Int) -> Position {
  days = (F64(minute) + 0.5) / F64(minutes_per_day) - almanac_epoch
  anomaly = radians(357.529 + 0.98560028 * days)
  mean_longitude = 280.459 + 0.98564736 * days
  longitude = radians(mean_longitude + 1.915 * anomaly.sin() + 0.020 * (2.0 * anomaly).sin())
  tilt = radians(23.439 - 0.00000036 * days)

  right_ascension = (tilt.cos() * longitude.sin()).atan2(longitude.cos())
  declination = (tilt.sin() * longitude.sin()).asin()
  hour_angle = radians(280.46062 + 360.98564737 * days + place.longitude) - right_ascension
  Position { hour_angle, declination }
}

// Whether any of the sun shows.
fn is_sun_up(place: Place, minute: Int) -> Bool {
  Position { hour_angle, declination } = position(place, minute)
  latitude = place.latitude.to_radians()
  height =
    latitude.sin() * declination.sin() + latitude.cos() * declination.cos() * hour_angle.cos()
  height > -radians(sunset_depth).sin()
}

fn radians(degrees: F64) -> F64 { degrees.floor_mod(360.0).to_radians() }

// Asking about each minute, and not for a time of sunset, also works where the sun doesn't set.
// Within the margin, the sun is highest at one of the ends or at its noon.
pub fn is_dark(place: Place, rule: NightRule, minute: Int) -> Bool {
  if rule.margin == 0 { return not is_sun_up(place, minute) }
  if is_sun_up(place, minute - rule.margin) or is_sun_up(place, minute + rule.margin) {
    return false
  }

  // The sun moves a degree in four minutes.
  to_noon = (180.0 - position(place, minute).hour_angle.to_degrees()).floor_mod(360.0) - 180.0
  nearest = (to_noon * 4.0).round().to_int_clamped(-rule.margin, rule.margin)
  not is_sun_up(place, minute + nearest)
}

// A stretch of one day, in minutes after midnight. It includes `from` and leaves out `to`.
pub data Span { from: Int, to: Int }

// Minutes that divide a day evenly.
pub type Step = Int where it >= 1 and minutes_per_day % it == 0

// The daylight in the 24 hours after `midnight`, for showing. To be quick it only looks closely at
// the steps in which the light changes, and so can miss a day or a night that's shorter than a
// step.
pub fn daylight(place: Place, rule: NightRule, midnight: Int, step: Step = 30) -> List<Span> {
  var spans = List<Span>(), from = 0
  var was_dark = is_dark(place, rule, midnight)
  for sample in step..=minutes_per_day by step {
    if is_dark(place, rule, midnight + sample) == was_dark { continue }

    var minute = sample - step + 1
    while is_dark(place, rule, midnight + minute) == was_dark { minute += 1 }
    if was_dark { from = minute } else { spans.push(Span { from, to: minute }) }
    was_dark = not was_dark
  }

  if not was_dark and from < minutes_per_day { spans.push(Span { from, to: minutes_per_day }) }
  spans
}
