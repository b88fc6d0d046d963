// Converts between moments and what a town's clocks show. The browser knows the time zones.
import locale
import time { Date, TimeOfDay }
import ./moments { Minute, Offset, Stamp }
import ./sun { NightRule, Place, Span, Step }

const ms_per_minute = 60_000

// Returns none for a zone that the browser doesn't know, or a moment before 1970.
pub fn stamp(moment: Moment, zone: Str) -> Stamp? {
  offset = try locale.utc_offset(moment, zone: zone)
  Stamp {
    at: try Minute.of(moment.ms().floor_div(ms_per_minute)),
    offset: try Offset.of(offset.ms() / ms_per_minute),
  }
}

// An empty name would mean whichever zone the device is in.
pub fn is_zone(name: Str) -> Bool {
  not name.is_empty() and locale.utc_offset(Moment.epoch(), zone: name) is not none
}

// Whether a stamp from a file can be honest. Browsers disagree by an hour for a while after a law
// changes the clocks, which mustn't cost a drive.
pub fn is_plausible(claimed: Stamp, zone: Str) -> Bool {
  if not is_zone(zone) { return false }
  actual = stamp(claimed.moment(), zone) else return false
  (actual.offset - claimed.offset).abs() <= 60
}

// Whether a place can be in its zone. No clock is four hours from the sun, though those of western
// Alaska and China are over three.
pub fn suits_its_zone(place: Place, now: Moment) -> Bool {
  clock = stamp(now, place.zone) else return false
  sun_offset = place.longitude * 4.0
  apart = (F64(clock.offset) - sun_offset).floor_mod(1440.0)
  min(apart, 1440.0 - apart) < 4.0 * 60.0
}

// The moments at which the clocks show this time. There are two in the hour when they go back, and
// none in the hour that they skip.
pub fn readings(date: Date, clock: TimeOfDay, zone: Str) -> List<Stamp> {
  wall = date.at(clock)
  var found = List<Stamp>()
  for nearby in [wall - 24h, wall + 24h] {
    offset = locale.utc_offset(nearby, zone: zone) else continue
    reading = stamp(wall - offset, zone) else continue
    if reading.offset * ms_per_minute == offset.ms() and not found.has(reading) {
      found.push(reading)
    }
  }

  found
}

// The minute in which the clocks changed, if they did so between two stamps that are close
// together.
pub fn change_between(start: Stamp, end: Stamp, zone: Str) -> Minute? {
  if start.offset == end.offset { return none }
  for at in start.at..end.at {
    if stamp(Stamp { ..start, at }.moment(), zone)?.offset == end.offset { return at }
  }

  end.at
}

// A day's daylight, by what the clocks show after any change in the night.
pub fn daylight_on(date: Date, place: Place, rule: NightRule, step: Step = 30) -> List<Span> {
  noon = readings(date, moments.time_of(12 * 60), place.zone).first() else return []
  sun.daylight(place, rule, noon.at - noon.minute_of_day(), step: step)
}
