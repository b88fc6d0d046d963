// One supervised drive, as the family logged it.
import json { Json }
import ./conditions { Condition }
import ./moments { Minute, Offset, Stamp, is_in_day, minutes_per_day }
import ./sun { Place }

// Mixing up AM and PM adds twelve hours to a drive, so this limit catches every such slip.
pub const max_length = 12 * 60

// `met` has the roads, weather, traffic and maneuvers. The light isn't logged, since the sun gives
// it. `helped` has whatever the supervisor had to help with, which may include the darkness.
pub data Drive {
  key id: Text,
  start: Stamp,
  end: Stamp,
  clock_change: Minute? = none,  // The first minute with the end's offset, if that's another.
  place: Place,
  met: List<Condition>,
  helped: List<Condition> = [],
  supervisor: Text = "",
  notes: Text = "",
} where start.at < end.at <= start.at + max_length

pub Drive is Json

pub fn Drive.length(self) -> Int { @end.at - @start.at }

pub fn Drive.offset_at(self, minute: Int) -> Offset {
  if @clock_change is some(change) and minute >= change { @end.offset } else { @start.offset }
}

// The calendar day of one of the drive's minutes, by what the clocks then showed.
pub fn Drive.day_of(self, minute: Int) -> Int {
  claim is_in_day(minute, @offset_at(minute), result)

  (minute + @offset_at(minute)).floor_div(minutes_per_day)
}

pub fn Drive.has_minute(self, minute: Int) -> Bool { @start.at <= minute < @end.at }

// One drive may begin in the very minute that another ends.
pub fn Drive.overlaps(self, other: Drive) -> Bool {
  claim result == any minute: Int { @has_minute(minute) and other.has_minute(minute) }
  claim result == (@start.at < other.end.at and other.start.at < @end.at)

  @has_minute(other.start.at) or other.has_minute(@start.at)
}

pub fn Drive.had_bad_weather(self) -> Bool { @met.any(it => it.is_bad_weather()) }
