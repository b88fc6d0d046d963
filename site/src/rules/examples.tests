// Drives for the rules' tests. They're in New York in December 2026, when the sun rises at 7:17
// and sets at 16:32 on the 21st.
import messages { Intl }
import time { Date, TimeOfDay }
import tzdata
import ./conditions { Condition }
import ./drive { Drive }
import ./ledger { Line, tally }
import ./moments { Stamp }
import ./sun { Place }

pub const new_york = Place {
  name: "New York",
  latitude: 40.71,
  longitude: -74.01,
  zone: "America/New_York",
}

pub fn december(day: Int) -> Int {
  Date { year: 2026, month: 12, day: 1 }.day_number() + day - 1
}

pub fn drive_on(
  day: Int,
  from: Str,
  minutes: Int,
  met: List<Condition> = [:side_streets, :dry, :light_traffic],
  helped: List<Condition> = [],
) -> Drive {
  clock = TimeOfDay.parse(from) else panic("not a time")
  at = december(day) * 1440 + clock.hour * 60 + clock.minute + 300
  Drive {
    id: "{day} {from}",
    start: Stamp { at, offset: -300 },
    end: Stamp { at: at + minutes, offset: -300 },
    place: new_york,
    met,
    helped,
  }
}

// Another drive, at the same time of day.
pub fn days_later(drive: Drive, days: Int) -> Drive {
  Drive {
    ..drive,
    id: "{days} days later",
    start: Stamp { ..drive.start, at: drive.start.at + days * 1440 },
    end: Stamp { ..drive.end, at: drive.end.at + days * 1440 },
  }
}

// With night from sunset to sunrise, and no cap.
pub fn lines_of(drives: [Drive]) -> List<Line> { tally(drives, :sunset, 1440) }

// Stands in for a browser's knowledge of the time zones.
pub data WorldClocks {}

pub WorldClocks is Intl {
  forward format, format_parts, translate, format_number, format_relative_time
  forward format_list, zone_name, first_weekday, decimal_mark, date_order, ranks
  forward language_tag, language_prefix

  fn format_moment(
    self,
    at: Moment,
    date: messages.DateStyle?,
    clock: messages.TimeStyle?,
    zone: messages.Zone,
  ) -> Text? {
    with Intl = messages.English {} { Intl.format_moment(at, date, clock, zone) }
  }

  fn utc_offset_seconds(self, at: Moment, zone: messages.Zone) -> Int? {
    :named(name) = zone else return none
    (try tzdata.load(name)).offset_at(at).seconds
  }
}
