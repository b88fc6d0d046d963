// The log counts time in whole minutes, so that nothing is ever rounded.
import time { Date, TimeOfDay }

pub const minutes_per_day = 1440

// Minutes since 1970 began in UTC. The limits keep every date within what time.Date can hold.
pub type Minute = Int where 0 <= it <= 4_000_000_000

// How many minutes the local clocks are ahead of UTC.
pub type Offset = Int where -minutes_per_day < it < minutes_per_day

// A moment, and what the local clocks made of it. Lengths and overlaps go by `at`, so they stay
// right on the nights when the clocks change.
pub data Stamp { at: Minute, offset: Offset }

pub fn Stamp.moment(self) -> Moment { Moment.epoch() + 1m * @at }

// The local calendar day, as a count of days since 1970.
pub fn Stamp.day(self) -> Int {
  claim is_in_day(@at, @offset, result)

  (@at + @offset).floor_div(minutes_per_day)
}

// Whether a clock with this offset has reached the day's midnight at that minute, and not the next.
pub spec fn is_in_day(minute: Int, offset: Int, day: Int) -> Bool {
  day * 24 * 60 <= minute + offset < (day + 1) * 24 * 60
}

pub fn Stamp.minute_of_day(self) -> Int { (@at + @offset).floor_mod(minutes_per_day) }

pub fn Stamp.date(self) -> Date {
  claim is_in_day(@at, @offset, result.day_number())

  Date.from_day_number(@day())
}

pub fn Stamp.time(self) -> TimeOfDay { time_of(@minute_of_day()) }

// What a clock shows this many minutes after midnight.
pub fn time_of(minutes: Int) -> TimeOfDay {
  minute = minutes.floor_mod(minutes_per_day)
  TimeOfDay.of(minute / 60, minute % 60, 0) else panic("every minute of a day is a time")
}

test "a stamp west of Greenwich can still be in the day before" {
  stamp = Stamp { at: 10 * minutes_per_day + 90, offset: -300 }
  expect "{stamp.date()}" == "1970-01-10"
  expect stamp.time() == TimeOfDay.of(20, 30, 0)
}
