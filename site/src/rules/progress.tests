import ./drive { Drive }
import ./examples { december, drive_on }
import ./ledger { tally }

fn example() -> Progress {
  drives = [
    drive_on(20, "09:00", 200, met: [:highway, :rain]),
    drive_on(21, "16:00", 45),
    drive_on(22, "20:00", 30, met: [:highway, :snow]),
    drive_on(22, "20:10", 30),
  ]
  Progress.of(tally(drives, :sunset, 180), Requirements {
    total_hours: 4,
    night_hours: 2,
    bad_weather_hours: 1,
  })
}

test "only credited time counts toward each goal" {
  expect example().goals().map(it => (it.earned, it.needed))
    == [(225, 240), (212, 0), (13, 120), (180, 60)]
}

test "missing night hours hold the journey back, however near the total is" {
  expect example().minutes_left() == 107
  expect example().journey().percent() == 55
}

test "the weekly pace rounds up, and never asks for more than is left" {
  today = Date { year: 2027, month: 1, day: 10 }
  expect example().weekly_minutes(today, today.with_day(23)) == 54
  expect example().weekly_minutes(today, today) == 107
  expect [15, 16, 17].map(day => example().weekly_minutes(today, today.with_day(day)) else 0)
    == [107, 107, 94]
  expect example().weekly_minutes(today, today.with_day(9)) is none
}

fn date_of(day: Int) -> Date { Date.from_day_number(december(day)) }

// Logs more than the cap on each day from the 21st, and returns the day that ends with none to go.
fn drive_until_done(logged: [Drive], required: Requirements) -> Int {
  var drives: List<Drive> = logged, day = 21
  loop {
    drives.push(drive_on(day, "18:00", required.cap_minutes() + 1))
    lines = tally(drives, :sunset, required.cap_minutes())
    if Progress.of(lines, required).minutes_left() == 0 { return day }
    day += 1
  }
}

type Few = Int where 0 <= it <= 6

// The logged drives are on the mornings of the 20th to the 22nd, and may overlap.
test "the earliest finish is the day when using every cap really finishes" (
  slots: List<(Few, u8)>,
  extra_cap: u8,
  hours: Few,
  night_hours: Few,
  days_ahead: Few,
) {
  cap = 30 + Int(extra_cap)
  required = Requirements { total_hours: hours, night_hours, daily_cap: cap }
  drives = slots.map(((slot, length)) => drive_on(20 + slot % 3, "0{slot + 3}:00", Int(length) + 1))
  lines = tally(drives, :sunset, cap)
  progress = Progress.of(lines, required)
  outlook = progress.outlook(lines, cap, date_of(21), date_of(21 + days_ahead))
  done = drive_until_done(drives, required)
  if done > 21 + days_ahead {
    expect outlook == :capped(date_of(done))
  } else {
    expect outlook is :pace(_)
  }
}

test "the most hours under the smallest cap take centuries" {
  progress = Progress.of([], Requirements { day_hours: 1000, night_hours: 1000 })
  expect progress.outlook([], 1, date_of(21), date_of(21)) == :capped(date_of(21 + 119_999))
  expect progress.outlook([], 1, date_of(21), Date { year: 9999, month: 12, day: 31 }) == :pace(1)
}
