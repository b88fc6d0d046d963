import ./examples { drive_on }
import ./ledger { tally }

fn example() -> Progress {
  drives = [
    drive_on(20, "09:00", 200, met: [:highway, :rain]),
    drive_on(21, "16:00", 45),
    drive_on(22, "20:00", 30, met: [:highway, :snow]),
    drive_on(22, "20:10", 30),
  ]
  Progress.of(tally(drives, :sunset, 180), Requirements {
    total_hours: 4,
    night_hours: 2,
    bad_weather_hours: 1,
  })
}

test "only credited time counts toward each goal" {
  expect example().goals().map(it => (it.earned, it.needed))
    == [(225, 240), (212, 0), (13, 120), (180, 60)]
}

test "missing night hours hold the journey back, however near the total is" {
  expect example().minutes_left() == 107
  expect example().journey().percent() == 55
}

test "the weekly pace rounds up, and never asks for more than is left" {
  today = Date { year: 2027, month: 1, day: 10 }
  expect example().weekly_minutes(today, today.with_day(23)) == 54
  expect example().weekly_minutes(today, today) == 107
  expect example().weekly_minutes(today, today.with_day(9)) is none
}
