// Counts the credited time against the requirements that the family entered.
import time { Date, days_between }
import ./drive { Drive }
import ./ledger { Line, adds_up_by_days, driven_on, first_day_to_earn, room_through, tally }
import ./legs { day_minutes, night_minutes }
import ./moments { minutes_per_day }
import ./sun { NightRule }

pub type Hours = Int where 0 <= it <= 1000, "Enter whole hours, from 0 to 1000."
pub type Cap = Int where 1 <= it <= minutes_per_day, "Enter from 1 to 1440 minutes."

// The hours by day, at night and in bad weather are part of the total, and 0 means none are needed.
pub data Requirements {
  total_hours: Hours = 50,
  day_hours: Hours = 0,
  night_hours: Hours = 10,
  bad_weather_hours: Hours = 0,
  daily_cap: Cap? = none,
  night_rule: NightRule = :sunset,
  finish_by: Date? = none,
}

pub fn Requirements.cap_minutes(self) -> Size {
  claim if @daily_cap is some(cap) { result == cap } else { result >= 24 * 60 }

  @daily_cap else minutes_per_day
}

pub table Measure | label: Str {
  total           | "Total"
  day             | "Daylight"
  night           | "Night"
  bad_weather     | "Bad weather"
}

// Both amounts are in minutes.
pub data Goal { key measure: Measure, earned: Int, needed: Int }

pub fn Goal.left(self) -> Int {
  claim if @earned >= @needed { result == 0 } else { @earned + result == @needed }

  max(0, @needed - @earned)
}

// It rounds down, so that 100% is never shown early.
pub fn Goal.percent(self) -> Int {
  require @earned >= 0
  claim 0 <= result <= 100 and (result == 100) == (@earned >= @needed)

  if @earned >= @needed { 100 } else { @earned * 100 / @needed }
}

pub data Progress { total: Goal, day: Goal, night: Goal, bad_weather: Goal }

pub fn Progress.of(lines: [Line], required: Requirements) -> Progress {
  // Each goal has just the credit of its own kind, against just the hours that were asked for it.
  claim result.day.earned == lines.sum(line => day_minutes(line.credited))
  claim result.night.earned == lines.sum(line => night_minutes(line.credited))
  claim result.total.earned == result.day.earned + result.night.earned
  claim result.bad_weather.earned
    == lines.sum(line => if line.drive.met.any(it => it is :rain | :fog | :snow) {
      day_minutes(line.credited) + night_minutes(line.credited)
    } else {
      0
    })

  claim result.total.needed == 60 * required.total_hours and result.total.measure == :total
  claim result.day.needed == 60 * required.day_hours and result.day.measure == :day
  claim result.night.needed == 60 * required.night_hours and result.night.measure == :night
  claim result.bad_weather.needed == 60 * required.bad_weather_hours
    and result.bad_weather.measure == :bad_weather

  day = lines.sum(line => line.credit().day)
  night = lines.sum(line => line.credit().night)
  bad_weather =
    lines.sum(line => if line.drive.had_bad_weather() { line.credit().total() } else { 0 })

  Progress {
    total: goal(:total, day + night, required.total_hours),
    day: goal(:day, day, required.day_hours),
    night: goal(:night, night, required.night_hours),
    bad_weather: goal(:bad_weather, bad_weather, required.bad_weather_hours),
  }
}

// The total that's signed for, from the drives' own times. Each day gives its minutes that overlap
// nothing, up to the cap. `first` and `last` are any days that take in all of the driving.
pub proof fn total_is_the_capped_days(
  drives: [Drive],
  required: Requirements,
  first: Int,
  last: Int,
) {
  spec cap = required.cap_minutes()
  spec lines = tally(drives, required.night_rule, cap)

  require every day: Int { first <= day <= last or driven_on(lines, day) == 0 }

  claim Progress.of(lines, required).total.earned
    == range_list(first, last + 1).sum(day => min(cap, driven_on(lines, day)))

  adds_up_by_days(lines, first, last)
}

fn goal(measure: Measure, earned: Int, hours: Hours) -> Goal {
  Goal { measure, earned, needed: hours * 60 }
}

pub fn Progress.goals(self) -> List<Goal> { [@total, @day, @night, @bad_weather] }

// The least driving that could meet every goal. Extra daylight doesn't make up for missing night.
pub fn Progress.minutes_left(self) -> Int {
  claim (result == 0) == @goals().all(it => it.earned >= it.needed)
  claim result >= 0 and @could_finish_in(result)
  claim every fewer in 0..result { not @could_finish_in(fewer) }

  max(max(@total.left(), @bad_weather.left()), @day.left() + @night.left())
}

// Any minute may have bad weather, but none is both day and night.
spec fn Progress.could_finish_in(self, minutes: Int) -> Bool {
  [@total, @day, @night, @bad_weather].all(it => it.earned + minutes >= it.needed)
    and @day.earned + @night.earned + minutes >= @day.needed + @night.needed
}

// The whole way to the license, on which only the time that brings it nearer is progress.
pub fn Progress.journey(self) -> Goal {
  claim (result.earned >= result.needed) == @goals().all(it => it.earned >= it.needed)
  claim if @goals().all(it => it.earned >= 0 and it.needed >= 0) {
    0 <= result.earned <= result.needed
  }

  needed = max(max(@total.needed, @bad_weather.needed), @day.needed + @night.needed)
  Goal { measure: :total, earned: needed - @minutes_left(), needed }
}

// What can be said of a finish date.
pub type Outlook = date_passed | pace(weekly_minutes: Int) | capped(earliest: Date)

pub fn Progress.outlook(
  self,
  lines: [Line],
  daily_cap: Cap?,
  today: Date,
  finish_by: Date,
) -> Outlook {
  spec first = today.day_number()
  spec last = finish_by.day_number()

  claim (result is :date_passed) == (last < first)

  // There's a pace just when the time to go can be earned by the date.
  claim (result is :pace(_))
    == (first <= last and match daily_cap {
      none => true
      some(cap) => room_through(lines, cap, first, last) >= @minutes_left()
    })

  // Keeping to the pace finishes by the date, and a minute a week less wouldn't. With under a week
  // to go, it's all of the time that's left.
  spec days = last - first + 1
  claim if result is :pace(weekly) and days >= 7 {
    (weekly - 1) * days < 7 * @minutes_left() <= weekly * days
  }

  claim if result is :pace(weekly) and days < 7 { weekly == @minutes_left() }

  // Nobody with time to go is told to drive nothing, or more than that time.
  claim if result is :pace(weekly) and @minutes_left() > 0 { 1 <= weekly <= @minutes_left() }

  // Nobody is told to drive more in a week than a week can earn.
  claim if result is :pace(weekly) and daily_cap is some(cap) { weekly <= 7 * cap }

  // The earliest finish can be reached under the cap, and no earlier day can.
  claim if result is :capped(earliest) and daily_cap is some(cap) {
    earliest.day_number() > last
      and room_through(lines, cap, first, earliest.day_number()) >= @minutes_left()
      and every day in first..earliest.day_number() {
        room_through(lines, cap, first, day) < @minutes_left()
      }
  }

  weekly = @weekly_minutes(today, finish_by) else return :date_passed
  cap = daily_cap else return :pace(weekly)
  day = first_day_to_earn(lines, cap, today.day_number(), @minutes_left())
  if day <= finish_by.day_number() { :pace(weekly) } else { :capped(Date.from_day_number(day)) }
}

// The weekly driving that would finish in time, counting today. It's none once the date has passed.
fn Progress.weekly_minutes(self, today: Date, finish_by: Date) -> Int? {
  days = days_between(today, finish_by) + 1
  if days < 1 { none } else { (@minutes_left() * 7).ceil_div(max(days, 7)) }
}
