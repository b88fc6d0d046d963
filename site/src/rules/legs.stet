// Divides a drive into daylight and darkness, and into calendar days.
import ./drive { Drive }
import ./moments { is_in_day }
import ./sun { NightRule, is_dark }

// A stretch of a drive that has one light and one day. So dusk, dawn and midnight each end a leg.
pub data Leg { day: Int, is_dark: Bool, minutes: Size }

pub spec fn day_minutes(legs: [Leg]) -> Int {
  legs.sum(leg => if leg.is_dark { 0 } else { Int(leg.minutes) })
}

pub spec fn night_minutes(legs: [Leg]) -> Int {
  legs.sum(leg => if leg.is_dark { Int(leg.minutes) } else { 0 })
}

pub spec fn minutes_on(legs: [Leg], day: Int) -> Int {
  legs.sum(leg => if leg.day == day { Int(leg.minutes) } else { 0 })
}

// By the real sunrise and sunset, whatever the license calls night.
pub spec fn sun_down_minutes(drive: Drive) -> Int {
  range_list(drive.start.at, drive.end.at).count(minute => is_dark(drive.place, :sunset, minute))
}

pub proof fn legs_add_up_by_days(legs: [Leg], first: Int, last: Int) {
  require every day: Int { first <= day <= last or minutes_on(legs, day) == 0 }
  claim day_minutes(legs) + night_minutes(legs)
    == range_list(first, last + 1).sum(day => minutes_on(legs, day))

  spec days = range_list(first, last + 1)
  prove every leg in legs {
    leg.minutes == days.sum(day => if leg.day == day { Int(leg.minutes) } else { 0 })
  } by {
    prove leg.minutes <= minutes_on(legs, leg.day)
    if first <= leg.day <= last {
      sum_differs_at(
        days,
        leg.day - first,
        day => if leg.day == day { Int(leg.minutes) } else { 0 },
        day => 0,
      )
    }
  }

  sum_by_rows_or_columns(
    legs,
    days,
    (leg, day) => if leg.day == day { Int(leg.minutes) } else { 0 },
    leg => Int(leg.minutes),
    day => minutes_on(legs, day),
  )
}

// Some minutes of driving, by their light.
pub data Split { day: Int, night: Int }

pub fn Split.total(self) -> Int { @day + @night }

pub fn Split.of(legs: [Leg]) -> Split {
  claim result.day == day_minutes(legs) and result.night == night_minutes(legs)

  var split = Split { day: 0, night: 0 }
  for leg in legs {
    if leg.is_dark { split.night += leg.minutes } else { split.day += leg.minutes }
  }

  split
}

pub fn divide(drive: Drive, rule: NightRule) -> List<Leg> {
  spec minutes = range_list(drive.start.at, drive.end.at)

  // Day and night add up exactly to the drive's length.
  claim day_minutes(result) + night_minutes(result) == drive.end.at - drive.start.at

  // Night has just the minutes that were dark, and each day has just its own minutes.
  claim night_minutes(result) == minutes.count(minute => is_dark(drive.place, rule, minute))
  claim every day: Int {
    minutes_on(result, day)
      == minutes.count(minute => is_in_day(minute, drive.offset_at(minute), day))
  }

  var legs = List<Leg>()
  for minute in drive.start.at..drive.end.at {
    spec done = range_list(drive.start.at, minute)

    invariant day_minutes(legs) + night_minutes(legs) == minute - drive.start.at
    invariant night_minutes(legs) == done.count(it => is_dark(drive.place, rule, it))
    invariant every day: Int {
      minutes_on(legs, day) == done.count(it => is_in_day(it, drive.offset_at(it), day))
    }

    add_minute(edit legs, drive.day_of(minute), is_dark(drive.place, rule, minute))
  }

  legs
}

fn add_minute(edit legs: List<Leg>, day: Int, is_night: Bool) {
  claim day_minutes(legs) == day_minutes(old legs) + (if is_night { 0 } else { 1 })
  claim night_minutes(legs) == night_minutes(old legs) + (if is_night { 1 } else { 0 })
  claim every other: Int {
    minutes_on(legs, other) == minutes_on(old legs, other) + (if other == day { 1 } else { 0 })
  }

  if legs.last() is some(last) and last.day == day and last.is_dark == is_night {
    legs[legs.size - 1].minutes += 1
  } else {
    legs.push(Leg { day, is_dark: is_night, minutes: 1 })
  }
}
