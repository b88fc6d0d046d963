// Decides how much of each drive counts toward the license.
import ./drive { Drive }
import ./legs { Leg, Split, day_minutes, divide, legs_add_up_by_days, minutes_on, night_minutes }
import ./legs { sun_down_minutes }
import ./moments { is_in_day }
import ./sun { NightRule }

// A drive and its credit. `credited` has the part of each leg that counts. The legs go by the night
// rule, and `sun_down` is the minutes that were really dark.
pub type Line {
  pub readonly drive: Drive,
  pub readonly legs: List<Leg>,
  pub readonly credited: List<Leg>,
  pub readonly is_overlapping: Bool,
  pub readonly sun_down: Int,
}
  claim @sun_down == sun_down_minutes(@drive)
  claim day_minutes(@legs) + night_minutes(@legs) == @drive.end.at - @drive.start.at
  // Nothing is credited that wasn't driven, and daylight is never credited as night.
  claim day_minutes(@credited) <= day_minutes(@legs)
  claim night_minutes(@credited) <= night_minutes(@legs)
  claim if @is_overlapping { @credited.is_empty() }
  // Nor is one day's driving credited to another, or its daylight to another day's night.
  claim @is_overlapping or is_part_of(@credited, @legs)

// The same legs, each of which may have been shortened.
spec fn is_part_of(credited: [Leg], legs: [Leg]) -> Bool {
  credited.size == legs.size and every i, leg in credited {
    leg.day == legs[i].day and leg.is_dark == legs[i].is_dark and leg.minutes <= legs[i].minutes
  }
}

pub fn Line.driven(self) -> Split {
  claim result.day + result.night == @drive.end.at - @drive.start.at
  claim result.night == night_minutes(@legs)

  Split.of(@legs)
}

pub fn Line.credit(self) -> Split {
  claim result.day == day_minutes(@credited) and result.night == night_minutes(@credited)

  Split.of(@credited)
}

pub fn Line.credit_on(self, day: Int) -> Int {
  claim result == minutes_on(@credited, day)

  @credited.sum(leg => if leg.day == day { Int(leg.minutes) } else { 0 })
}

// The days on which the drive had minutes, earliest first. One that ends at midnight has just one.
pub fn Line.days(self) -> List<Int> {
  claim every day: Int {
    result.has(day) == any leg in @legs { leg.day == day }
  }

  var days = List<Int>()
  for leg in @legs {
    if not days.has(leg.day) { days.push(leg.day) }
  }

  days.sorted()
}

pub fn Line.minutes_over_cap(self) -> Int {
  claim result >= 0
  claim if @is_overlapping {
    result == 0
  } else {
    result + day_minutes(@credited) + night_minutes(@credited) == @drive.end.at - @drive.start.at
  }

  if @is_overlapping { 0 } else { @drive.length() - @credit().total() }
}

// Returns a line for each drive, earliest first. A day's cap goes to its earliest minutes.
pub fn tally(drives: [Drive], rule: NightRule, daily_cap: Size) -> List<Line> {
  claim is_permutation(result.map(line => line.drive), drives)
  claim identical(result.map(line => line.drive), in_order(drives))
  claim every later in 0..result.size {
    every earlier in 0..later {
      result[earlier].drive.start.at <= result[later].drive.start.at
    }
  }

  claim every i, line in result {
    line.is_overlapping == any j, other in result { i != j and line.drive.overlaps(other.drive) }
  }

  claim every line in result { line.legs == divide(line.drive, rule) }

  // No day earns more than the cap, and none earns less than it should.
  claim every day: Int {
    credited_on(result, day) == min(daily_cap, eligible_on(result, day))
  }

  // And a day is what the calendar says, from one midnight to the next by the drive's clock.
  claim every day: Int { eligible_on(result, day) == driven_on(result, day) }

  // Whatever counts as an overlap, nobody ever signs for the same minute twice.
  claim every i, a in result {
    every j, b in result {
      i == j
        or a.credited.is_empty()
        or a.drive.end.at <= b.drive.start.at
        or b.drive.end.at <= a.drive.start.at
    }
  }

  sorted = in_order(drives)
  var lines = List<Line>(), used = Map<Int, Size>()
  for i, drive in sorted {
    invariant identical(lines.map(line => line.drive), sorted[..i])
    invariant every line in lines { line.legs == divide(line.drive, rule) }
    invariant every k, line in lines { line.is_overlapping == overlaps_another(sorted, k) }
    invariant every day: Int { eligible_on(lines, day) == driven_on(lines, day) }
    invariant every day: Int { credited_on(lines, day) == used_on(used, day) }
    invariant every day: Int {
      used_on(used, day) == min(daily_cap, eligible_on(lines, day))
    }

    legs = divide(drive, rule)
    is_overlapping = overlaps_another(sorted, i)
    credited = if is_overlapping { List<Leg>() } else { fit_under_cap(legs, daily_cap, edit used) }
    sun_down = Split.of(if rule == :sunset { legs } else { divide(drive, :sunset) }).night
    lines.push(Line { drive, legs, credited, is_overlapping, sun_down })
  }

  lines
}

fn in_order(drives: [Drive]) -> List<Drive> { drives.sorted_by(drive => drive.start.at) }

pub fn credit_on(lines: [Line], day: Int) -> Int {
  claim result == credited_on(lines, day)

  lines.sum(line => line.credit_on(day))
}

// The first day, from today on, by whose end this many more minutes could be earned. Tomorrow may
// have credit already, from a drive in a town whose clock is ahead.
pub fn first_day_to_earn(lines: [Line], cap: Size, today: Int, minutes: Int) -> Int {
  require cap >= 1
  claim result >= today and room_through(lines, cap, today, result) >= minutes
  claim every day in today..result { room_through(lines, cap, today, day) < minutes }

  // A small cap can take thousands of days, so they don't each read the whole log.
  recent = lines.filter(line => line.credited.any(leg => leg.day >= today))
  var day = today, room = 0
  loop {
    invariant day >= today and room == room_through(lines, cap, today, day - 1)
    invariant every earlier in today..day { room_through(lines, cap, today, earlier) < minutes }

    prove credited_on(recent, day) == credited_on(lines, day)
    room += max(0, cap - credit_on(recent, day))
    if room >= minutes { return day }
    day += 1
  }
}

spec fn credited_on(lines: [Line], day: Int) -> Int {
  lines.sum(line => minutes_on(line.credited, day))
}

// The most that the days from `first` through `last` can still earn.
pub spec fn room_through(lines: [Line], cap: Size, first: Int, last: Int) -> Int {
  claim if first <= last { result <= cap * (last - first + 1) }

  days = range_list(first, last + 1)
  proof sum_bounds(days, day => max(0, cap - credited_on(lines, day)), 0, cap)
  days.sum(day => max(0, cap - credited_on(lines, day)))
}

spec fn eligible_on(lines: [Line], day: Int) -> Int {
  lines.sum(line => if line.is_overlapping { 0 } else { minutes_on(line.legs, day) })
}

// Goes by the drives' own times, and not by their legs.
pub spec fn driven_on(lines: [Line], day: Int) -> Int {
  lines.sum(line => if line.is_overlapping {
    0
  } else {
    range_list(line.drive.start.at, line.drive.end.at)
      .count(minute => is_in_day(minute, line.drive.offset_at(minute), day))
  })
}

// Adding up the credit by drives or by days gives the same total.
pub proof fn adds_up_by_days(lines: [Line], first: Int, last: Int) {
  require every day: Int { first <= day <= last or credited_on(lines, day) == 0 }
  claim lines.sum(line => day_minutes(line.credited))
      + lines.sum(line => night_minutes(line.credited))
    == range_list(first, last + 1).sum(day => credited_on(lines, day))

  spec days = range_list(first, last + 1)
  prove every line in lines {
    day_minutes(line.credited) + night_minutes(line.credited)
      == days.sum(day => minutes_on(line.credited, day))
  } by {
    legs_add_up_by_days(line.credited, first, last)
  }

  sum_by_rows_or_columns(
    lines,
    days,
    (line, day) => minutes_on(line.credited, day),
    line => day_minutes(line.credited) + night_minutes(line.credited),
    day => credited_on(lines, day),
  )
}

fn overlaps_another(drives: [Drive], i: Size) -> Bool {
  require i < drives.size
  claim result == any j, other in drives { i != j and drives[i].overlaps(other) }

  for j, other in drives {
    if i != j and drives[i].overlaps(other) { return true }
  }

  false
}

fn used_on(used: Map<Int, Size>, day: Int) -> Size { used.get(day) else 0 }

// Shortens each leg to what's left of its day's cap. `used` has each day's credit so far.
fn fit_under_cap(legs: [Leg], cap: Size, edit used: Map<Int, Size>) -> List<Leg> {
  proved require every day: Int { used_on(used, day) <= cap }
  claim every day: Int {
    used_on(used, day) == used_on(old used, day) + minutes_on(result, day)
  }

  claim every day: Int {
    used_on(used, day) == min(cap, used_on(old used, day) + minutes_on(legs, day))
  }

  claim day_minutes(result) <= day_minutes(legs) and night_minutes(result) <= night_minutes(legs)
  claim is_part_of(result, legs)

  var fitted = List<Leg>()
  for i, leg in legs {
    invariant every day: Int {
      used_on(used, day) == used_on(old used, day) + minutes_on(fitted, day)
    }

    // This step isn't needed, but it says what the loop is for.
    invariant every day: Int {
      used_on(used, day) == min(cap, used_on(old used, day) + minutes_on(legs[..i], day))
    }

    invariant is_part_of(fitted, legs[..i])

    so_far = used_on(used, leg.day)
    minutes = min(leg.minutes, cap - so_far)
    used[leg.day] = so_far + minutes
    fitted.push(Leg { ..leg, minutes })
  }

  fitted
}
