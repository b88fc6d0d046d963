import ./examples { december, drive_on }
import ./moments { Offset, Stamp, time_of }
import ./sun { is_dark }

fn credits(drives: [Drive], cap: Size) -> List<(Int, Int)> {
  tally(drives, :sunset, cap).map(line => (line.credit().day, line.credit().night))
}

test "the cap goes to the day's earliest minutes, in whatever order they were logged" {
  drives = [drive_on(21, "19:00", 30), drive_on(21, "16:00", 60), drive_on(21, "09:00", 80)]
  expect credits(drives, 120) == [(80, 0), (32, 8), (0, 0)]
  expect tally(drives, :sunset, 120).map(line => line.minutes_over_cap()) == [0, 20, 30]
}

test "the cap starts afresh at local midnight, even in the middle of a drive" {
  drives = [drive_on(21, "18:00", 50), drive_on(21, "23:30", 70), drive_on(22, "12:00", 60)]
  expect credits(drives, 60) == [(0, 50), (0, 50), (20, 0)]
}

test "midnight is the town's, east or west of Greenwich" {
  offset: Offset = each(-600, -210, 0, 570, 780)
  late = drive_on(21, "23:30", 70)
  at = late.start.at - 300 - offset
  drive = Drive { ..late, start: Stamp { at, offset }, end: Stamp { at: at + 70, offset } }
  lines = tally([drive], :sunset, 35)
  expect [20, 21, 22, 23].map(day => credit_on(lines, december(day))) == [0, 30, 35, 0]
}

test "entries that share even a minute earn nothing, and leave the cap to the others" {
  drives = [drive_on(21, "09:00", 61), drive_on(21, "10:00", 30), drive_on(21, "12:00", 60)]
  expect credits(drives, 60) == [(0, 0), (0, 0), (60, 0)]
}

test "an entry that was made twice earns nothing" {
  expect credits([drive_on(21, "09:00", 30), drive_on(21, "09:00", 30)], 60) == [(0, 0), (0, 0)]
}

test "one drive may begin as another ends" {
  expect credits([drive_on(21, "09:00", 60), drive_on(21, "10:00", 30)], 120) == [(60, 0), (30, 0)]
}

// Walks the clock a minute at a time, and asks who was driving.
fn slow_credits(drives: [Drive], cap: Int) -> List<(Int, Int)> {
  var credit = List.filled(drives.size, (0, 0)), clashing = Set<Int>(), used = 0
  first = drives.map(it => Int(it.start.at)).min() else 0
  last = drives.map(it => Int(it.end.at)).max() else 0
  for minute in first..last {
    if drives.count(it => it.start.at <= minute < it.end.at) < 2 { continue }
    for i, drive in drives {
      if drive.start.at <= minute < drive.end.at { clashing.add(i) }
    }
  }

  for minute in first..last {
    if minute % 1440 == 300 { used = 0 }
    i = drives.find_where(it => it.start.at <= minute < it.end.at) else continue
    if clashing.has(i) or used == cap { continue }
    used += 1
    if is_dark(drives[i].place, :sunset, minute) { credit[i].1 += 1 } else { credit[i].0 += 1 }
  }

  credit
}

test "credit matches a walk through every minute" (slots: List<(u8, u8)>, cap: u8) {
  drives = slots.map(
    ((quarter, length)) => drive_on(
      20 + Int(quarter) / 96,
      "{time_of(Int(quarter) * 15)}",
      Int(length) / 2 + 1,
    )
  )
  expect credits(drives, cap) == slow_credits(drives.sorted_by(it => it.start.at), cap)
}
