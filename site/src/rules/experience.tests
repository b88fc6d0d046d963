import ./examples { drive_on, lines_of }
import ./ledger { tally }

test "two conditions that were met on different drives haven't been met together" {
  lines = lines_of([
    drive_on(1, "10:00", 30, met: [:highway, :dry]),
    drive_on(2, "20:00", 30, met: [:downtown, :rain]),
  ])
  expect handles(lines, :highway) and handles(lines, :rain)
  expect pair_standing(lines, :highway, :rain) == :unmet
  expect pair_standing(lines, :highway, :darkness) == :unmet
  expect pair_standing(lines, :rain, :darkness) == :managed
}

test "help with one thing leaves the rest of the drive managed" {
  lines = lines_of([drive_on(1, "10:00", 30, met: [:highway, :rain, :merging], helped: [:merging])])
  expect pair_standing(lines, :rain, :merging) == :needs_help
  expect pair_standing(lines, :rain, :highway) == :managed
  expect count_combinations(lines, :managed) == 3 and count_combinations(lines, :needs_help) == 3
}

test "the latest drive decides, and not the latest entry" {
  alone = drive_on(5, "10:00", 30, met: [:highway])
  expect handles(
    lines_of([alone, drive_on(4, "10:00", 30, met: [:highway], helped: [:highway])]),
    :highway,
  )
  expect not handles(
    lines_of([drive_on(6, "10:00", 30, met: [:highway], helped: [:highway]), alone]),
    :highway,
  )
}

test "darkness is met after a quarter of an hour, or half of a short drive" {
  expect standing(lines_of([drive_on(21, "16:00", 46)]), :darkness) == :unmet
  expect standing(lines_of([drive_on(21, "16:00", 47)]), :darkness) == :managed
  expect standing(lines_of([drive_on(21, "16:30", 10)]), :darkness) == :managed
  expect standing(lines_of([drive_on(21, "16:30", 10)]), :daylight) == :unmet
}

test "overlapping entries show no skill, but time beyond the cap does" {
  drives = [drive_on(1, "09:00", 60), drive_on(1, "11:00", 30, met: [:highway])]
  expect handles(tally(drives, :sunset, 60), :highway)
  expect not handles(lines_of([drives[1], drive_on(1, "11:10", 30)]), :highway)
}

test "an overlapping entry shows its help, and nothing else" {
  lines = lines_of([
    drive_on(1, "10:00", 30, met: [:highway, :merging, :rain], helped: [:highway]),
    drive_on(1, "10:00", 30, met: [:highway, :passing]),
  ])
  expect pair_standing(lines, :highway, :rain) == :needs_help
  expect pair_standing(lines, :highway, :passing) == :unmet
  expect pair_standing(lines, :merging, :rain) == :unmet and standing(lines, :merging) == :unmet
}

// An earlier version took such entries from backups, and what's saved isn't checked again.
test "help counts even if its entry doesn't list the condition" {
  alone = drive_on(1, "10:00", 30, met: [:merging])
  expect not handles(lines_of([alone, drive_on(2, "10:00", 30, helped: [:merging])]), :merging)
}
