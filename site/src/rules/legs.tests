import ./examples { december, drive_on }

fn leg(day: Int, is_night: Bool, minutes: Size) -> Leg {
  Leg { day: december(day), is_dark: is_night, minutes }
}

test "a drive through sunset is divided there" {
  expect divide(drive_on(21, "16:00", 75), :sunset) == [leg(21, false, 32), leg(21, true, 43)]
}

test "night begins later under a rule with a margin" {
  expect divide(drive_on(21, "16:00", 75), :half_hour) == [leg(21, false, 62), leg(21, true, 13)]
  expect divide(drive_on(21, "16:00", 75), :hour) == [leg(21, false, 75)]
}

test "a drive from before dawn until after dusk has three legs" {
  expect divide(drive_on(21, "07:00", 600), :sunset)
    == [leg(21, true, 17), leg(21, false, 555), leg(21, true, 28)]
}

test "a drive through midnight belongs to both days" {
  expect divide(drive_on(21, "23:40", 50), :sunset) == [leg(21, true, 20), leg(22, true, 30)]
}
