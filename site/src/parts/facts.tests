import messages
import time { Date }
import ../rules/examples { drive_on, new_york }
import ../rules/progress { Requirements }

with Intl = messages.English {}

fn marked(here: Content, backup: Content) -> List<Text> {
  compare(here, backup).filter(it => it.differs).map(it => "{it.label}: {it.here} to {it.backup}")
}

test "each thing that can be changed in a drive is marked, alone" {
  drive = drive_on(1, "10:00", 60)
  (changed, expected) = each(
    (drive_on(2, "10:00", 60), "Date: Dec 1, 2026 to Dec 2, 2026"),
    (drive_on(1, "10:00", 30), "Time: 10:00 AM – 11:00 AM to 10:00 AM – 10:30 AM"),
    (Drive { ..drive, place: Place { ..new_york, name: "Boston" } }, "Near: New York to Boston"),
    (
      Drive { ..drive, place: Place { ..new_york, zone: "UTC" } },
      "Near: New York (America/New_York time, at 40.71, -74.01) to New York (UTC time, at 40.71, -74.01)",
    ),
    (
      Drive { ..drive, met: [:rain, :light_traffic, :side_streets] },
      "Met: Side streets, Dry, Light traffic to Side streets, Rain, Light traffic",
    ),
    (Drive { ..drive, helped: [:side_streets] }, "Help with: none to Side streets"),
    (Drive { ..drive, supervisor: "Dad" }, "Supervisor: none to Dad"),
    (Drive { ..drive, notes: "Wet" }, "Notes: none to Wet"),
  )
  expect marked(:logged(drive), :deleted(changed)).map(it => it.replace("\u{202f}", " "))
    == [expected]
}

test "each setting that can be changed is marked, alone" {
  usual = Profile { learner: "Maya", home: new_york, required: Requirements {} }
  (changed, expected) = each(
    (Profile { ..usual, learner: "Leo" }, "Learner: Maya to Leo"),
    (Profile { ..usual, permit: "X1" }, "Permit number: none to X1"),
    (
      Profile { ..usual, home: Place { ..new_york, name: "Boston" } },
      "Home town: New York to Boston",
    ),
    (Profile { ..usual, required: Requirements { total_hours: 60 } }, "Total hours: 50 to 60"),
    (Profile { ..usual, required: Requirements { day_hours: 5 } }, "Daylight hours: 0 to 5"),
    (Profile { ..usual, required: Requirements { night_hours: 15 } }, "Night hours: 10 to 15"),
    (
      Profile { ..usual, required: Requirements { bad_weather_hours: 2 } },
      "Bad weather hours: 0 to 2",
    ),
    (
      Profile { ..usual, required: Requirements { night_rule: :hour } },
      "Night lasts: from sunset to sunrise to from an hour after sunset to an hour before sunrise",
    ),
    (Profile { ..usual, required: Requirements { daily_cap: 30 } }, "Daily cap: none to 30 min"),
    (
      Profile {
        ..usual,
        required: Requirements { finish_by: Date { year: 2027, month: 6, day: 1 } },
      },
      "Finish by: none to Jun 1, 2027",
    ),
  )
  expect marked(:settings(usual), :settings(changed)) == [expected]
}
