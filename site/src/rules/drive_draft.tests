import messages
import time
import tzdata
import ./examples { WorldClocks, new_york }
import ./ledger { credit_on, tally }
import ./moments { time_of }

with Intl = WorldClocks {}

type Press = chip(Condition) | help(Condition)

// The form has no chip for the light, and offers help only with the difficulties that were met.
fn press(edit draft: DriveDraft, button: Press) {
  match button {
    :chip(condition) => if condition.kind != :light { draft.toggle(condition) }
    :help(condition) => if condition.is_difficulty()
        and (condition == :darkness or draft.met.has(condition)) {
      draft.toggle_help(condition)
    }
  }
}

test "whatever is pressed, a drive with a road is saved, and passes again from a backup" (
  presses: List<Press>,
  start: u16,
  length: u16,
  notes: Text,
) {
  minutes = Int(length) % max_length + 1
  var draft = DriveDraft {
    id: "drive",
    place: Place { ..new_york, zone: "UTC" },
    date: Date { year: 2026, month: 12, day: 31 },
    from: time_of(start),
    to: time_of(Int(start) + minutes),
    supervisor: " Mom ",
    notes,
  }

  for button in presses { press(edit draft, button) }

  if draft.met.any(it => it.kind == :road) {
    drive = draft.finish(Clock.now()).drive
    expect drive.length() == minutes and drive.met == draft.met and drive.helped == draft.helped
    expect drive.supervisor == "Mom" and drive.notes == unicode.trim(notes)
    expect recheck(drive, drive.end.moment())?.drive == drive
    expect recheck(drive, drive.end.moment() - 1ms) is none
  } else {
    expect draft.finish(Clock.now()) fails Problem.no_road
  }
}

fn typed(zone: Str, date: Date, from: TimeOfDay, to: TimeOfDay) -> DriveDraft {
  DriveDraft {
    id: "drive",
    place: Place { ..new_york, zone },
    date,
    from,
    to,
    met: [:side_streets, :dry, :light_traffic],
    supervisor: "Mom",
  }
}

test "through any zone's change of the clocks, each minute is credited to the day that they showed" {
  set_time_limit(120s)
  year = Date { year: 2027, month: 1, day: 1 }.start_of_day()
  var changes = 0
  for name in tzdata.names() {
    zone = tzdata.load(name) else panic("unknown zone")
    for after in [year, year + 24h * 182] {
      change = zone.next_change(after) else continue
      changes += 1
      for (before, length) in [(10m, 20m), (90m, 3h), (4h, 6h)] {
        (from, to) = (zone.to_local(change - before), zone.to_local(change - before + length))
        drive = typed(name, from.date, from.time, to.time).sketch()
        days = List.filled_by(
          drive.length(),
          i => zone.to_local(drive.start.moment() + 1m * i).date.day_number(),
        )
        lines = tally([drive], :sunset, 1440)
        for day in days[0] - 1..=days[0] + 1 {
          expect (name, credit_on(lines, day)) == (name, days.count(it => it == day))
        }
      }
    }
  }

  expect changes > 100
}

// Two browsers that disagree about a zone are played by two zones that are at most an hour apart.
test "a drive from another browser is what typing its times here would give" (
  day: u16,
  start: u16,
  length: u16,
) {
  (there, here) = each(
    ("America/Los_Angeles", "America/Phoenix"),
    ("America/Phoenix", "America/Los_Angeles"),
    ("Australia/Adelaide", "Australia/Brisbane"),
  )
  date = Date { year: 2026, month: 1, day: 1 }.plus_days(Int(day) % 365) else panic("not a date")
  (from, to) = (time_of(start), time_of(Int(start) + Int(length) % max_length + 1))
  now = Date { year: 2027, month: 2, day: 1 }.start_of_day()
  saved = typed(there, date, from, to).finish(now).drive catch _ { return }
  expected: Checked? = typed(here, date, from, to).finish(now) catch _ { none }
  expect recheck(Drive { ..saved, place: Place { ..new_york, zone: here } }, now) == expected
}
