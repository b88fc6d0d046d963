import messages
import ./examples { new_york }
import ./moments { time_of }

with Intl = messages.English {}

type Press = chip(Condition) | help(Condition)

// The form has no chip for the light, and offers help only with the difficulties that were met.
fn press(edit entry: Entry, button: Press) {
  match button {
    :chip(condition) => if condition.kind != :light { entry.toggle(condition) }
    :help(condition) => if condition.is_difficulty()
        and (condition == :darkness or entry.met.has(condition)) {
      entry.toggle_help(condition)
    }
  }
}

test "whatever is pressed, a drive with a road is saved, and passes again from a backup" (
  presses: List<Press>,
  start: u16,
  length: u16,
) {
  minutes = Int(length) % max_length + 1
  var entry = Entry {
    id: "drive",
    place: Place { ..new_york, zone: "UTC" },
    date: Date { year: 2026, month: 12, day: 31 },
    from: time_of(start),
    to: time_of(Int(start) + minutes),
    supervisor: " Mom ",
  }

  for button in presses { press(edit entry, button) }

  if entry.met.any(it => it.kind == :road) {
    drive = entry.finish(Clock.now()).drive
    expect drive.length() == minutes and drive.met == entry.met and drive.helped == entry.helped
    expect recheck(drive, drive.end.moment())?.drive == drive
    expect recheck(drive, drive.end.moment() - 1ms) is none
  } else {
    expect entry.finish(Clock.now()) fails Problem.no_road
  }
}
