// A drive while it's being filled in, and the checks that turn it into a Drive.
import time { Date, TimeOfDay }
import unicode
import ./clocks { readings }
import ./conditions { Condition, Kind }
import ./drive { Drive, max_length }
import ./moments { Stamp }
import ./sun { Place }

pub data DriveDraft {
  id: Text,
  place: Place?,
  date: Date?,
  from: TimeOfDay? = none,
  to: TimeOfDay? = none,
  met: List<Condition> = [:dry, :light_traffic],
  helped: List<Condition> = [],
  supervisor: Text = "",
  notes: Text = "",
}

pub table Problem | message: Str {
  no_times        | "Enter the date, and when the drive began and ended."
  no_place        | "Pick the town that the drive was near."
  no_such_time    | "Check the year, and that the clocks didn't skip that time."
  no_length       | "The drive has to last at least a minute."
  too_long        | "That's over 12 hours. Check AM and PM, or log it as two drives."
  in_future       | "That drive hasn't ended yet. Check the date and the times."
  no_road         | "Pick at least one road."
  bad_conditions  | "Pick one weather and one kind of traffic, and mark help only for what was met."
  no_supervisor   | "Enter who supervised the drive."
}

pub fn DriveDraft.of(drive: Drive) -> DriveDraft {
  DriveDraft {
    id: drive.id,
    place: drive.place,
    date: drive.start.date(),
    from: drive.start.time(),
    to: drive.end.time(),
    met: drive.met,
    helped: drive.helped,
    supervisor: drive.supervisor,
    notes: drive.notes,
  }
}

// All that the form shows of a drive, which doesn't include the order of its conditions.
pub fn DriveDraft.shown(drive: Drive) -> DriveDraft {
  DriveDraft {
    ..DriveDraft.of(drive),
    met: Condition.all.filter(it => drive.met.has(it)),
    helped: Condition.all.filter(it => drive.helped.has(it)),
    supervisor: unicode.trim(drive.supervisor),
    notes: unicode.trim(drive.notes),
  }
}

// A drive can have several roads and maneuvers, but has one kind of weather and of traffic.
pub fn DriveDraft.toggle(edit self, condition: Condition) {
  if condition.kind is :weather | :traffic { @met.retain(it => it.kind != condition.kind) }
  flip(edit @met, condition)
  @helped = @helped.filter(it => it == :darkness or @met.has(it))
}

pub fn DriveDraft.toggle_help(edit self, condition: Condition) { flip(edit @helped, condition) }

fn flip(edit conditions: List<Condition>, condition: Condition) {
  conditions = Condition.all.filter(it => conditions.has(it) != (it == condition))
}

// The drive as far as it's been filled in, which needs only the times and the place.
pub fn DriveDraft.sketch(self) -> Drive fails Problem {
  (some(date), some(from), some(to)) = (@date, @from, @to) else fail Problem.no_times
  place = @place else fail Problem.no_place
  (start, end) = read_times(date, from, to, place.zone)
  if end.at - start.at > max_length { fail Problem.too_long }

  Drive {
    id: @id,
    start,
    end,
    clock_change: clocks.change_between(start, end, place.zone),
    place,
    met: @met,
    helped: @helped,
    supervisor: unicode.trim(@supervisor),
    notes: unicode.trim(@notes),
  }
}

// A drive that has passed the form's checks. Only `finish` makes one, and the log takes no other.
pub type Checked { pub readonly drive: Drive }
  claim is_complete(@drive)

pub spec fn is_complete(drive: Drive) -> Bool {
  (any it in drive.met { it.kind == :road })
    and drive.met.count(it => it.kind == :weather) == 1
    and drive.met.count(it => it.kind == :traffic) == 1
    and (every it in drive.met { it.kind != :light })
    and (every it in drive.helped { it == :darkness or drive.met.has(it) })
    and (every it in drive.helped { it != :dry and it != :light_traffic })
    and not drive.supervisor.is_empty()
}

pub fn DriveDraft.finish(self, now: Moment) -> Checked fails Problem {
  claim if succeeds { result.drive.end.moment() <= now }

  drive = @sketch()
  if find_problem(drive, now) is some(problem) { fail problem }
  Checked { drive }
}

fn find_problem(drive: Drive, now: Moment) -> Problem? {
  claim (result is none) == (is_complete(drive) and drive.end.moment() <= now)

  if drive.end.moment() > now { return :in_future }
  if not drive.met.any(it => it.kind == :road) { return :no_road }
  if [Kind.weather, :traffic].any(kind => drive.met.count(it => it.kind == kind) != 1)
      or drive.met.any(it => it.kind == :light)
      or drive.helped.any(
        it => it != :darkness and not (it.is_difficulty() and drive.met.has(it))
      ) {
    return :bad_conditions
  }

  if drive.supervisor.is_empty() { return :no_supervisor }
  none
}

// An end that's before the start is on the next day. If the clocks went back and the times can be
// read in several ways, this takes the shortest, so that a guess never adds an hour of credit.
fn read_times(date: Date, from: TimeOfDay, to: TimeOfDay, zone: Str) -> (Stamp, Stamp)
    fails Problem {
  if from == to { fail Problem.no_length }

  var ends = readings(date, to, zone)
  if to.ms_since_midnight() < from.ms_since_midnight() and date.plus_days(1) is some(next_day) {
    ends.append(readings(next_day, to, zone))
  }

  spans = readings(date, from, zone)
    .flat_map(start => ends.filter(end => end.at > start.at).map(end => (start, end)))
  spans.min_by(((start, end)) => end.at - start.at) else fail Problem.no_such_time
}

// Puts a drive through the form again, as though someone had typed in its times. That's for any
// drive that is on its way into the log without being typed: from a backup, by Restore or by Undo.
pub fn recheck(drive: Drive, now: Moment) -> Checked? {
  claim if result is some(checked) { checked.drive.end.moment() <= now }

  if not [drive.start, drive.end].all(it => clocks.is_plausible(it, drive.place.zone)) {
    return none
  }

  DriveDraft.of(drive).finish(now) catch _ { return none }
}
