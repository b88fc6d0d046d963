import ./conditions { go_together }
import ./drive { Drive }
import ./examples { drive_on, lines_of }
import ./experience { count_combinations }
import ./ledger { tally }
import ./moments { time_of }
import ./sun { NightRule }

fn aims(drives: [Drive], weather: Condition) -> List<List<Condition>> {
  suggestions(lines_of(drives), weather).map(it => it.aim)
}

fn beginner() -> List<Drive> {
  [
    drive_on(1, "10:00", 30, met: [:parking_lot, :dry, :light_traffic, :stops]),
    drive_on(2, "10:00", 30, met: [:side_streets, :dry, :light_traffic]),
  ]
}

test "with nothing managed, there's nothing to build a drive on" {
  expect aims([], :dry).is_empty()
}

test "new things come in the order they're taught, and the highway waits" {
  expect aims(beginner(), :dry)
    == [[:reversing], [:intersections], [:bay_parking], [:three_point_turn], [:country_roads]]
}

test "what needed help comes first" {
  shaky = drive_on(3, "10:00", 30, met: [:side_streets, :hill_start], helped: [:hill_start])
  expect aims(beginner() + [shaky], :dry)[0] == [:hill_start]
}

test "on her first wet day, the rain is the only new thing" {
  found = suggestions(lines_of(beginner()), :rain)
  expect found.map(it => it.conditions)
    == [[:rain, :side_streets, :daylight, :light_traffic, :stops]]
  expect aims(beginner(), :snow).is_empty()
}

test "two new things are never planned together" {
  expect plan(lines_of(beginner()), [:darkness, :rain]) is none
  expect plan(lines_of(beginner()), [:merging]) is none
  expect plan(lines_of(beginner()), [:darkness, :stops]) is not none
}

test "following the suggestions from a first lesson covers every combination, one new thing at a time" {
  set_time_limit(120s)

  var drives: List<Drive> = [drive_on(1, "12:00", 2, met: [:parking_lot, :dry, :light_traffic])]
  var known = Set.of([Condition.parking_lot, :dry, :light_traffic, :daylight])
  loop {
    lines = lines_of(drives)
    next = first_suggestion(lines) else break
    expect next.conditions.count(it => not known.has(it)) <= 1
    for kind in Kind.all { expect kind == :maneuver or next.of_kind(kind).size == 1 }
    for a in next.conditions {
      expect next.conditions.all(b => a.kind == b.kind or go_together(a, b))
      known.add(a)
    }

    from = if next.conditions.has(:darkness) { "23:00" } else { "12:00" }
    drives.push(drive_on(drives.size + 1, from, 2, met: next.conditions))
  }

  expect count_combinations(lines_of(drives), :managed) == combinations.size
}

fn first_suggestion(lines: [Line]) -> Plan? {
  for weather in Kind.weather.conditions() {
    if suggestions(lines, weather).first() is some(found) { return found }
  }

  none
}

test "a skill that has slipped, or that only an overlapping entry shows, is a new thing" {
  wet = drive_on(3, "10:00", 30, met: [:side_streets, :rain, :light_traffic])
  expect plan(lines_of(beginner() + [wet]), [:darkness, :rain]) is not none

  spoiler = each(drive_on(3, "10:29", 30), drive_on(4, "10:00", 30, met: wet.met, helped: [:rain]))
  lines = lines_of([spoiler] + beginner() + [wet])
  expect plan(lines, [:darkness, :rain]) is none
  expect suggestions(lines, :rain).map(it => it.aim) == [[:rain]]
}

// Her only traffic has been heavy, and side streets have none of that.
fn rush_hour() -> List<Drive> {
  [
    drive_on(1, "10:00", 30, met: [
      :side_streets, :main_roads, :intersections, :dry, :heavy_traffic,
    ]),
  ]
}

test "a harder road is taken when the easiest would bring a second new thing" {
  expect suggestions(lines_of(rush_hour()), :rain).map(it => it.conditions)
    == [[:rain, :main_roads, :daylight, :heavy_traffic, :intersections]]
}

test "what can't be on one drive isn't planned" {
  expect plan(lines_of(rush_hour()), [:side_streets, :heavy_traffic]) is none
  expect plan(lines_of(rush_hour()), [:side_streets, :main_roads]) is none
  expect plan(lines_of(rush_hour()), [:rain], given: [:dry]) is none
}

test "the highway waits for merging without help, unless she has been on it already" {
  roads: List<Condition> = [:main_roads, :dry, :light_traffic, :lane_changes]
  first = drive_on(1, "10:00", 30, met: roads)
  (second, expected) = each(
    (drive_on(2, "10:00", 30, met: roads), Condition.merging),
    (
      drive_on(2, "10:00", 30, met: roads + [Condition.merging], helped: [:merging]),
      Condition.merging,
    ),
    (drive_on(2, "10:00", 30, met: roads + [Condition.merging]), Condition.highway),
    (drive_on(2, "10:00", 30, met: [:highway], helped: [:highway]), Condition.highway),
  )
  expect step_toward(lines_of([first, second]), [:highway])?.aim == [expected]
}

// Each drive begins within about two hours of sunrise or sunset.
test "the night rule changes no suggestion" (
  outings: List<(Bool, u8, u8, Condition, Bool)>,
  rule: NightRule,
  is_wet: Bool,
  aim: Condition,
) {
  var drives = List<Drive>()
  for day, (is_evening, start, length, extra, is_helped) in outings {
    from = time_of((if is_evening { 14 * 60 + 30 } else { 5 * 60 }) + start)
    met = [Condition.side_streets, :dry, :light_traffic, extra].filter(it => it.kind != :light)
    helped = [extra].filter(it => is_helped and it.is_difficulty())
    drives.push(drive_on(day / 2 + 1, "{from}", length / 4 + 1, met: met, helped: helped))
  }

  (lines, by_sunset) = (tally(drives, rule, 1440), lines_of(drives))
  weather: Condition = if is_wet { :rain } else { :dry }
  expect suggestions(lines, weather) == suggestions(by_sunset, weather)
  expect step_toward(lines, [aim]) == step_toward(by_sunset, [aim])
}
