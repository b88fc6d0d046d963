// Everything that a learner can meet on a drive. A maneuver is a condition too, so a suggestion
// can't slip a new one in beside a new road.

pub table Kind | label: Str {
  road         | "Roads"
  light        | "Light"
  weather      | "Weather"
  traffic      | "Traffic"
  maneuver     | "Maneuvers"
}

// `level` is the order in which they're usually taught. Within a kind, the easiest comes first.
pub table Condition | kind: Kind | level: Int | label: Str {
  parking_lot       | :road      | 1          | "Parking lot"
  side_streets      | :road      | 3          | "Side streets"
  country_roads     | :road      | 8          | "Country roads"
  main_roads        | :road      | 9          | "Main roads"
  downtown          | :road      | 17         | "Downtown"
  highway           | :road      | 18         | "Highway"
  daylight          | :light     | 0          | "Daylight"
  darkness          | :light     | 13         | "Darkness"
  dry               | :weather   | 0          | "Dry"
  rain              | :weather   | 14         | "Rain"
  fog               | :weather   | 22         | "Fog"
  snow              | :weather   | 23         | "Snow or ice"
  light_traffic     | :traffic   | 0          | "Light traffic"
  heavy_traffic     | :traffic   | 20         | "Heavy traffic"
  stops             | :maneuver  | 2          | "Smooth stops"
  reversing         | :maneuver  | 4          | "Reversing"
  intersections     | :maneuver  | 5          | "Intersections"
  bay_parking       | :maneuver  | 6          | "Bay parking"
  three_point_turn  | :maneuver  | 7          | "Three-point turn"
  lane_changes      | :maneuver  | 10         | "Lane changes"
  hill_start        | :maneuver  | 11         | "Hill start"
  roundabouts       | :maneuver  | 12         | "Roundabouts"
  parallel_parking  | :maneuver  | 15         | "Parallel parking"
  crossing_turns    | :maneuver  | 16         | "Turns across traffic"
  merging           | :maneuver  | 17         | "Merging"
  passing           | :maneuver  | 21         | "Passing"
}

pub fn Kind.conditions(self) -> List<Condition> {
  claim every it: Condition { result.has(it) == (it.kind == self) }

  Condition.all.filter(it => it.kind == self)
}

// Nobody needs help with daylight, a dry road or light traffic as such.
pub fn Condition.is_difficulty(self) -> Bool { @level > 0 }

pub fn Condition.is_bad_weather(self) -> Bool { @kind == :weather and self != :dry }

// Whether a condition can be practiced on a road. Light and weather come to every road.
pub table has_room_for(road: Condition, other: Condition) -> Bool {
  :parking_lot or :side_streets        | :reversing                               => true
  :parking_lot                         | :bay_parking                             => true
  :parking_lot or :side_streets        | :three_point_turn                        => true
  :parking_lot or :side_streets or :downtown | :parallel_parking                  => true
  :side_streets or :country_roads or :downtown | :hill_start                      => true
  :main_roads or :downtown or :highway | :lane_changes or :heavy_traffic          => true
  :main_roads or :highway              | :merging                                 => true
  :country_roads or :highway           | :passing                                 => true
  :parking_lot or :highway             | :intersections or :roundabouts or :crossing_turns => false
  :highway                             | :stops                                   => false
  _                                    | :stops or :intersections or :roundabouts or :crossing_turns => true
  _                                    | :daylight or :darkness or :light_traffic => true
  _                                    | :dry or :rain or :fog or :snow           => true
  _                                    | _                                        => false
}

// Whatever the table says, no plan has her pass in a parking lot, or turn around on the highway.
claim every it: Condition {
  if it is :lane_changes | :merging | :passing | :heavy_traffic {
    not has_room_for(:parking_lot, it) and not has_room_for(:side_streets, it)
  }
}

claim every it: Condition {
  if it is :stops | :reversing | :three_point_turn | :bay_parking | :parallel_parking
      | :hill_start {
    not has_room_for(:highway, it)
  }
}

spec fn is_on(road: Condition, other: Condition) -> Bool {
  road.kind == :road and (other == road or has_room_for(road, other))
}

// Whether two conditions make a combination that's worth practicing. Parallel parking on the
// highway isn't a gap in anyone's experience.
pub fn go_together(a: Condition, b: Condition) -> Bool {
  claim result == (a.kind != b.kind and any road: Condition { is_on(road, a) and is_on(road, b) })

  a.kind != b.kind
    and Kind.road.conditions()
      .any(road => (a == road or has_room_for(road, a)) and (b == road or has_room_for(road, b)))
}

test "combinations that can't be driven are left out" {
  expect go_together(:parallel_parking, :darkness) and go_together(:highway, :merging)
  expect not go_together(:parallel_parking, :highway)
  expect not go_together(:three_point_turn, :heavy_traffic)
  expect not go_together(:rain, :dry)
}

test "every condition but a road has a road to be practiced on" {
  for condition in Condition.all.filter(it => it.kind != :road) {
    expect Kind.road.conditions().any(road => go_together(road, condition))
  }
}
