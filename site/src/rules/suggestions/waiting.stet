// When she's ready for a condition. One that she hasn't met yet waits for two things:
//
// 1. She has to handle its `groundwork`.
// 2. If it `is_demanding`, she also has to handle some road other than a parking lot. Groundwork
//    alone wouldn't see to that, since any of it can be ticked in the lot, even merging.
part of suggestions

// The easiest road beyond the lot, and so the one that she's pointed to. Any other would do.
const first_real_road = Condition.side_streets

// What she has yet to manage before she's offered a condition. It's none if she's ready.
pub fn waits_for(lines: [Line], condition: Condition) -> Condition? {
  claim (result is none) == is_ready_for(lines, condition)
  claim if result is some(first) {
    first.level < condition.level and not has_managed(lines, first)
  }

  first = groundwork(condition) else return none
  if standing(lines, condition) != :unmet { return none }
  if not handles(lines, first) { return first }
  if is_demanding(condition) and not handles_a_real_road(lines) { return first_real_road }
  none
}

// The first wait: the easier condition that each one builds on.
table groundwork(condition: Condition) -> Condition? {
  :side_streets                          => :parking_lot
  :country_roads or :darkness or :rain   => :side_streets
  :main_roads                            => :intersections
  :downtown                              => :main_roads
  :merging or :heavy_traffic or :passing => :lane_changes
  :highway                               => :merging
  :fog or :snow                          => :rain
  else                                   => none
}

// The second wait is for busy roads, darkness and bad weather.
fn is_demanding(condition: Condition) -> Bool {
  condition is :main_roads | :downtown | :highway | :heavy_traffic | :darkness
    or condition.is_bad_weather()
}

fn handles_a_real_road(lines: [Line]) -> Bool {
  Kind.road.conditions().any(road => road != :parking_lot and handles(lines, road))
}

// The guard for beginners. Every drive that the page offers comes from one of these two functions.
pub proof fn no_offer_rushes_a_beginner(lines: [Line], weather: Condition, aim: List<Condition>) {
  require weather.kind == :weather
  claim every drive in suggestions(lines, weather) { spares_a_beginner(lines, drive.conditions) }
  claim if step_toward(lines, aim) is some(step) { spares_a_beginner(lines, step.conditions) }
}

// Until she has managed a road other than a parking lot, the drive has no busy road, darkness or
// bad weather that she hasn't met, whatever was logged there.
spec fn spares_a_beginner(lines: [Line], drive: [Condition]) -> Bool {
  (any road: Condition {
    road.kind == :road and road != :parking_lot and has_managed(lines, road)
  })
    or every it in drive {
      if it is :main_roads | :downtown | :highway | :heavy_traffic | :darkness | :rain | :fog
          | :snow {
        has_met(lines, it)
      }
    }
}

// That guard says nothing once she has left the lot. This adds that a demanding condition still has
// groundwork to wait for then, and that it isn't just the parking lot.
claim every it: Condition {
  if it is :darkness | :rain | :fog | :snow | :heavy_traffic | :main_roads | :downtown | :highway {
    groundwork(it) is some(first) and first != :parking_lot
  }
}

// Both waits, as the claims state them.
spec fn is_ready_for(lines: [Line], condition: Condition) -> Bool {
  first = groundwork(condition) else return true
  has_met(lines, condition)
    or (has_managed(lines, first) and (has_left_the_lot(lines) or not is_demanding(condition)))
}

spec fn has_left_the_lot(lines: [Line]) -> Bool {
  any road: Condition {
    road.kind == :road and road != :parking_lot and has_managed(lines, road)
  }
}
