// Chooses what to practice next. Whatever is chosen here, `plan` keeps it to one new thing.
import ./conditions { Condition }
import ./experience { combinations, handles, pair_standing, standing }
import ./ledger { Line }
import ./plans { Plan, has_at_most_one_new, plan }

const max_suggestions = 5

// What she should handle before she first tries a condition.
pub table groundwork(condition: Condition) -> Condition? {
  :side_streets                          => :parking_lot
  :country_roads or :darkness or :rain   => :side_streets
  :main_roads                            => :intersections
  :downtown                              => :main_roads
  :merging or :heavy_traffic or :passing => :lane_changes
  :highway                               => :merging
  :fog or :snow                          => :rain
  else                                   => none
}

pub fn is_ready_for(lines: [Line], condition: Condition) -> Bool {
  first = groundwork(condition) else return true
  handles(lines, first) or standing(lines, condition) != :unmet
}

// Drives for a day with this weather, best first. What needed help comes before what's new, and
// both come before new combinations of things that she already handles.
pub fn suggestions(lines: [Line], weather: Condition) -> List<Plan> {
  claim every drive in result { has_at_most_one_new(lines, drive.conditions) }

  var found = List<Plan>()
  unfamiliar = Condition.all.filter(it => not handles(lines, it))
  for condition in unfamiliar.sorted_by(it => (standing(lines, it) == :unmet, it.level)) {
    if found.size == max_suggestions { return found }
    if not can_happen_in(condition, weather) or not is_ready_for(lines, condition) { continue }
    if plan(lines, [condition], given: [weather]) is some(drive) { found.push(drive) }
  }

  if unfamiliar.has(weather) { return found }
  for (a, b) in combinations {
    if found.size == max_suggestions { return found }
    if [a, b].any(it => unfamiliar.has(it) or not can_happen_in(it, weather)) { continue }
    if pair_standing(lines, a, b) == :managed { continue }
    if plan(lines, [a, b], given: [weather]) is some(drive) { found.push(drive) }
  }

  found
}

fn can_happen_in(condition: Condition, weather: Condition) -> Bool {
  condition.kind != :weather or condition == weather
}

// A drive for a combination if she's ready for it, or else for the first thing that it needs.
pub fn step_toward(lines: [Line], aim: List<Condition>) -> Plan? {
  claim if result is some(step) { has_at_most_one_new(lines, step.conditions) }

  unfamiliar = aim.filter(it => not handles(lines, it)).sorted_by(it => it.level)
  if unfamiliar.all(it => is_ready_for(lines, it)) and plan(lines, aim) is some(drive) {
    return drive
  }

  unfamiliar.filter_map(it => plan(lines, [first_step(lines, it)])).first()
}

fn first_step(lines: [Line], goal: Condition) -> Condition {
  var step = goal
  while not is_ready_for(lines, step) { step = groundwork(step) else break }
  step
}
