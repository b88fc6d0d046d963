// Chooses what to practice next. Whatever is chosen here, `plan` keeps it to one new thing.
import ./conditions { Condition, Kind, go_together }
import ./experience { combinations, handles, has_managed, has_managed_together, has_met }
import ./experience { lists_every_combination, pair_standing, standing }
import ./ledger { Line }
import ./plans { Plan, has_at_most_one_new, is_built_around, is_drivable, plan }

const max_suggestions = 5

// What she should handle before she first tries a condition.
table groundwork(condition: Condition) -> Condition? {
  :side_streets                          => :parking_lot
  :country_roads or :darkness or :rain   => :side_streets
  :main_roads                            => :intersections
  :downtown                              => :main_roads
  :merging or :heavy_traffic or :passing => :lane_changes
  :highway                               => :merging
  :fog or :snow                          => :rain
  else                                   => none
}

// Busy roads, darkness and bad weather.
fn is_demanding(condition: Condition) -> Bool {
  condition is :main_roads | :downtown | :highway | :heavy_traffic | :darkness
    or condition.is_bad_weather()
}

// Whatever the table says, each of those waits for something other than the parking lot.
claim every it: Condition {
  if it is :darkness | :rain | :fog | :snow | :heavy_traffic | :main_roads | :downtown | :highway {
    groundwork(it) is some(first) and first != :parking_lot
  }
}

// What she has yet to manage before she's offered a condition. It's none if she's ready.
pub fn waits_for(lines: [Line], condition: Condition) -> Condition? {
  claim (result is none) == has_groundwork(lines, condition)
  claim if result is some(first) {
    first.level < condition.level and not has_managed(lines, first)
  }

  first = groundwork(condition) else return none
  if standing(lines, condition) != :unmet { return none }
  if not handles(lines, first) { return first }

  // Any groundwork can be ticked in a parking lot, even merging.
  if is_demanding(condition)
      and not Kind.road.conditions().any(road => road != :parking_lot and handles(lines, road)) {
    return :side_streets
  }

  none
}

spec fn has_groundwork(lines: [Line], condition: Condition) -> Bool {
  first = groundwork(condition) else return true
  has_met(lines, condition)
    or (has_managed(lines, first) and (has_left_the_lot(lines) or not is_demanding(condition)))
}

spec fn has_left_the_lot(lines: [Line]) -> Bool {
  any road: Condition {
    road.kind == :road and road != :parking_lot and has_managed(lines, road)
  }
}

// A real drive with at most one new thing, and nothing that should wait for something else.
spec fn is_within_reach(lines: [Line], drive: [Condition]) -> Bool {
  is_drivable(drive)
    and has_at_most_one_new(lines, drive)
    and every it in drive { has_groundwork(lines, it) }
}

// It has a condition or a combination that she has yet to manage.
spec fn fills_a_gap(lines: [Line], drive: [Condition]) -> Bool {
  (any it in drive { not has_managed(lines, it) }) or any a in drive {
    any b in drive { go_together(a, b) and not has_managed_together(lines, a, b) }
  }
}

spec fn is_worth_suggesting(lines: [Line], weather: Condition, drive: [Condition]) -> Bool {
  drive.has(weather) and is_within_reach(lines, drive) and fills_a_gap(lines, drive)
}

// Drives for a day with this weather, best first. What needed help comes before what's new, and
// both come before new combinations of things that she already handles.
pub fn suggestions(lines: [Line], weather: Condition) -> List<Plan> {
  require weather.kind == :weather
  claim every drive in result { has_at_most_one_new(lines, drive.conditions) }
  claim every drive in result { is_worth_suggesting(lines, weather, drive.conditions) }

  // The page never says that there's no such drive when there is one.
  claim if result.is_empty() {
    every drive: List<Condition> { not is_worth_suggesting(lines, weather, drive) }
  }

  var found = List<Plan>()
  unfamiliar = Condition.all.filter(it => not handles(lines, it))
  by_need = unfamiliar.sorted_by(it => (standing(lines, it) == :unmet, it.level))
  prove every it: Condition { unfamiliar.has(it) != has_managed(lines, it) }
  prove every it: Condition { by_need.has(it) == unfamiliar.has(it) }
  for done, condition in by_need {
    invariant every drive in found { is_worth_suggesting(lines, weather, drive.conditions) }
    invariant if found.is_empty() {
      every tried in by_need[..done] { is_out_of_reach(lines, [tried] + [weather]) }
    }

    if found.size == max_suggestions { return found }
    if plan_if_ready(lines, [condition], given: [weather]) is some(drive) { found.push(drive) }
  }

  prove if found.is_empty() { has_nothing_new(lines, weather) }
  proof nothing_is_missed(lines, weather)
  if unfamiliar.has(weather) { return found }
  for done, (a, b) in combinations {
    invariant every drive in found { is_worth_suggesting(lines, weather, drive.conditions) }
    invariant if found.is_empty() {
      every tried in combinations[..done] { is_settled(lines, weather, tried.0, tried.1) }
    }

    proof lists_every_combination(a, b)
    if found.size == max_suggestions { return found }
    if unfamiliar.has(a) or unfamiliar.has(b) { continue }
    if not can_happen_in(a, weather) or not can_happen_in(b, weather) { continue }
    if pair_standing(lines, a, b) == :managed { continue }
    if plan_if_ready(lines, [a, b], given: [weather]) is some(drive) { found.push(drive) }
  }

  found
}

// A plan would refuse two weathers too, but this spares reading the log for them.
fn can_happen_in(condition: Condition, weather: Condition) -> Bool {
  condition.kind != :weather or condition == weather
}

fn plan_if_ready(lines: [Line], aim: List<Condition>, given: List<Condition> = []) -> Plan? {
  claim if result is some(drive) {
    drive.aim == aim
      and is_within_reach(lines, drive.conditions)
      and (every it in aim { drive.conditions.has(it) })
      and every it in given { drive.conditions.has(it) }
  }

  claim if result is none { is_out_of_reach(lines, aim + given) }

  if (aim + given).all(it => waits_for(lines, it) is none) {
    plan(lines, aim, given: given)
  } else {
    none
  }
}

// A drive for a combination if she's ready for it, or else for the first thing that it needs.
pub fn step_toward(lines: [Line], aim: List<Condition>) -> Plan? {
  claim if result is some(step) { has_at_most_one_new(lines, step.conditions) }
  claim if result is some(step) { is_within_reach(lines, step.conditions) }

  // She's put off with a smaller step, or with none, only if no drive for the aim is within reach.
  claim every drive: List<Condition> {
    if is_within_reach(lines, drive) and aim.all(it => drive.has(it)) {
      result is some(step) and step.aim == aim and aim.all(it => step.conditions.has(it))
    }
  }

  if plan_if_ready(lines, aim) is some(drive) { return drive }

  // If the aim is familiar, the one new thing can be the road or the traffic that it needs.
  extras = Condition.all.sorted_by(it => it.level)
  for done, extra in extras {
    invariant every tried in extras[..done] { is_out_of_reach(lines, aim + [tried]) }

    if plan_if_ready(lines, aim, given: [extra]) is some(drive) { return drive }
  }

  proof one_extra_is_enough(lines, aim)
  unfamiliar = aim.filter(it => not handles(lines, it)).sorted_by(it => it.level)
  unfamiliar.filter_map(it => plan_if_ready(lines, [first_step(lines, it)])).first()
}

fn first_step(lines: [Line], goal: Condition) -> Condition {
  claim terminates

  var step = goal
  while waits_for(lines, step) is some(first) {
    decreases step.level

    step = first
  }

  step
}

// Until she has managed a road other than a parking lot, the drive has no busy road, darkness or
// bad weather that she hasn't met, whatever was logged there.
spec fn spares_a_beginner(lines: [Line], drive: [Condition]) -> Bool {
  (any road: Condition {
    road.kind == :road and road != :parking_lot and has_managed(lines, road)
  })
    or every it in drive {
      if it is :main_roads | :downtown | :highway | :heavy_traffic | :darkness | :rain | :fog
          | :snow {
        has_met(lines, it)
      }
    }
}

// Every drive that the page offers comes from one of these two functions.
pub proof fn no_offer_rushes_a_beginner(lines: [Line], weather: Condition, aim: List<Condition>) {
  require weather.kind == :weather
  claim every drive in suggestions(lines, weather) { spares_a_beginner(lines, drive.conditions) }
  claim if step_toward(lines, aim) is some(step) { spares_a_beginner(lines, step.conditions) }
}

// The rest of this file proves that the searches above miss no drive.

// No drive within reach has all of these, and nothing else that's new.
spec fn is_out_of_reach(lines: [Line], wanted: [Condition]) -> Bool {
  opaque

  every drive: List<Condition> {
    not (is_within_reach(lines, drive) and is_built_around(lines, drive, wanted))
  }
}

spec fn has_nothing_new(lines: [Line], weather: Condition) -> Bool {
  every it: Condition {
    has_managed(lines, it) or is_out_of_reach(lines, [it] + [weather])
  }
}

// A combination that gives no drive of familiar things to suggest.
spec fn is_settled(lines: [Line], weather: Condition, a: Condition, b: Condition) -> Bool {
  not has_managed(lines, a)
    or not has_managed(lines, b)
    or not can_happen_in(a, weather)
    or not can_happen_in(b, weather)
    or has_managed_together(lines, a, b)
    or is_out_of_reach(lines, [a, b, weather])
}

spec fn has_tried_everything(lines: [Line], weather: Condition) -> Bool {
  has_nothing_new(lines, weather)
    and if has_managed(lines, weather) {
      every pair in combinations { is_settled(lines, weather, pair.0, pair.1) }
    }
}

proof fn nothing_is_missed(lines: [Line], weather: Condition) {
  require weather.kind == :weather
  claim if has_tried_everything(lines, weather) {
    every drive: List<Condition> { not is_worth_suggesting(lines, weather, drive) }
  }

  if has_tried_everything(lines, weather) {
    prove every drive: List<Condition> { not is_worth_suggesting(lines, weather, drive) } by {
      rule_out(lines, weather, drive)
    }
  }
}

// The drive would have been found by its one new thing, or else by a combination that it has.
proof fn rule_out(lines: [Line], weather: Condition, drive: List<Condition>) {
  require weather.kind == :weather and has_nothing_new(lines, weather)
  require if has_managed(lines, weather) {
    every pair in combinations { is_settled(lines, weather, pair.0, pair.1) }
  }

  claim not is_worth_suggesting(lines, weather, drive)

  if is_worth_suggesting(lines, weather, drive) {
    prove every it in drive { has_managed(lines, it) } by {
      if not has_managed(lines, it) { prove is_built_around(lines, drive, [it] + [weather]) }
    }

    prove every a in drive {
      every b in drive {
        if go_together(a, b) { has_managed_together(lines, a, b) }
      }
    } by {
      lists_every_combination(a, b)
      prove can_happen_in(a, weather) and can_happen_in(b, weather)
      prove is_built_around(lines, drive, [a, b, weather])
        and is_built_around(lines, drive, [b, a, weather])
      prove not is_out_of_reach(lines, [a, b, weather])
        and not is_out_of_reach(lines, [b, a, weather])
      prove has_managed_together(lines, a, b) == has_managed_together(lines, b, a)
    }
  }
}

// A drive within reach has at most one new thing beside its aim, so trying each extra finds it.
proof fn one_extra_is_enough(lines: [Line], aim: List<Condition>) {
  require is_out_of_reach(lines, aim)
  require every extra: Condition { is_out_of_reach(lines, aim + [extra]) }
  claim every drive: List<Condition> {
    not (is_within_reach(lines, drive) and aim.all(it => drive.has(it)))
  }

  prove every drive: List<Condition> {
    not (is_within_reach(lines, drive) and aim.all(it => drive.has(it)))
  } by {
    if drive.first_where(it => not has_managed(lines, it)) is some(new) {
      prove if is_within_reach(lines, drive) and aim.all(it => drive.has(it)) {
        is_built_around(lines, drive, aim + [new])
      }
    }
  }
}
