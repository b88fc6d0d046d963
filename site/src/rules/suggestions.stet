// Chooses what to practice next. Whatever is chosen here, `plan` keeps it to one new thing.
import ./conditions { Condition, Kind, go_together }
import ./experience { combinations, handles, has_managed, has_managed_together, has_met }
import ./experience { lists_every_combination, pair_standing, standing }
import ./ledger { Line }
import ./plans { Plan, has_at_most_one_new, is_built_around, is_drivable, plan }

part suggestions/waiting, suggestions/proofs

const max_suggestions = 5

// Drives for a day with this weather, best first. What needed help comes before what's new, and
// both come before new combinations of things that she already handles.
pub fn suggestions(lines: [Line], weather: Condition) -> List<Plan> {
  require weather.kind == :weather
  claim every drive in result { has_at_most_one_new(lines, drive.conditions) }
  claim every drive in result { is_worth_suggesting(lines, weather, drive.conditions) }

  // The page never says that there's no such drive when there is one.
  claim if result.is_empty() {
    every drive: List<Condition> { not is_worth_suggesting(lines, weather, drive) }
  }

  var found = List<Plan>()
  unfamiliar = Condition.all.filter(it => not handles(lines, it))
  by_need = unfamiliar.sorted_by(it => (standing(lines, it) == :unmet, it.level))
  prove every it: Condition { unfamiliar.has(it) != has_managed(lines, it) }
  prove every it: Condition { by_need.has(it) == unfamiliar.has(it) }
  for done, condition in by_need {
    invariant accounts_for_conditions(lines, weather, found, by_need[..done])

    if found.size == max_suggestions { return found }
    if plan_if_ready(lines, [condition], given: [weather]) is some(drive) { found.push(drive) }
  }

  prove if found.is_empty() { has_nothing_new(lines, weather) }
  proof nothing_is_missed(lines, weather)
  if unfamiliar.has(weather) { return found }
  for done, (a, b) in combinations {
    invariant accounts_for_combinations(lines, weather, found, combinations[..done])

    proof lists_every_combination(a, b)

    if found.size == max_suggestions { return found }
    if unfamiliar.has(a) or unfamiliar.has(b) { continue }
    if not can_happen_in(a, weather) or not can_happen_in(b, weather) { continue }
    if pair_standing(lines, a, b) == :managed { continue }
    if plan_if_ready(lines, [a, b], given: [weather]) is some(drive) { found.push(drive) }
  }

  found
}

// A drive for a combination if she's ready for it, or else for the first thing that it needs.
pub fn step_toward(lines: [Line], aim: List<Condition>) -> Plan? {
  claim if result is some(step) { has_at_most_one_new(lines, step.conditions) }
  claim if result is some(step) { is_within_reach(lines, step.conditions) }

  // She's put off with a smaller step, or with none, only if no drive for the aim is within reach.
  claim every drive: List<Condition> {
    if is_within_reach(lines, drive) and aim.all(it => drive.has(it)) {
      result is some(step) and step.aim == aim and aim.all(it => step.conditions.has(it))
    }
  }

  if plan_if_ready(lines, aim) is some(drive) { return drive }

  // If the aim is familiar, the one new thing can be the road or the traffic that it needs.
  extras = Condition.all.sorted_by(it => it.level)
  for done, extra in extras {
    invariant every tried in extras[..done] { is_out_of_reach(lines, aim + [tried]) }

    if plan_if_ready(lines, aim, given: [extra]) is some(drive) { return drive }
  }

  proof one_extra_is_enough(lines, aim)
  unfamiliar = aim.filter(it => not handles(lines, it)).sorted_by(it => it.level)
  unfamiliar.filter_map(it => plan_if_ready(lines, [first_step(lines, it)])).first()
}

fn plan_if_ready(lines: [Line], aim: List<Condition>, given: List<Condition> = []) -> Plan? {
  claim if result is some(drive) {
    drive.aim == aim
      and is_within_reach(lines, drive.conditions)
      and (every it in aim { drive.conditions.has(it) })
      and every it in given { drive.conditions.has(it) }
  }

  claim if result is none { is_out_of_reach(lines, aim + given) }

  if (aim + given).all(it => waits_for(lines, it) is none) {
    plan(lines, aim, given: given)
  } else {
    none
  }
}

// A plan would refuse two weathers too, but this spares reading the log for them.
fn can_happen_in(condition: Condition, weather: Condition) -> Bool {
  condition.kind != :weather or condition == weather
}

fn first_step(lines: [Line], goal: Condition) -> Condition {
  claim terminates

  var step = goal
  while waits_for(lines, step) is some(first) {
    decreases step.level

    step = first
  }

  step
}
