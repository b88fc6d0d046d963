// Builds a whole drive around something to practice. Only this file can make a Plan.
import ./conditions { Condition, Kind, go_together }
import ./experience { handles, has_managed, pair_standing }
import ./ledger { Line }

// `aim` is what the drive is for, and `conditions` is all that it involves, with the aim.
pub type Plan { pub readonly aim: List<Condition>, pub readonly conditions: List<Condition> }

// Every drive has a road, some light, some weather and some traffic.
const setting: List<Kind> = [:road, :light, :weather, :traffic]

// Of any two conditions on the drive, she has managed at least one without help.
pub spec fn has_at_most_one_new(lines: [Line], drive: Plan) -> Bool {
  every a in drive.conditions {
    every b in drive.conditions { a == b or has_managed(lines, a) or has_managed(lines, b) }
  }
}

// Returns none if there's no way to practice `aim` without meeting two new things at once.
// `given` is what the drive will have in any case, such as today's weather.
pub fn plan(lines: [Line], aim: List<Condition>, given: List<Condition> = []) -> Plan? {
  claim if result is some(drive) { has_at_most_one_new(lines, drive) }

  // It doesn't get there by leaving anything out.
  claim if result is some(drive) {
    every kind in setting { has_kind(drive.conditions, kind) }
  }

  claim if result is some(drive) {
    every it in aim + given { drive.conditions.has(it) }
  }

  var conditions = aim + given.filter(it => not aim.has(it))
  if conditions.first_where(it => not handles(lines, it)) is some(new) {
    if conditions.any(it => it != new and not handles(lines, it)) { return none }
  }

  for kind in setting {
    if not has_kind(conditions, kind) { conditions.push(try easiest(lines, kind, conditions)) }
  }

  if fresh_maneuver(lines, conditions) is some(maneuver) { conditions.push(maneuver) }
  Plan { aim, conditions }
}

fn has_kind(conditions: [Condition], kind: Kind) -> Bool { conditions.any(it => it.kind == kind) }

pub fn Plan.of_kind(self, kind: Kind) -> List<Condition> {
  @conditions.filter(it => it.kind == kind)
}

// The easiest condition of a kind that she handles, and that suits those already chosen.
fn easiest(lines: [Line], kind: Kind, chosen: [Condition]) -> Condition? {
  claim if result is some(found) { found.kind == kind and has_managed(lines, found) }

  suitable =
    Condition.all.filter(it => it.kind == kind and chosen.all(other => go_together(it, other)))
  suitable.first_where(
    it => (it != :parking_lot or chosen.any(begins_off_the_road)) and handles(lines, it)
  ) else suitable.first_where(it => handles(lines, it))
}

// A parking lot is the place to learn these. For the rest, it's only a last resort.
fn begins_off_the_road(condition: Condition) -> Bool { condition is :stops | :reversing | :snow }

// A maneuver that she handles, but hasn't yet managed in every part of this setting.
fn fresh_maneuver(lines: [Line], chosen: [Condition]) -> Condition? {
  claim if result is some(found) { has_managed(lines, found) }

  around = chosen.filter(it => it.kind != :maneuver)
  Kind.maneuver.conditions()
    .first_where(it => not chosen.has(it) and handles(lines, it) and fills_a_gap(lines, it, around))
}

fn fills_a_gap(lines: [Line], maneuver: Condition, around: [Condition]) -> Bool {
  around.all(it => go_together(maneuver, it))
    and around.any(it => pair_standing(lines, maneuver, it) != :managed)
}
