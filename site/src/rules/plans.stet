// Builds a whole drive around something to practice. Only this file can make a Plan.
import ./conditions { Condition, Kind, has_room_for }
import ./experience { handles, has_managed, pair_standing }
import ./ledger { Line }

// `aim` is what the drive is for, and `conditions` is all that it involves, with the aim.
pub type Plan { pub readonly aim: List<Condition>, pub readonly conditions: List<Condition> }

// Every drive has a road, some light, some weather and some traffic.
const setting: List<Kind> = [:road, :light, :weather, :traffic]

// Whether these could all be on one drive, with none of its setting left out or given twice.
pub spec fn is_drivable(drive: [Condition]) -> Bool {
  (every kind: Kind {
    kind == :maneuver or any it in drive { it.kind == kind }
  })
    and every a in drive {
      every b in drive { a == b or can_share_a_drive(a, b) }
    }
}

spec fn can_share_a_drive(a: Condition, b: Condition) -> Bool {
  if a.kind == :road { has_room_for(a, b) } else { a.kind != b.kind or a.kind == :maneuver }
}

// Of any two conditions on the drive, she has managed at least one without help.
pub spec fn has_at_most_one_new(lines: [Line], drive: [Condition]) -> Bool {
  every a in drive {
    every b in drive { a == b or has_managed(lines, a) or has_managed(lines, b) }
  }
}

// The drive has all that's wanted, and she has managed whatever else it has.
pub spec fn is_built_around(lines: [Line], drive: [Condition], wanted: [Condition]) -> Bool {
  is_drivable(drive)
    and (every it in wanted { drive.has(it) })
    and every it in drive { wanted.has(it) or has_managed(lines, it) }
}

// Fills out `aim` with things that she handles. `given` is what the drive will have in any case,
// such as today's weather.
pub fn plan(lines: [Line], aim: List<Condition>, given: List<Condition> = []) -> Plan? {
  claim if result is some(drive) { has_at_most_one_new(lines, drive.conditions) }

  // It doesn't get there by leaving anything out, or by a drive that can't be driven.
  claim if result is some(drive) {
    drive.aim == aim and is_built_around(lines, drive.conditions, aim + given)
  }

  // Nor by giving up.
  claim if result is none {
    every drive: List<Condition> {
      not (is_built_around(lines, drive, aim + given) and has_at_most_one_new(lines, drive))
    }
  }

  wanted = aim + given.filter(it => not aim.has(it))
  if wanted.first_where(it => not handles(lines, it)) is some(new) {
    if wanted.any(it => it != new and not handles(lines, it)) { return none }
  }

  for road in roads_to_try(wanted) {
    var conditions = fill_out(lines, road, wanted) else continue
    if fresh_maneuver(lines, road, conditions) is some(maneuver) { conditions.push(maneuver) }
    return Plan { aim, conditions }
  }

  none
}

pub fn Plan.of_kind(self, kind: Kind) -> List<Condition> {
  @conditions.filter(it => it.kind == kind)
}

// Easiest first. An easy road may have no room for the only traffic that she knows, so all are
// tried.
fn roads_to_try(wanted: [Condition]) -> List<Condition> {
  claim every it: Condition { result.has(it) == (it.kind == :road) }

  roads = Kind.road.conditions()
  if wanted.any(begins_off_the_road) { return roads }
  roads.filter(it => it != :parking_lot) + [Condition.parking_lot]
}

// Adds the road, and the easiest light, weather and traffic that she handles and that it has.
fn fill_out(lines: [Line], road: Condition, wanted: List<Condition>) -> List<Condition>? {
  proved require road.kind == :road
  claim if result is some(drive) { drive.has(road) and is_built_around(lines, drive, wanted) }
  claim if result is none {
    every drive: List<Condition> {
      not (drive.has(road) and is_built_around(lines, drive, wanted))
    }
  }

  if not wanted.all(it => fits(road, it)) or has_two_of_a_kind(wanted) { return none }

  var conditions = wanted
  for done, kind in setting {
    invariant not has_two_of_a_kind(conditions)
    invariant every it in conditions {
      fits(road, it) and (wanted.has(it) or has_managed(lines, it))
    }

    invariant every it in wanted { conditions.has(it) }
    invariant every earlier in setting[..done] {
      any it in conditions { it.kind == earlier }
    }

    if conditions.any(it => it.kind == kind) { continue }
    conditions.push(try kind.conditions().first_where(it => fits(road, it) and handles(lines, it)))
  }

  conditions
}

fn fits(road: Condition, other: Condition) -> Bool { other == road or has_room_for(road, other) }

fn has_two_of_a_kind(conditions: [Condition]) -> Bool {
  conditions.any(a => a.kind != :maneuver and conditions.any(b => a != b and a.kind == b.kind))
}

// A parking lot is the place to learn these. For the rest, it's only a last resort.
fn begins_off_the_road(condition: Condition) -> Bool { condition is :stops | :reversing | :snow }

// A maneuver that she handles, but hasn't yet managed in every part of this setting.
fn fresh_maneuver(lines: [Line], road: Condition, chosen: [Condition]) -> Condition? {
  claim if result is some(found) {
    found.kind == :maneuver and fits(road, found) and has_managed(lines, found)
  }

  around = chosen.filter(it => it.kind != :maneuver)
  Kind.maneuver.conditions()
    .filter(it => fits(road, it) and not chosen.has(it))
    .first_where(it => handles(lines, it) and needs_practice_in(lines, it, around))
}

fn needs_practice_in(lines: [Line], maneuver: Condition, around: [Condition]) -> Bool {
  around.any(it => pair_standing(lines, maneuver, it) != :managed)
}
