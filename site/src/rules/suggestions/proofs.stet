// The terms that the searches' claims use, and the proof that those searches miss no drive.
part of suggestions

// A real drive with at most one new thing, and nothing that should wait for something else.
spec fn is_within_reach(lines: [Line], drive: [Condition]) -> Bool {
  is_drivable(drive)
    and has_at_most_one_new(lines, drive)
    and every it in drive { is_ready_for(lines, it) }
}

// It has a condition or a combination that she has yet to manage.
spec fn fills_a_gap(lines: [Line], drive: [Condition]) -> Bool {
  (any it in drive { not has_managed(lines, it) }) or any a in drive {
    any b in drive { go_together(a, b) and not has_managed_together(lines, a, b) }
  }
}

spec fn is_worth_suggesting(lines: [Line], weather: Condition, drive: [Condition]) -> Bool {
  drive.has(weather) and is_within_reach(lines, drive) and fills_a_gap(lines, drive)
}

// No drive within reach has all of these, and nothing else that's new.
spec fn is_out_of_reach(lines: [Line], wanted: [Condition]) -> Bool {
  opaque

  every drive: List<Condition> {
    not (is_within_reach(lines, drive) and is_built_around(lines, drive, wanted))
  }
}

spec fn has_nothing_new(lines: [Line], weather: Condition) -> Bool {
  every it: Condition {
    has_managed(lines, it) or is_out_of_reach(lines, [it] + [weather])
  }
}

// A combination that gives no drive of familiar things to suggest.
spec fn is_settled(lines: [Line], weather: Condition, a: Condition, b: Condition) -> Bool {
  not has_managed(lines, a)
    or not has_managed(lines, b)
    or not can_happen_in(a, weather)
    or not can_happen_in(b, weather)
    or has_managed_together(lines, a, b)
    or is_out_of_reach(lines, [a, b, weather])
}

// All that was found is worth suggesting, and nothing was found only if none of `tried` has a
// drive.
spec fn accounts_for_conditions(
  lines: [Line],
  weather: Condition,
  found: [Plan],
  tried: [Condition],
) -> Bool {
  (every drive in found { is_worth_suggesting(lines, weather, drive.conditions) })
    and if found.is_empty() {
      every it in tried { is_out_of_reach(lines, [it] + [weather]) }
    }
}

spec fn accounts_for_combinations(
  lines: [Line],
  weather: Condition,
  found: [Plan],
  tried: [(Condition, Condition)],
) -> Bool {
  (every drive in found { is_worth_suggesting(lines, weather, drive.conditions) })
    and if found.is_empty() {
      every it in tried { is_settled(lines, weather, it.0, it.1) }
    }
}

spec fn has_tried_everything(lines: [Line], weather: Condition) -> Bool {
  has_nothing_new(lines, weather)
    and if has_managed(lines, weather) {
      every pair in combinations { is_settled(lines, weather, pair.0, pair.1) }
    }
}

proof fn nothing_is_missed(lines: [Line], weather: Condition) {
  require weather.kind == :weather
  claim if has_tried_everything(lines, weather) {
    every drive: List<Condition> { not is_worth_suggesting(lines, weather, drive) }
  }

  if has_tried_everything(lines, weather) {
    prove every drive: List<Condition> { not is_worth_suggesting(lines, weather, drive) } by {
      rule_out(lines, weather, drive)
    }
  }
}

// The drive would have been found by its one new thing, or else by a combination that it has.
proof fn rule_out(lines: [Line], weather: Condition, drive: List<Condition>) {
  require weather.kind == :weather and has_nothing_new(lines, weather)
  require if has_managed(lines, weather) {
    every pair in combinations { is_settled(lines, weather, pair.0, pair.1) }
  }

  claim not is_worth_suggesting(lines, weather, drive)

  if is_worth_suggesting(lines, weather, drive) {
    prove every it in drive { has_managed(lines, it) } by {
      if not has_managed(lines, it) { prove is_built_around(lines, drive, [it] + [weather]) }
    }

    prove every a in drive {
      every b in drive {
        if go_together(a, b) { has_managed_together(lines, a, b) }
      }
    } by {
      lists_every_combination(a, b)
      prove can_happen_in(a, weather) and can_happen_in(b, weather)
      prove is_built_around(lines, drive, [a, b, weather])
        and is_built_around(lines, drive, [b, a, weather])
      prove not is_out_of_reach(lines, [a, b, weather])
        and not is_out_of_reach(lines, [b, a, weather])
      prove has_managed_together(lines, a, b) == has_managed_together(lines, b, a)
    }
  }
}

// A drive within reach has at most one new thing beside its aim, so trying each extra finds it.
proof fn one_extra_is_enough(lines: [Line], aim: List<Condition>) {
  require is_out_of_reach(lines, aim)
  require every extra: Condition { is_out_of_reach(lines, aim + [extra]) }
  claim every drive: List<Condition> {
    not (is_within_reach(lines, drive) and aim.all(it => drive.has(it)))
  }

  prove every drive: List<Condition> {
    not (is_within_reach(lines, drive) and aim.all(it => drive.has(it)))
  } by {
    if drive.first_where(it => not has_managed(lines, it)) is some(new) {
      prove if is_within_reach(lines, drive) and aim.all(it => drive.has(it)) {
        is_built_around(lines, drive, aim + [new])
      }
    }
  }
}
