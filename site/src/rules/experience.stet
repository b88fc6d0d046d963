// What the learner has met so far, alone and in combination, and how it went.
import ./conditions { Condition, go_together }
import ./drive { Drive }
import ./ledger { Line, tally }
import ./legs { sun_down_minutes }
import ./sun { NightRule }

// Getting home just after sunset isn't experience of the dark. A light counts once it lasts this
// long, or for half of a shorter drive.
pub const minutes_to_meet_a_light = 15

pub table Standing | label: Str {
  unmet            | "Not met yet"
  needs_help       | "Needed help"
  managed          | "Managed alone"
}

pub fn met(line: Line, condition: Condition) -> Bool {
  claim result == was_on(line, condition)

  if line.drive.helped.has(condition) { return true }
  match condition {
    :daylight => lasted(line, line.drive.length() - line.sun_down)
    :darkness => lasted(line, line.sun_down)
    else => line.drive.met.has(condition)
  }
}

fn lasted(line: Line, minutes: Int) -> Bool {
  minutes >= minutes_to_meet_a_light or minutes * 2 >= line.drive.length()
}

// The README's rule for meeting a condition. Help with one shows that it was there.
spec fn was_on(line: Line, condition: Condition) -> Bool {
  if line.drive.helped.has(condition) { return true }
  length = line.drive.end.at - line.drive.start.at
  half_minutes = min(30, length)
  if condition == :daylight {
    return 2 * (length - sun_down_minutes(line.drive)) >= half_minutes
  }

  if condition != :darkness { return line.drive.met.has(condition) }
  2 * sun_down_minutes(line.drive) >= half_minutes
}

// Whether an entry says anything about how she copes with two conditions at once. One that overlaps
// another shows only its help.
spec fn shows(line: Line, a: Condition, b: Condition) -> Bool {
  was_on(line, a)
    and was_on(line, b)
    and (not line.is_overlapping or line.drive.helped.has(a) or line.drive.helped.has(b))
}

pub spec fn has_met(lines: [Line], condition: Condition) -> Bool {
  any line in lines { shows(line, condition, condition) }
}

// The latest entry that shows both has no help with either.
pub spec fn has_managed_together(lines: [Line], a: Condition, b: Condition) -> Bool {
  latest = lines.last_where(line => shows(line, a, b)) else return false
  not latest.drive.helped.has(a) and not latest.drive.helped.has(b)
}

// What the brief means by "managed without help".
pub spec fn has_managed(lines: [Line], condition: Condition) -> Bool {
  has_managed_together(lines, condition, condition)
}

// The same from the learner's side, by the clock and not by any list's order. What's taken for
// familiar she has done alone, on a drive that nothing contradicts, since any entry last had help.
pub proof fn familiar_means_done_alone(
  drives: [Drive],
  rule: NightRule,
  cap: Size,
  condition: Condition,
) {
  spec lines = tally(drives, rule, cap)

  claim has_managed(lines, condition) == any alone in lines {
    not alone.is_overlapping and was_on(alone, condition) and every other in lines {
      if other.drive.helped.has(condition) { other.drive.end.at <= alone.drive.start.at }
    }
  }
}

// Likewise for a square, where help with either half counts if the entry had both.
pub proof fn a_managed_square_was_done_alone(
  drives: [Drive],
  rule: NightRule,
  cap: Size,
  a: Condition,
  b: Condition,
) {
  spec lines = tally(drives, rule, cap)

  claim has_managed_together(lines, a, b) == any alone in lines {
    not alone.is_overlapping and was_on(alone, a) and was_on(alone, b) and every other in lines {
      if was_on(other, a)
          and was_on(other, b)
          and other.drive.helped.any(it => it == a or it == b) {
        other.drive.end.at <= alone.drive.start.at
      }
    }
  }
}

// Goes by the latest drive that had both, so a skill that has slipped needs practice again. One of
// two overlapping entries is wrong, so neither shows a skill, but it's safer to believe their help.
pub fn pair_standing(lines: [Line], a: Condition, b: Condition) -> Standing {
  claim (result == :managed) == has_managed_together(lines, a, b)
  claim (result == :unmet) == every line in lines { not shows(line, a, b) }

  for line in reverse lines {
    if not met(line, a) or not met(line, b) { continue }
    if line.drive.helped.has(a) or line.drive.helped.has(b) { return :needs_help }
    if not line.is_overlapping { return :managed }
  }

  :unmet
}

// The license's rules are about hours, and have no say in what she can do.
pub proof fn squares_ignore_the_requirements(
  drives: [Drive],
  rules: (NightRule, NightRule),
  caps: (Size, Size),
  a: Condition,
  b: Condition,
) {
  spec before = tally(drives, rules.0, caps.0)
  spec after = tally(drives, rules.1, caps.1)

  claim pair_standing(before, a, b) == pair_standing(after, a, b)

  prove before.size == after.size
  prove every i, line in before { identical(line.drive, after[i].drive) }
  prove every i, line in before { line.is_overlapping == after[i].is_overlapping }
  prove every i, line in before { shows(line, a, b) == shows(after[i], a, b) }
}

pub fn standing(lines: [Line], condition: Condition) -> Standing {
  pair_standing(lines, condition, condition)
}

pub fn handles(lines: [Line], condition: Condition) -> Bool {
  claim result == has_managed(lines, condition)
  claim if result { has_met(lines, condition) }

  standing(lines, condition) == :managed
}

// Every combination that can be driven, once each, with the easiest first.
pub const combinations: Combinations = all_combinations()

// The build tests this, which is how a proof knows that the constant leaves nothing out.
pub type Combinations = List<(Condition, Condition)> where has_every_pair(it)

fn all_combinations() -> List<(Condition, Condition)> {
  var pairs = List<(Condition, Condition)>()
  for a in Condition.all {
    for b in Condition.all {
      if Int(a) > Int(b) and go_together(a, b) { pairs.push((a, b)) }
    }
  }

  pairs.sorted_by(((a, b)) => a.level + b.level)
}

fn has_every_pair(pairs: [(Condition, Condition)]) -> Bool {
  Condition.all.all(a => Condition.all.all(b => is_listed(pairs, a, b) == go_together(a, b)))
}

fn is_listed(pairs: [(Condition, Condition)], a: Condition, b: Condition) -> Bool {
  pairs.has((a, b)) or pairs.has((b, a))
}

pub proof fn lists_every_combination(a: Condition, b: Condition) {
  claim is_listed(combinations, a, b) == go_together(a, b)

  prove Condition.all[Int(a)] == a and Condition.all[Int(b)] == b
}

pub fn count_combinations(lines: [Line], wanted: Standing) -> Int {
  combinations.count(((a, b)) => pair_standing(lines, a, b) == wanted)
}
