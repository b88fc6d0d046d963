// What the learner has met so far, alone and in combination, and how it went.
import ./conditions { Condition, go_together }
import ./ledger { Line }

// Getting home just after sunset isn't experience of the dark. A light counts once it lasts this
// long, or for half of a shorter drive.
pub const minutes_to_meet_a_light = 15

pub table Standing | label: Str {
  unmet            | "Not met yet"
  needs_help       | "Needed help"
  managed          | "Managed alone"
}

pub fn met(line: Line, condition: Condition) -> Bool {
  match condition {
    :daylight => lasted(line, line.driven().day)
    :darkness => lasted(line, line.driven().night) or line.drive.helped.has(:darkness)
    else => line.drive.met.has(condition)
  }
}

fn lasted(line: Line, minutes: Int) -> Bool {
  minutes >= minutes_to_meet_a_light or minutes * 2 >= line.drive.length()
}

// What the brief means by "managed without help".
pub spec fn has_managed(lines: [Line], condition: Condition) -> Bool {
  any line in lines {
    met(line, condition) and not line.drive.helped.has(condition)
  }
}

// Goes by the latest drive that had both, so a skill that has slipped needs practice again.
// Overlapping entries are left out, since at least one of them is wrong.
pub fn pair_standing(lines: [Line], a: Condition, b: Condition) -> Standing {
  claim if result == :managed { has_managed(lines, a) and has_managed(lines, b) }
  claim (result == :unmet)
    == every line in lines { line.is_overlapping or not met(line, a) or not met(line, b) }

  for line in reverse lines {
    if line.is_overlapping or not met(line, a) or not met(line, b) { continue }
    return if line.drive.helped.has(a) or line.drive.helped.has(b) { :needs_help } else { :managed }
  }

  :unmet
}

pub fn standing(lines: [Line], condition: Condition) -> Standing {
  pair_standing(lines, condition, condition)
}

pub fn handles(lines: [Line], condition: Condition) -> Bool {
  claim if result { has_managed(lines, condition) }

  standing(lines, condition) == :managed
}

// Every combination that can be driven, once each, with the easiest first.
pub const combinations: List<(Condition, Condition)> = all_combinations()

fn all_combinations() -> List<(Condition, Condition)> {
  var pairs = List<(Condition, Condition)>()
  for a in Condition.all {
    for b in Condition.all {
      if Int(a) > Int(b) and go_together(a, b) { pairs.push((a, b)) }
    }
  }

  pairs.sorted_by(((a, b)) => a.level + b.level)
}

pub fn count_combinations(lines: [Line], wanted: Standing) -> Int {
  combinations.count(((a, b)) => pair_standing(lines, a, b) == wanted)
}
