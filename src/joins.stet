// Chooses which of a room's lines to join, and joins them. `before` is always the lines as they
// were before the edit.
import ./effect { has_effect, is_needed }
import ./join_plan { Plan, can_join_at, plan_join_at }
import ./join_ways { Join }
import ./nights { all_week }
import ./rates { Line }

pub spec fn should_join(lines: [Line], upper: Int, lower: Int, way: Join, before: [Line]) -> Bool {
  0 <= upper < lower < lines.size
    and can_join(lines, upper, lower, way)
    and not stay_as_typed(lines[upper], lines[lower], way, before)
}

// Unedited lines are only joined if the change made that possible, and never just as neighbors.
spec fn stay_as_typed(one: Line, other: Line, way: Join, before: [Line]) -> Bool {
  if one.is_edited or other.is_edited { return false }
  if way is :neighbors { return true }
  before.find(one) is some(at)
    and before.find(other) is some(other_at)
    and (can_join(before, at, other_at, :neighbors) or can_join(before, at, other_at, way))
}

spec fn can_join(lines: [Line], one: Int, other: Int, way: Join) -> Bool {
  one != other
    and is_needed(lines, one)
    and is_needed(lines, other)
    and lines[one].rate == lines[other].rate
    and (can_join_at(lines, one, other, way) or can_join_at(lines, other, one, way))
}

// Returns whether any lines were joined.
pub fn join_all(edit lines: List<Line>, way: Join, before: [Line]) -> Bool {
  claim rates.is_safe_edit(lines, old lines)
  claim if not result {
    lines == old lines and every lower in 0..lines.size {
      every upper in 0..lower { not should_join(lines, upper, lower, way, before) }
    }
  }

  count = lines.size
  var lower: Size = 1
  while lower < lines.size {
    invariant lines.size <= count
    invariant if lines.size == count {
      lines == old lines and every done in 0..lower {
        every upper in 0..done { not should_join(lines, upper, done, way, before) }
      }
    }

    if not join_with_one_above(edit lines, lower, way, before) { lower += 1 }
  }

  lines.size < count
}

// Neighbors in the calendar needn't be next to each other in the file.
fn join_with_one_above(edit lines: List<Line>, lower: Size, way: Join, before: [Line]) -> Bool {
  require lower < lines.size
  claim rates.is_safe_edit(lines, old lines)
  claim if result {
    lines.size < (old lines).size
      and any upper in 0..lower { should_join(old lines, upper, lower, way, before) }
  } else {
    lines == old lines
      and every upper in 0..lower { not should_join(lines, upper, lower, way, before) }
  }

  // These save searching a long file for a line that can't be joined in this way.
  if way is not :neighbors and lines[lower].rate.terms.is_contracted { return false }
  if way is :same_days and lines[lower].nights.days == all_week { return false }

  for upper in reverse 0..lower {
    invariant lines == old lines
      and every done in upper..lower { not should_join(lines, done, lower, way, before) }

    is_edited = lines[upper].is_edited or lines[lower].is_edited
    if way is :neighbors and not is_edited { continue }
    if lines[upper].rate != lines[lower].rate { continue }

    // Most pairs don't belong together, and this saves finding that out in both directions.
    if way.find_nights(lines, upper, lower) is none { continue }
    plan = plan_join(lines, upper, lower, way) else {
      // A line with no effect joins nothing, however many copies of it are above.
      if not has_effect(lines, lower) { return false }
      continue
    }

    if not is_edited and could_have_joined(lines[upper], lines[lower], way, before) { continue }
    plan.carry_out(edit lines)
    return true
  }

  false
}

fn could_have_joined(one: Line, other: Line, way: Join, before: [Line]) -> Bool {
  proved require one.rate == other.rate

  at = before.find(one) else return false
  other_at = before.find(other) else return false
  plan_join(before, at, other_at, way) is not none
    or plan_join(before, at, other_at, :neighbors) is not none
}

// The joined line takes the place of `preferred` if it can, and otherwise that of `other`. Either
// may be the upper line, and their order doesn't affect whether there's a plan.
fn plan_join(lines: [Line], preferred: Size, other: Size, way: Join) -> Plan? {
  proved require preferred < lines.size and other < lines.size
  proved require lines[preferred].rate == lines[other].rate
  claim if result is some(plan) { plan.keeps_rates(lines) }
  claim (result is not none) == can_join(lines, preferred, other, way)

  if preferred == other { return none }
  plan =
    try (plan_join_at(lines, preferred, other, way) else plan_join_at(lines, other, preferred, way))

  // A line that's spared despite having no effect stays as it was typed.
  if has_effect(lines, preferred) and has_effect(lines, other) { plan } else { none }
}
