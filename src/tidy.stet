// Cleans up a room's lines after an edit, without changing any night's rate or contract.
import ./effect
import ./exceptions
import ./holes { Hole }
import ./join_ways { Join }
import ./nights { Night, Nights, all_week }
import ./rates { Layer, Line }

// Whether there's nothing left to remove or join. `before` is the lines as they were before the
// edit.
pub spec fn is_done(lines: [Line], before: [Line]) -> Bool {
  (every at in 0..lines.size { effect.may_stay(lines, at, before) })
    and every lower in 0..lines.size {
      every upper in 0..lower {
        every way: Join { not should_join(lines, upper, lower, way, before) }
      }
    }
}

spec fn should_join(lines: [Line], upper: Int, lower: Int, way: Join, before: [Line]) -> Bool {
  0 <= upper < lower < lines.size
    and can_join(lines, upper, lower, way)
    and not stay_as_typed(lines[upper], lines[lower], way, before)
}

// Unedited lines are only joined if the change made that possible, and never just as neighbors.
spec fn stay_as_typed(one: Line, other: Line, way: Join, before: [Line]) -> Bool {
  if one.is_edited or other.is_edited { return false }
  if way is :neighbors { return true }
  before.find(one) is some(at)
    and before.find(other) is some(other_at)
    and (can_join(before, at, other_at, :neighbors) or can_join(before, at, other_at, way))
}

spec fn can_join(lines: [Line], one: Int, other: Int, way: Join) -> Bool {
  one != other
    and effect.is_needed(lines, one)
    and effect.is_needed(lines, other)
    and lines[one].rate == lines[other].rate
    and (can_join_at(lines, one, other, way) or can_join_at(lines, other, one, way))
}

// Whether one line in the place of `kept` can stand for both, and leave every night its rate.
spec fn can_join_at(lines: [Line], kept: Int, moved: Int, way: Join) -> Bool {
  0 <= kept < lines.size
    and 0 <= moved < lines.size
    and way.nights_of(lines, kept, moved) is some(both)
    and rates.same_rates(lines.with_item_at(kept, lines[kept].moved_to(both)).without(moved), lines)
}

pub fn after_edit(edit lines: List<Line>, before: [Line]) {
  claim rates.is_safe_edit(lines, old lines)
  claim is_done(lines, before)

  // Each step can clear the way for another. Joins wait until there's nothing to remove, or a line
  // that's about to go could take its neighbor with it. Neighbors go first, and so keep their days.
  loop {
    if effect.remove_ineffective(edit lines, before) { continue }
    if join_all(edit lines, :neighbors, before) { continue }
    if join_all(edit lines, :season, before) { continue }
    if join_all(edit lines, :same_days, before) { continue }
    if join_all(edit lines, :piece_on_days, before) { continue }
    if not exceptions.sort(edit lines) { return }
  }
}

fn join_all(edit lines: List<Line>, way: Join, before: [Line]) -> Bool {
  claim rates.is_safe_edit(lines, old lines)
  claim if not result {
    lines == old lines and every lower in 0..lines.size {
      every upper in 0..lower { not should_join(lines, upper, lower, way, before) }
    }
  }

  count = lines.size
  var lower: Size = 1
  while lower < lines.size {
    invariant lines.size <= count
    invariant if lines.size == count {
      lines == old lines and every done in 0..lower {
        every upper in 0..done { not should_join(lines, upper, done, way, before) }
      }
    }

    if not join_with_one_above(edit lines, lower, way, before) { lower += 1 }
  }

  lines.size < count
}

// Neighbors in the calendar needn't be next to each other in the file.
fn join_with_one_above(edit lines: List<Line>, lower: Size, way: Join, before: [Line]) -> Bool {
  require lower < lines.size
  claim rates.is_safe_edit(lines, old lines)
  claim if result {
    lines.size < (old lines).size
      and any upper in 0..lower { should_join(old lines, upper, lower, way, before) }
  } else {
    lines == old lines
      and every upper in 0..lower { not should_join(lines, upper, lower, way, before) }
  }

  // These save searching a long file for a line that can't be joined in this way.
  if way is not :neighbors and lines[lower].rate.terms.is_contracted { return false }
  if way is :same_days and lines[lower].nights.days == all_week { return false }

  for upper in reverse 0..lower {
    invariant lines == old lines
      and every done in upper..lower { not should_join(lines, done, lower, way, before) }

    is_edited = lines[upper].is_edited or lines[lower].is_edited
    if way is :neighbors and not is_edited { continue }
    if lines[upper].rate != lines[lower].rate { continue }

    // Most pairs don't belong together, and this saves finding that out in both directions.
    if way.find_nights(lines, upper, lower) is none { continue }
    plan = plan_join(lines, upper, lower, way) else {
      // A line with no effect joins nothing, however many copies of it are above.
      if not effect.has_effect(lines, lower) { return false }
      continue
    }

    if not is_edited and could_have_joined(lines[upper], lines[lower], way, before) { continue }
    plan.carry_out(edit lines)
    return true
  }

  false
}

fn could_have_joined(one: Line, other: Line, way: Join, before: [Line]) -> Bool {
  proved require one.rate == other.rate

  at = before.find(one) else return false
  other_at = before.find(other) else return false
  plan_join(before, at, other_at, way) is not none
    or plan_join(before, at, other_at, :neighbors) is not none
}

// The line at `kept` is to have these nights, and the one at `moved` is to go.
data Plan { kept: Size, moved: Size, nights: Nights }

spec fn Plan.keeps_rates(self, lines: [Line]) -> Bool {
  @kept < lines.size
    and @moved < lines.size
    and rates.same_rates(
      lines.with_item_at(@kept, lines[@kept].moved_to(@nights)).without(@moved),
      lines,
    )
}

fn Plan.carry_out(self, edit lines: List<Line>) {
  lines[@kept] = lines[@kept].moved_to(@nights)
  _ = lines.remove(@moved)
}

// The joined line takes the upper one's place if it can, and otherwise the lower one's.
fn plan_join(lines: [Line], upper: Size, lower: Size, way: Join) -> Plan? {
  proved require upper < lines.size and lower < lines.size
  proved require lines[upper].rate == lines[lower].rate
  claim if result is some(plan) { plan.keeps_rates(lines) }
  claim (result is not none) == can_join(lines, upper, lower, way)

  if upper == lower { return none }
  plan = try (plan_join_at(lines, upper, lower, way) else plan_join_at(lines, lower, upper, way))

  // A line that's spared despite having no effect stays as it was typed.
  if effect.has_effect(lines, upper) and effect.has_effect(lines, lower) { plan } else { none }
}

fn plan_join_at(lines: [Line], kept: Size, moved: Size, way: Join) -> Plan? {
  proved require kept < lines.size and moved < lines.size and kept != moved
  proved require lines[kept].rate == lines[moved].rate
  claim if result is some(plan) { plan.keeps_rates(lines) }
  claim (result is not none) == can_join_at(lines, kept, moved, way)

  both = try way.find_nights(lines, kept, moved)
  spec joined = lines[kept].moved_to(both)
  prove every night: Night {
    every layer: Layer {
      (layer.rate_on(lines.with_item_at(kept, joined).without(moved), night)
          != layer.rate_on(lines, night))
        == move_changes_rate(lines, kept, moved, night, layer)
    }
  } by {
    rate_after_join(lines, kept, moved, joined, night, layer)
  }

  changes_a_night = rates.any_night(lines, lines[moved].nights.span, night => {
    move_changes_rate(lines, kept, moved, night, :all_lines)
      or move_changes_rate(lines, kept, moved, night, :contracts)
  })

  if changes_a_night { none } else { Plan { kept, moved, nights: both } }
}

// Whether a night of the moved line gets another rate, from passing a line between the two places.
fn move_changes_rate(lines: [Line], kept: Size, moved: Size, night: Night, layer: Layer) -> Bool {
  if not lines[moved].covers(night, layer) { return false }
  at = rates.find_line(lines, night, layer) else panic("the moved line has the night")
  if at != moved { return at < kept and lines[at].rate != lines[moved].rate }
  beneath = rates.find_line(lines[..moved], night, layer) else return false
  beneath > kept and lines[beneath].rate != lines[moved].rate
}

// Has each hole's later line take in its nights, so that line keeps its place and its spacing.
pub fn join_to_later_lines(edit lines: List<Line>, avoided: [Hole]) {
  claim rates.is_safe_edit(lines, old lines)

  // A piece may only be a neighbor once the one before it or the one after it has been taken in.
  for hole in avoided { join_to_later_line(edit lines, hole) }
  for hole in reverse avoided { join_to_later_line(edit lines, hole) }
}

fn join_to_later_line(edit lines: List<Line>, hole: Hole) {
  claim rates.is_safe_edit(lines, old lines)

  moved = lines.find_where(line => hole.is_filled_by(line)) else return
  for kept in moved + 1..lines.size {
    if lines[kept].origin != hole.later or lines[kept].rate != lines[moved].rate { continue }
    for way in Join.all {
      if plan_join_at(lines, kept, moved, way) is some(plan) { return plan.carry_out(edit lines) }
    }
  }
}

proof fn rate_after_join(
  lines: [Line],
  kept: Size,
  moved: Size,
  joined: Line,
  night: Night,
  layer: Layer,
) {
  require kept < lines.size and moved < lines.size and kept != moved
  require joined.rate == lines[kept].rate and joined.rate == lines[moved].rate
  require if lines[kept].covers(night, layer) or lines[moved].covers(night, layer) {
    joined.covers(night, layer)
  } else {
    not joined.covers(night, layer)
      or layer.rate_on(lines, night) == joined.rate
      or any at in kept + 1..lines.size { layer.is_in_force(lines, at, night) }
  }

  spec after = lines.with_item_at(kept, joined).without(moved)
  claim (layer.rate_on(after, night) != layer.rate_on(lines, night))
    == move_changes_rate(lines, kept, moved, night, layer)

  if lines.find_last_where(line => line.covers(night, layer)) is some(at) {
    rates.line_in_force_gives_rate(lines, at, night, layer)
  }

  if after.find_last_where(line => line.covers(night, layer)) is some(at) {
    rates.line_in_force_gives_rate(after, at, night, layer)
  }
}
