// Cleans up a room's lines after an edit, without changing any night's rate or contract.
import ./effect
import ./exceptions
import ./holes { Hole }
import ./join_plan { plan_join_at }
import ./join_ways { Join }
import ./joins { join_all, should_join }
import ./rates { Line }

// Whether there's nothing left to remove or join. `before` is the lines as they were before the
// edit.
pub spec fn is_done(lines: [Line], before: [Line]) -> Bool {
  (every at in 0..lines.size { effect.may_stay(lines, at, before) })
    and every lower in 0..lines.size {
      every upper in 0..lower {
        every way: Join { not should_join(lines, upper, lower, way, before) }
      }
    }
}

pub fn after_edit(edit lines: List<Line>, before: [Line]) {
  claim rates.is_safe_edit(lines, old lines)
  claim is_done(lines, before)

  // Each step can clear the way for another. Joins wait until there's nothing to remove, or a line
  // that's about to go could take its neighbor with it. Neighbors go first, and so keep their days.
  loop {
    if effect.remove_ineffective(edit lines, before) { continue }
    if join_all(edit lines, :neighbors, before) { continue }
    if join_all(edit lines, :season, before) { continue }
    if join_all(edit lines, :same_days, before) { continue }
    if join_all(edit lines, :piece_on_days, before) { continue }
    if not exceptions.sort(edit lines) { return }
  }
}

// Has each hole's later line take in its nights, so that line keeps its place and its spacing.
pub fn join_to_later_lines(edit lines: List<Line>, avoided: [Hole]) {
  claim rates.is_safe_edit(lines, old lines)

  // A piece may only be a neighbor once the one before it or the one after it has been taken in.
  for hole in avoided { join_to_later_line(edit lines, hole) }
  for hole in reverse avoided { join_to_later_line(edit lines, hole) }
}

fn join_to_later_line(edit lines: List<Line>, hole: Hole) {
  claim rates.is_safe_edit(lines, old lines)

  moved = lines.find_where(line => hole.is_filled_by(line)) else return
  for kept in moved + 1..lines.size {
    if lines[kept].origin != hole.later or lines[kept].rate != lines[moved].rate { continue }
    for way in Join.all {
      if plan_join_at(lines, kept, moved, way) is some(plan) { return plan.carry_out(edit lines) }
    }
  }
}
