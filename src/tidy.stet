// Cleans up a room's lines after an edit, without changing any night's rate or contract.
import ./effect
import ./exceptions
import ./join_ways { Join }
import ./joins { join_all, should_join }
import ./rates { Line }

// Whether there's nothing left to remove or join. `before` is the lines as they were before the
// edit.
pub spec fn is_done(lines: [Line], before: [Line]) -> Bool {
  (every at in 0..lines.size { effect.may_stay(lines, at, before) })
    and every lower in 0..lines.size {
      every upper in 0..lower {
        every way: Join { not should_join(lines, upper, lower, way, before) }
      }
    }
}

pub fn after_edit(edit lines: List<Line>, before: [Line]) {
  claim rates.is_safe_edit(lines, old lines)
  claim is_done(lines, before)

  // Each step can clear the way for another. Joins wait until there's nothing to remove, or a line
  // that's about to go could take its neighbor with it. Neighbors go first, and so keep their days.
  loop {
    if effect.remove_ineffective(edit lines, before) { continue }
    if join_all(edit lines, :neighbors, before) { continue }
    if join_all(edit lines, :season, before) { continue }
    if join_all(edit lines, :same_days, before) { continue }
    if join_all(edit lines, :piece_on_days, before) { continue }
    if not exceptions.sort(edit lines) { return }
  }
}
