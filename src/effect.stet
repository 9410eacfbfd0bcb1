// Whether a line has any effect, and removing those that an edit has left with none.
import ./nights { Night }
import ./rates { Layer, Line }

pub spec fn is_needed(lines: [Line], at: Int) -> Bool {
  0 <= at < lines.size and not rates.same_rates(lines.without(at), lines)
}

// A line that isn't needed may only stay if it's an unedited fallback.
pub spec fn may_stay(lines: [Line], at: Int, before: [Line]) -> Bool {
  line = lines.get(at) else return false
  is_fallback = before.find(line) is some(was_at) and not is_needed(before, was_at)
  is_needed(lines, at) or (not line.is_edited and is_fallback)
}

// Whether a line stays even if it has no effect. One that already had none may be there on purpose,
// as a fallback.
fn is_spared(line: Line, before: [Line]) -> Bool {
  not line.is_edited and before.find(line) is some(at) and not has_effect(before, at)
}

// Any line can lose its effect, even one that's far from the request, when a line beneath it is
// edited or removed. Returns whether any line was removed.
pub fn remove_ineffective(edit lines: List<Line>, before: [Line]) -> Bool {
  claim rates.is_safe_edit(lines, old lines)
  claim if not result {
    every at in 0..lines.size { may_stay(lines, at, before) }
  }

  // Going upward removes an exception that repeats its season, and keeps the season.
  count = lines.size
  var at = count
  while at > 0 {
    at -= 1
    if not has_effect(lines, at) and not is_spared(lines[at], before) { _ = lines.remove(at) }
  }

  lines.size < count
}

pub fn has_effect(lines: [Line], at: Size) -> Bool {
  require at < lines.size
  claim result == not rates.same_rates(lines.without(at), lines)

  proof rate_without(lines, at, :contracts)
  (lines[at].rate.terms.is_contracted and has_effect_in(lines, at, :contracts))
    or has_effect_in(lines, at, :all_lines)
}

// A line has an effect if it's in force on a night for which the lines above it say something else.
fn has_effect_in(lines: [Line], at: Size, layer: Layer) -> Bool {
  proved require at < lines.size
  claim result == any night: Night {
    layer.rate_on(lines.without(at), night) != layer.rate_on(lines, night)
  }

  line = lines[at]
  proof rate_without(lines, at, layer)
  rates.any_night(lines, line.nights.span, night => {
    if not line.nights.has(night) or rates.find_line(lines, night, layer) != at { return false }
    beneath = rates.find_rate(lines[..at], night, layer) else return true
    beneath != line.rate
  })
}

proof fn rate_without(lines: [Line], at: Size, layer: Layer) {
  require at < lines.size
  claim every night: Night {
    (layer.rate_on(lines.without(at), night) != layer.rate_on(lines, night))
      == (layer.is_in_force(lines, at, night)
        and layer.rate_on(lines[..at], night) != lines[at].rate)
  }
}
