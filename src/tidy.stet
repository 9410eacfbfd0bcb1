// Cleans up a room's lines after an edit, without changing any night's rate.
import ./nights { Night, Nights }
import ./rates { Line, is_in_force, rate_on }

// A rate includes its comment and its minimum stay, so lines that differ in those can't be merged.
pub spec fn same_rates(one: [Line], other: [Line]) -> Bool {
  every night: Night { rate_on(one, night) == rate_on(other, night) }
}

// `before` is the lines as they were before the edit.
pub fn after_edit(edit lines: List<Line>, before: [Line], requested: [Nights]) {
  claim same_rates(lines, old lines)

  remove_ineffective(edit lines, removable_origins(before, requested))
}

// Apart from edited lines, these may be removed. A line that already had no effect may be there on
// purpose, as a fallback, and a contracted one is the record of an agreement.
fn removable_origins(before: [Line], requested: [Nights]) -> Set<Size> {
  var origins = Set<Size>()
  for at, line in before {
    if requested.any(each => each.overlaps(line.nights))
        and not line.rate.terms.is_contracted
        and has_effect(before, at) {
      origins.add(line.origin)
    }
  }

  origins
}

fn remove_ineffective(edit lines: List<Line>, removable: Set<Size>) {
  claim same_rates(lines, old lines)

  // Going upward removes an exception that repeats its season, and keeps the season.
  var at = lines.size
  while at > 0 {
    invariant at <= lines.size and same_rates(lines, old lines)

    at -= 1
    if (lines[at].is_edited or removable.has(lines[at].origin)) and not has_effect(lines, at) {
      _ = lines.remove(at)
    }
  }
}

// A line has an effect if it's in force on a night for which the lines above it say something else.
fn has_effect(lines: [Line], at: Size) -> Bool {
  require at < lines.size
  claim result == not same_rates(lines.without(at), lines)

  line = lines[at]
  prove every night: Night {
    (rate_on(lines.without(at), night) != rate_on(lines, night))
      == (is_in_force(lines, at, night) and rate_on(lines[..at], night) != line.rate)
  } by {
    rates.rate_around(lines, at, [], night)
  }

  for night in line.nights.span.first..line.nights.span.last + 1 {
    invariant every earlier: Night {
      if earlier < night {
        rate_on(lines.without(at), earlier) == rate_on(lines, earlier)
      }
    }

    if not line.nights.has(night) or rates.find_line(lines, night) != at { continue }
    beneath = rates.find_line(lines[..at], night) else return true
    if lines[beneath].rate != line.rate { return true }
  }

  false
}
