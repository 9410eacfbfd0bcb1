// Finds lines that belong together although they aren't neighbors, as a festival that's called off
// leaves them. The line that replaces two of them also covers the nights that they leave out.
import ./nights { Night, Nights, Span, all_week }
import ./rates { Line, is_in_force }

// The nights of the season, if the two lines are pieces of one that would lie in `kept`'s place.
pub spec fn season_of(lines: [Line], kept: Int, moved: Int) -> Nights? {
  (one, other) = (try lines.get(kept), try lines.get(moved))
  span = one.nights.span.hull(other.nights.span)
  is_season = not one.rate.terms.is_contracted
    and (one.nights.days == all_week or other.nights.days == all_week)
    and one.nights.span.nights_between(other.nights.span) < 7
    and every night: Night {
      if span.has(night) and not one.nights.has(night) and not other.nights.has(night) {
        any at, line in lines {
          is_in_force(lines, at, night)
            and line.nights.days != all_week
            and at > kept
            and (at > moved or line.nights.runs_through(span))
        }
      }
    }

  if is_season { Nights { span, days: all_week } } else { none }
}

pub fn find_season(lines: [Line], kept: Size, moved: Size) -> Nights? {
  require kept < lines.size and moved < lines.size
  claim result == season_of(lines, kept, moved)

  (one, other) = (lines[kept].nights, lines[moved].nights)
  if one.span.nights_between(other.span) >= 7 { return none }
  if one.days != all_week and other.days != all_week { return none }
  if lines[kept].rate.terms.is_contracted { return none }

  // A line without days leaves none of its dates out, and may be too long to search for every pair.
  span = one.span.hull(other.span)
  var first: Night = span.first, last: Night = span.last
  for piece in [one, other] {
    if piece.days != all_week { continue }
    if piece.span.first == span.first { first = max(first, piece.span.last) }
    if piece.span.last == span.last { last = min(last, piece.span.first) }
  }

  has_hole = first <= last and rates.any_night(lines, Span { first, last }, night => {
    if one.has(night) or other.has(night) { return false }
    at = rates.find_line(lines, night) else return true
    not belongs_to_season(lines, at, kept, moved, span)
  })

  if has_hole { none } else { Nights { span, days: all_week } }
}

// Whether the line at `at` may give its rate to a night that two pieces of a season leave out.
fn belongs_to_season(lines: [Line], at: Size, kept: Size, moved: Size, season: Span) -> Bool {
  line = lines[at]
  if line.nights.days == all_week { return false }

  // After a festival at the end of its season, a weekday line can be whole but above the last
  // piece.
  at > kept and (at > moved or line.nights.runs_through(season))
}
