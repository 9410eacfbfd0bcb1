// Finds lines that belong together although they aren't neighbors, as a festival that's called off
// leaves them. The line that replaces two of them also covers the nights that they leave out.
import ./nights { Night, Nights, all_week }
import ./rates { Line, is_in_force }

// The nights of the season, if the two lines are pieces of one that would lie in `kept`'s place.
pub spec fn season_of(lines: [Line], kept: Int, moved: Int) -> Nights? {
  (one, other) = (try lines.get(kept), try lines.get(moved))
  span = one.nights.span.hull(other.nights.span)
  is_season = not one.rate.terms.is_contracted
    and (one.nights.days == all_week or other.nights.days == all_week)
    and one.nights.span.nights_between(other.nights.span) < 7
    and every night: Night {
      if span.has(night) and not one.nights.has(night) and not other.nights.has(night) {
        any at in kept + 1..lines.size {
          is_in_force(lines, at, night) and lines[at].nights.days != all_week
        }
      }
    }

  if is_season { Nights { span, days: all_week } } else { none }
}
