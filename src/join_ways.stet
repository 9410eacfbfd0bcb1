// The four ways in which two lines that agree can become one, and the nights that it then covers.
import ./nights { Days, Night, Nights, Span, all_week }
import ./rates { Line, Rate, is_in_force }

// All but the first are for the pieces that a festival leaves when it's called off. Their joined
// line also covers the nights that the two leave out, so they never join contracts.
pub type Join =
  // Two lines whose nights one line can cover exactly, such as June and July.
  | neighbors
  // Pieces of a season, less than a week apart. Weekday lines price the nights that they leave out.
  | season
  // Successive pieces of a weekday line, which both have its days. They may be any distance apart,
  // once the nights between them have their rate back or a later weekday line overrides those.
  | same_days
  // A weekday line and a piece whose nights fall on its days, whatever days the piece is written
  // with, such as `fri-sun` and a single Sunday. This is `season` on just those days, so they have
  // to be less than a week apart.
  | piece_on_days

// With this many nights between them, two lines aren't joined by `season` or `piece_on_days`.
const nights_too_far_apart = 7

pub spec fn Join.nights_of(self, lines: [Line], kept: Int, moved: Int) -> Nights? {
  match self {
    :neighbors => (try lines.get(kept)).nights.union((try lines.get(moved)).nights)
    :season => whole_of(lines, kept, moved, all_week)
    :same_days => same_days_of(lines, kept, moved)
    :piece_on_days => whole_of(lines, kept, moved, (try lines.get(kept)).nights.days)
      else whole_of(lines, kept, moved, (try lines.get(moved)).nights.days)
  }
}

// Returns the nights of one line in the place of `kept`, if the two belong together in this way.
// It's for the caller to check that such a line would leave every night its rate.
pub fn Join.find_nights(self, lines: [Line], kept: Size, moved: Size) -> Nights? {
  require kept < lines.size and moved < lines.size
  claim result == @nights_of(lines, kept, moved)

  match self {
    :neighbors => lines[kept].nights.union(lines[moved].nights)
    :season => find_whole(lines, kept, moved, all_week)
    :same_days => find_same_days(lines, kept, moved)
    :piece_on_days => find_whole(lines, kept, moved, lines[kept].nights.days)
      else find_whole(lines, kept, moved, lines[moved].nights.days)
  }
}

// The nights of a line with these days, if the two are pieces of one that would lie in `kept`'s
// place. A season has all the days of the week.
spec fn whole_of(lines: [Line], kept: Int, moved: Int, days: Days) -> Nights? {
  (one, other) = (try lines.get(kept), try lines.get(moved))
  span = one.nights.span.hull(other.nights.span)
  whole = Nights { span, days }
  week = 7  // This is stated apart from the code's limit, so that the proof checks that.
  are_pieces = not one.rate.terms.is_contracted
    and (one.nights.days == days or other.nights.days == days)
    and (days == all_week
      or not (interrupts(one, other, days, lines) or interrupts(other, one, days, lines)))
    and other.nights.span.first <= one.nights.span.last + week
    and one.nights.span.first <= other.nights.span.last + week
    and (every night: Night {
      if one.nights.has(night) or other.nights.has(night) { days.has(night) }
    })
    and every night: Night {
      if whole.has(night) and not one.nights.has(night) and not other.nights.has(night) {
        any at, line in lines {
          is_in_force(lines, at, night)
            and line.nights.days != all_week
            and (at > max(kept, moved)
              or (at > kept and line.nights.runs_through(span))
              or (line.rate == one.rate and line.nights.span.first > span.first))
        }
      }
    }

  if are_pieces { whole } else { none }
}

fn find_whole(lines: [Line], kept: Size, moved: Size, days: Days) -> Nights? {
  require kept < lines.size and moved < lines.size
  claim result == whole_of(lines, kept, moved, days)

  (one, other) = (lines[kept].nights, lines[moved].nights)
  if one.span.nights_between(other.span) >= nights_too_far_apart { return none }
  if one.days != days and other.days != days { return none }
  if lines[kept].rate.terms.is_contracted { return none }
  if not one.falls_on(days) or not other.falls_on(days) { return none }
  if days != all_week
      and (is_interrupted(lines[kept], other.span, days, lines)
        or is_interrupted(lines[moved], one.span, days, lines)) {
    return none
  }

  // A line with those days leaves none of them out, and may be too long to search for every pair.
  span = one.span.hull(other.span)
  var first: Night = span.first, last: Night = span.last
  for piece in [one, other] {
    if piece.days != days { continue }
    if piece.span.first == span.first { first = max(first, piece.span.last) }
    if piece.span.last == span.last { last = min(last, piece.span.first) }
  }

  has_stray_night = first <= last and rates.any_night(lines, Span { first, last }, night => {
    if not days.has(night) or one.has(night) or other.has(night) { return false }
    at = rates.find_line(lines, night) else return true
    not may_price_left_out_night(lines, at, kept, moved, span)
  })

  if has_stray_night { none } else { Nights { span, days } }
}

// Whether `inner` lies in the middle of a weekday line that doesn't have these days, or between its
// pieces. It's then a festival's remnant, and mustn't give that line days that it never had.
spec fn interrupts(inner: Line, piece: Line, days: Days, lines: [Line]) -> Bool {
  own = piece.nights.days
  own != days
    and own != all_week
    and (any line in lines {
      line.rate == piece.rate
        and line.nights.days == own
        and line.nights.span.first < inner.nights.span.first
    })
    and any line in lines {
      line.rate == piece.rate
        and line.nights.days == own
        and line.nights.span.last > inner.nights.span.last
    }
}

fn is_interrupted(piece: Line, inner: Span, days: Days, lines: [Line]) -> Bool {
  if piece.nights.days == days or piece.nights.days == all_week { return false }
  spans = lines.filter_map(line => {
    if line.nights.days == piece.nights.days and line.rate == piece.rate {
      line.nights.span
    } else {
      none
    }
  })

  spans.any(span => span.first < inner.first) and spans.any(span => span.last > inner.last)
}

// Whether the line at `at` may give its rate to a night that two pieces leave out. They may be
// pieces of a season or of a weekday line, and `span` is the dates of both.
fn may_price_left_out_night(lines: [Line], at: Size, kept: Size, moved: Size, span: Span) -> Bool {
  line = lines[at]
  if line.nights.days == all_week { return false }

  // Earlier joins can leave another piece of the same line above these two.
  if line.rate == lines[kept].rate and line.nights.span.first > span.first { return true }

  // After a festival at the end of its season, a weekday line can be whole but above the last
  // piece.
  at > kept and (at > moved or line.nights.runs_through(span))
}

// The nights of the weekday line, if the two lines are successive pieces of one, and the nights
// between them have had its rate put back by lines that do nothing else, apart from those that a
// later weekday line overrides throughout.
spec fn same_days_of(lines: [Line], kept: Int, moved: Int) -> Nights? {
  (one, other) = (try lines.get(kept), try lines.get(moved))
  days = one.nights.days
  between = Nights { span: try one.nights.span.gap(other.nights.span), days }
  span = one.nights.span.hull(other.nights.span)
  is_weekday_line = not one.rate.terms.is_contracted
    and days != all_week
    and days == other.nights.days
    and (any night: Night { between.has(night) })
    and (every line in lines {
      if line.rate == one.rate and line.nights.days == days { not line.nights.is_within(between) }
    })
    and (every night: Night {
      if between.has(night) {
        rates.rate_on(lines, night) == one.rate or any at, line in lines {
          is_in_force(lines, at, night)
            and at > max(kept, moved)
            and line.nights.days != all_week
            and line.nights.runs_through(span)
        }
      }
    })
    and every at, line in lines {
      other_days = Nights { ..line.nights, days: all_week.without(days) }
      line.rate != one.rate
        or not (is_in_force_in(lines, at, between) and is_in_force_in(lines, at, other_days))
    }

  if is_weekday_line { Nights { span, days } } else { none }
}

spec fn is_in_force_in(lines: [Line], at: Int, area: Nights) -> Bool {
  any night: Night { area.has(night) and is_in_force(lines, at, night) }
}

fn find_same_days(lines: [Line], kept: Size, moved: Size) -> Nights? {
  require kept < lines.size and moved < lines.size
  claim result == same_days_of(lines, kept, moved)

  (one, other) = (lines[kept].nights, lines[moved].nights)
  rate = lines[kept].rate
  days = one.days
  if days == all_week or days != other.days or rate.terms.is_contracted { return none }
  between = Nights { span: try one.span.gap(other.span), days }

  // Most pairs have another piece between them, which is usually soon after the upper one.
  if lines[kept..].any(line => is_piece_in(between, rate, line))
      or lines[..kept].any(line => is_piece_in(between, rate, line)) {
    return none
  }

  if between.is_empty() { return none }
  span = one.span.hull(other.span)
  has_other_rate = rates.any_night(lines, between.span, night => {
    if not days.has(night) { return false }
    at = rates.find_line(lines, night) else return true
    covered = lines[at].nights
    lines[at].rate != rate
      and not (at > max(kept, moved) and covered.days != all_week and covered.runs_through(span))
  })

  if has_other_rate { return none }
  for at, line in lines {
    if line.rate == rate
        and is_in_force_on_any(lines, at, between)
        and is_in_force_on_any(lines, at, Nights { ..line.nights, days: all_week.without(days) }) {
      return none
    }
  }

  Nights { span, days }
}

fn is_piece_in(area: Nights, rate: Rate, line: Line) -> Bool {
  area.span.has(line.nights.span.first)
    and area.span.has(line.nights.span.last)
    and line.nights.days == area.days
    and line.rate == rate
}

fn is_in_force_on_any(lines: [Line], at: Size, area: Nights) -> Bool {
  require at < lines.size
  claim result == is_in_force_in(lines, at, area)

  shared = lines[at].nights.intersection(area) else return false
  rates.any_night(
    lines,
    shared.span,
    night => area.days.has(night) and rates.find_line(lines, night) == at,
  )
}
