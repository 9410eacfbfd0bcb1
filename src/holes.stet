// Edits new rates into a room's lines without leaving a hole in any of them.
//
// Say that a summer at 100 overrides a year at 90, and the week after it goes to 100. Splitting
// cuts that week from the middle of the year, and tidying joins it to the summer. Every rate is
// right, but deleting the summer would now show that the year has a hole there.
import ./join_plan { plan_join_at }
import ./join_ways { Join }
import ./nights { Nights }
import ./rates { Line }
import ./split { NewRates, Template }
import ./tidy

// A piece that was cut from the middle of its line, and then joined to a later line. `later` is
// the origin of that line.
data Hole { piece: Line, later: Size }

pub fn reprice_without_holes(typed: [Line], new: NewRates, requested: [Nights]) -> List<Line> {
  templates = requested.map(each => Template { nights: each })
  cut = split.repriced(typed, new, templates)
  var lines = cut
  tidy.after_edit(edit lines, typed)

  // Only now is it known which pieces end up in a later line, and so shouldn't have been cut out.
  holes = find_holes(typed, cut, lines)
  if holes.is_empty() { return lines }

  // The edit is made again, with each of those pieces laid over its line.
  overlays = holes.map(hole => Template { nights: hole.piece.nights, over: hole.piece.origin })
  lines = split.repriced(typed, new, overlays + templates)
  join_overlays(edit lines, holes)
  tidy.after_edit(edit lines, typed)
  lines
}

// `cut` is a room's lines once they've been split, and `tidied` is what then became of those.
fn find_holes(typed: [Line], cut: [Line], tidied: [Line]) -> List<Hole> {
  var found = List<Hole>()
  for pieces in cut.chunks_by(line => line.origin) {
    // A cut from the middle makes at least three pieces: that one, and one on each side. A line
    // with an unedited piece is still whole.
    if pieces.size < 3 or pieces.any(piece => not piece.is_edited) { continue }
    original = typed.first_where(line => line.origin == pieces[0].origin)
      else panic("every line has an original")
    found.append(holes_in(original, pieces, cut, tidied))
  }

  found
}

fn holes_in(original: Line, pieces: [Line], cut: [Line], tidied: [Line]) -> List<Hole> {
  remains = pieces.filter(piece => {
    piece.rate == original.rate and tidied.any(line => includes(line, piece))
  })

  if remains.is_empty() { return [] }
  var joined = List<Hole>(), others = List<Line>()
  for at, piece in pieces {
    if piece.nights.is_empty() { continue }
    if piece.rate != original.rate
        and later_line_of(piece, remains, cut, tidied) is some(later)
        and was_cut_out(piece, pieces[..at]) {
      joined.push(Hole { piece, later })
    } else {
      others.push(piece)
    }
  }

  joined.filter(hole => is_between(hole.piece, others))
}

// A piece that overlaps an earlier one of its line was added as an exception to that. The earlier
// one still has those nights, so taking this one away leaves no hole.
fn was_cut_out(piece: Line, earlier: [Line]) -> Bool {
  not earlier.any(beneath => beneath.nights.overlaps(piece.nights))
}

fn is_between(piece: Line, others: [Line]) -> Bool {
  others.any(other => other.nights.span.first < piece.nights.span.first)
    and others.any(other => other.nights.span.last > piece.nights.span.last)
}

// Returns the origin of the last line that has become one with the piece, if that's a later one.
// Any festival takes the place of the weekday lines within its dates, so those don't count.
fn later_line_of(piece: Line, remains: [Line], cut: [Line], tidied: [Line]) -> Size? {
  for joined in tidied {
    if not joined.is_edited or not includes(joined, piece) { continue }
    for later in reverse cut {
      if later.origin <= piece.origin or not includes(joined, later) { continue }
      reaches_beyond = remains.any(other => other.nights.intersection(later.nights) is not none)
      is_lengthened = not later.is_edited and later.nights.days == joined.nights.days
      if (reaches_beyond or is_lengthened) and not tidied.has(later) { return later.origin }
    }
  }

  none
}

// Has each hole's later line take in its overlay. Tidying would join them too, but in the overlay's
// place and with its spacing.
fn join_overlays(edit lines: List<Line>, holes: [Hole]) {
  claim rates.is_safe_edit(lines, old lines)

  // An overlay may only be a neighbor once the one before it or the one after it has been taken in.
  for hole in holes { join_overlay(edit lines, hole) }
  for hole in reverse holes { join_overlay(edit lines, hole) }
}

fn join_overlay(edit lines: List<Line>, hole: Hole) {
  claim rates.is_safe_edit(lines, old lines)

  moved = lines.find_where(line => hole.has_overlay(line)) else return
  for kept in moved + 1..lines.size {
    if lines[kept].origin != hole.later or lines[kept].rate != lines[moved].rate { continue }
    for way in Join.all {
      if plan_join_at(lines, kept, moved, way) is some(plan) { return plan.carry_out(edit lines) }
    }
  }
}

// An overlay lies within the piece that was its template, but needn't have all of its nights.
fn Hole.has_overlay(self, line: Line) -> Bool {
  line.origin == @piece.origin and includes(@piece, line)
}

// Whether one line has another's rate, and all of its dates and nights.
fn includes(outer: Line, inner: Line) -> Bool {
  outer.nights.span.hull(inner.nights.span) == outer.nights.span
    and outer.rate == inner.rate
    and inner.nights.falls_on(outer.nights.days)
}
