// Finds the nights that an edit cut from the middle of one line and then joined to a later one.
// Deleting the later line would show that the first has a hole there.
import ./rates { Line }
import ./split { Template }

// `later` is the origin of the line that the piece was joined to.
pub data Hole { piece: Line, later: Size }

pub fn Hole.overlay(self) -> Template { Template { nights: @piece.nights, over: @piece.origin } }

pub fn Hole.is_filled_by(self, line: Line) -> Bool {
  line.origin == @piece.origin and stands_for(@piece, line)
}

// `cut` is a room's lines once they've been split, and `tidied` is what then became of those.
pub fn find(before: [Line], cut: [Line], tidied: [Line]) -> List<Hole> {
  var found = List<Hole>()
  for pieces in cut.chunks_by(line => line.origin) {
    if pieces.size < 3 or pieces.any(piece => not piece.is_edited) { continue }
    original = before.first_where(line => line.origin == pieces[0].origin)
      else panic("every line has an original")
    found.append(holes_in(original, pieces, cut, tidied))
  }

  found
}

fn holes_in(original: Line, pieces: [Line], cut: [Line], tidied: [Line]) -> List<Hole> {
  remains = pieces.filter(piece => {
    piece.rate == original.rate and tidied.any(line => stands_for(line, piece))
  })

  if remains.is_empty() { return [] }
  var joined = List<Hole>(), others = List<Line>()
  for at, piece in pieces {
    if piece.nights.is_empty() { continue }
    if piece.rate != original.rate
        and later_line_of(piece, remains, cut, tidied) is some(later)
        and not pieces[..at].any(beneath => beneath.nights.overlaps(piece.nights)) {
      joined.push(Hole { piece, later })
    } else {
      others.push(piece)
    }
  }

  joined.filter(hole => is_between(hole.piece, others))
}

fn is_between(piece: Line, others: [Line]) -> Bool {
  others.any(other => other.nights.span.first < piece.nights.span.first)
    and others.any(other => other.nights.span.last > piece.nights.span.last)
}

// Returns the origin of the last line that has become one with the piece, if that's a later one.
// Any festival takes the place of the weekday lines within its dates, so those don't count.
fn later_line_of(piece: Line, remains: [Line], cut: [Line], tidied: [Line]) -> Size? {
  for joined in tidied {
    if not joined.is_edited or not stands_for(joined, piece) { continue }
    for later in reverse cut {
      if later.origin <= piece.origin or not stands_for(joined, later) { continue }
      reaches_beyond = remains.any(other => other.nights.intersection(later.nights) is not none)
      is_lengthened = not later.is_edited and later.nights.days == joined.nights.days
      if (reaches_beyond or is_lengthened) and not tidied.has(later) { return later.origin }
    }
  }

  none
}

// Whether a line has a piece's rate, and all of its dates and nights.
fn stands_for(line: Line, piece: Line) -> Bool {
  line.nights.span.hull(piece.nights.span) == line.nights.span
    and line.rate == piece.rate
    and piece.nights.falls_on(line.nights.days)
}
