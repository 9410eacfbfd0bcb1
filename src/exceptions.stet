// Puts a link's new exceptions in order of date among the others.
import ./nights { Night }
import ./rates { Layer, Line }

// Returns whether any line moved.
pub fn sort(edit lines: List<Line>) -> Bool {
  claim rates.is_safe_edit(lines, old lines)
  claim result or lines == old lines

  var has_swapped = false
  for next in 1..lines.size {
    var at: Size = next
    while at > 0 and should_swap(lines[at - 1], lines[at]) {
      // A blackout can be an exception too, and a contract's stay above it.
      if lines[at - 1].rate.terms.is_contracted and is_blackout(lines[at], lines[..at]) { break }
      at -= 1
      swap_with_next(edit lines, at)
      has_swapped = true
    }
  }

  has_swapped
}

fn should_swap(upper: Line, lower: Line) -> Bool {
  (upper.is_edited or lower.is_edited)
    and upper.rate.price is :held(_, _)
    and lower.rate.price is :held(_, _)
    and upper.nights.span.first > lower.nights.span.first
    and upper.rate.terms.heading == lower.rate.terms.heading
    and not upper.nights.overlaps(lower.nights)
}

fn is_blackout(line: Line, earlier: [Line]) -> Bool {
  not line.rate.terms.is_contracted
    and earlier.any(other => other.rate.terms.is_contracted and other.nights.overlaps(line.nights))
}

fn swap_with_next(edit lines: List<Line>, at: Size) {
  proved require at + 1 < lines.size and not lines[at].nights.overlaps(lines[at + 1].nights)
  claim rates.is_safe_edit(lines, old lines)

  lines.swap(at, at + 1)
  prove every night: Night {
    every layer: Layer {
      layer.rate_on(lines, night) == layer.rate_on(old lines, night)
    }
  } by {
    swap_keeps_rate(old lines, at, night, layer)
  }
}

proof fn swap_keeps_rate(lines: [Line], upper: Int, night: Night, layer: Layer) {
  require 0 <= upper < lines.size - 1
  require not (lines[upper].nights.has(night) and lines[upper + 1].nights.has(night))

  spec after = lines.with_item_at(upper, lines[upper + 1]).with_item_at(upper + 1, lines[upper])
  claim layer.rate_on(after, night) == layer.rate_on(lines, night)
}
