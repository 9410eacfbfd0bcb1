// Edits new rates into a room's lines, by splitting them or adding exceptions. The pieces take
// their line's place, so whatever overrode it overrides them too.
import ./nights { Days, Night, Nights, Span }
import ./rates { Line, Rate, is_in_force, rate_on }

// The new rate of each night that's to change. A run of nights can share one, and its comment.
pub type Wanted = Map<Night, Frozen<Rate>>

// Where they can, the new lines have the dates and days of the request.
pub fn reprice(edit lines: List<Line>, wanted: Wanted, requested: [Nights]) {
  claim every night: Night {
    rate_on(lines, night) == (wanted.get(night)?.value else rate_on(old lines, night))
  }

  claim rates.edits_are_marked(lines, old lines)

  // A new link goes in whole, before its exceptions. If it were cut up around them, its pieces
  // might not rejoin once they're lifted. If there are only exceptions, they need no line beneath.
  if wanted.any((_, rate) => rate.price is :linked(_)) {
    write_rates(edit lines, new_links(lines, wanted), requested)
  }

  write_rates(edit lines, wanted, requested)
}

// The nights that get a new link, or new terms on their link, as if none needed an exception.
fn new_links(lines: [Line], wanted: Wanted) -> Wanted {
  claim every night, _ in result { wanted.has(night) }

  var links = Wanted()
  for night, rate in wanted {
    link = rate.price.link() else continue
    was = lines[rates.find_line(lines, night) else panic("a wanted night has a line")].rate
    if was.price.link() != link or was.terms != rate.terms {
      links[night] = Frozen.of(Rate { price: :linked(link), terms: rate.terms })
    }
  }

  links
}

fn write_rates(edit lines: List<Line>, wanted: Wanted, requested: [Nights]) {
  require every night, _ in wanted {
    rates.find_line(lines, night) is not none and requested.any(each => each.has(night))
  }

  claim every night: Night {
    rate_on(lines, night) == (wanted.get(night)?.value else rate_on(old lines, night))
  }

  claim rates.edits_are_marked(lines, old lines)

  for night, stored in wanted {
    invariant every other: Night {
      rate_on(lines, other) == (wanted.get(other)?.value else rate_on(old lines, other))
        or (_rest.has(other) and rate_on(lines, other) == rate_on(old lines, other))
    }

    rate = stored.value
    at = rates.find_line(lines, night) else panic("a wanted night has a line")
    if lines[at].rate == rate { continue }
    request = requested.first_where(each => each.has(night)) else panic("the night was requested")
    area = lines[at].nights.intersection(request) else panic("both have the night")
    chosen = Search { lines, at, wanted, rate }.widest(night, area)
    reprice_line(edit lines, at, chosen, rate)
  }
}

fn reprice_line(edit lines: List<Line>, at: Size, chosen: Nights, rate: Rate) {
  proved require at < lines.size and chosen.is_within(lines[at].nights)
  claim rates.edits_are_marked(lines, old lines)
  claim every night: Night {
    rate_on(lines, night)
      == if chosen.has(night) and is_in_force(old lines, at, night) {
        rate
      } else {
        rate_on(old lines, night)
      }
  }

  parts = pieces(lines[at], chosen, rate)
  prove every night: Night {
    rate_on(lines[..at] + parts + lines[at + 1..], night)
        == if is_in_force(lines, at, night) { rate_on(parts, night) } else { rate_on(lines, night) }
      and if is_in_force(lines, at, night) { rate_on(lines, night) == lines[at].rate }
  } by {
    rates.rate_around(lines, at, parts, night)
  }

  rates.replace_line(edit lines, at, parts)
}

// Returns the lines that take a line's place, when the chosen ones of its nights get a new rate.
fn pieces(line: Line, chosen: Nights, rate: Rate) -> List<Line> {
  proved require chosen.is_within(line.nights)
  claim every piece in result { piece.is_edited or piece == line }
  claim every night: Night {
    rate_on(result, night)
      == if chosen.has(night) { rate } else if line.nights.has(night) { line.rate } else { none }
  }

  span = line.nights.span
  days = line.nights.days
  changed = Line { ..line.moved_to(chosen), rate }
  if chosen == line.nights { return [changed] }

  // A link is left whole beneath its exceptions.
  if rate.price is :held(_, _) and line.rate.price is :linked(_) { return [line, changed] }

  if chosen.days == days {
    var parts = List<Line>()
    if span.first < chosen.span.first {
      parts.push(line.moved_to(Nights {
        span: Span { first: span.first, last: chosen.span.first - 1 },
        days,
      }))
    }

    parts.push(changed)
    if chosen.span.last < span.last {
      parts.push(line.moved_to(Nights {
        span: Span { first: chosen.span.last + 1, last: span.last },
        days,
      }))
    }

    return parts
  }

  // A weekday exception gives up days, where a season would get an exception.
  if chosen.span == span and days != nights.all_week {
    return [line.moved_to(Nights { span, days: days.without(chosen.days) }), changed]
  }

  [line, changed]
}

// Looks for nights of the line at `at` that can all be given `rate` by one new line.
type Search { lines: [Line], at: Size, wanted: read Wanted, rate: read Rate }

// An overridden night may be among them, since it makes no difference what they say of it.
type Fit = wanted | overridden | unwanted

spec fn Search.allows(self, night: Night) -> Bool {
  not is_in_force(@lines, @at, night) or @wanted.get(night)?.value == @rate
}

fn Search.fit(self, night: Night) -> Fit {
  claim (result is not :unwanted) == @allows(night)
  claim (result is :overridden) == not is_in_force(@lines, @at, night)

  if rates.find_line(@lines, night) != @at { return :overridden }
  if @wanted.get(night)?.value == @rate { :wanted } else { :unwanted }
}

// Returns a part of `area` that has the wanted night `start`, and no unwanted one. It either has
// all of the area's days, or just those that are wanted in the first week, if that gets further.
fn Search.widest(self, start: Night, area: Nights) -> Nights {
  proved require area.has(start) and is_in_force(@lines, @at, start) and @allows(start)
  claim result.has(start) and result.is_within(area)
  claim every night: Night {
    if result.has(night) { @allows(night) }
  }

  var days = nights.no_days
  for night in start..min(start + 7, area.span.last + 1) {
    invariant night == start or days.has(start)

    days.chosen[nights.weekday(night)] = area.has(night) and @fit(night) is :wanted
  }

  (solid, solid_count) = @stretch(start, area)
  (weekly, weekly_count) = @stretch(start, Nights { span: area.span, days })
  if weekly_count > solid_count { weekly } else { solid }
}

// Narrows the area's dates to stop before the next unwanted night, and counts the wanted ones.
fn Search.stretch(self, start: Night, area: Nights) -> (Nights, Int) {
  proved require area.has(start) and @allows(start)
  claim result.0.has(start) and result.0.is_within(area)
  claim every night: Night {
    if result.0.has(night) { @allows(night) }
  }

  first = if @is_first_in(area, start) { area.span.first } else { start }
  var last = start, count = 0
  for night in start..area.span.last + 1 {
    invariant start <= last <= area.span.last and (last == start or last < night)
    invariant every earlier: Night {
      if first <= earlier < night and area.has(earlier) { @allows(earlier) }
    }

    if not area.has(night) { continue }
    match @fit(night) {
      :wanted => {
        last = night
        count += 1
      }
      :overridden => {}
      :unwanted => return (Nights { span: Span { first, last }, days: area.days }, count)
    }
  }

  (Nights { span: Span { first, last: area.span.last }, days: area.days }, count)
}

// Whether neither the line nor another piece of it is in force in the area before `start`.
fn Search.is_first_in(self, area: Nights, start: Night) -> Bool {
  claim if result {
    every night: Night {
      if night < start and area.has(night) { not is_in_force(@lines, @at, night) }
    }
  }

  for night in reverse area.span.first..start {
    if area.has(night)
        and rates.find_line(@lines, night) is some(other)
        and @lines[other].origin == @lines[@at].origin {
      return false
    }
  }

  true
}
