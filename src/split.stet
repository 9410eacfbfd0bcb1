// Edits new rates into a room's lines, by splitting them or adding exceptions. The pieces take
// their line's place, so whatever overrode it overrides them too.
import ./nights { Days, Night, Nights, Span }
import ./rates { Layer, Line, Rate }

// The new rate of each night that's to change.
pub type Wanted = Map<Night, Frozen<Rate>>

// A run of nights shares one rate, and its comment.
pub fn add_wanted(edit wanted: Wanted, night: Night, take rate: Rate) {
  claim every each: Night {
    wanted.get(each)?.value == if each == night { old rate } else { (old wanted).get(each)?.value }
  }

  last = wanted.size - 1
  is_repeated = last >= 0 and wanted.value_at(last).value == rate
  stored = if is_repeated { wanted.value_at(last) } else { Frozen.of(rate) }
  wanted[night] = stored
}

// A night beneath a blackout can be in both.
pub data NewRates { ordinary: Wanted, contracts: Wanted }

// The dates and days that a new line has, where it can. Each night takes the first that suits it.
pub data Template {
  nights: Nights,
  // Keeps this for the line with that origin, which stays whole beneath the new one and isn't cut.
  over: Size? = none,
}

fn Template.suits(self, line: Line, night: Night) -> Bool {
  (@over is none or @over == line.origin) and @nights.has(night)
}

// A contract only takes the place of a contract, and an ordinary rate of an ordinary one.
pub spec fn replaced(was: Rate?, new: Rate?) -> Rate? {
  if was?.terms.is_contracted == new?.terms.is_contracted { new } else { was }
}

spec fn is_repriced_on(lines: [Line], was: [Line], night: Night, new: Rate?) -> Bool {
  every layer: Layer {
    layer.rate_on(lines, night) == replaced(layer.rate_on(was, night), new)
  }
}

pub fn repriced(typed: [Line], new: NewRates, templates: [Template]) -> List<Line> {
  var lines = copy typed
  reprice(edit lines, new.ordinary, templates)
  reprice(edit lines, new.contracts, templates)
  lines
}

fn reprice(edit lines: List<Line>, wanted: Wanted, templates: [Template]) {
  claim every night: Night {
    is_repriced_on(lines, old lines, night, wanted.get(night)?.value)
  }

  claim rates.edits_are_marked(lines, old lines)

  // A new link goes in whole, before its exceptions. If it were cut up around them, its pieces
  // might not rejoin once they're lifted. If there are only exceptions, they need no line beneath.
  if wanted.any((_, rate) => rate.price is :linked(_)) {
    write_rates(edit lines, new_links(lines, wanted), templates)
  }

  write_rates(edit lines, wanted, templates)
}

// The nights that get a new link, or new terms on their link, as if none needed an exception.
fn new_links(lines: [Line], wanted: Wanted) -> Wanted {
  claim every night, rate in result {
    wanted.get(night)?.value.terms.is_contracted == rate.value.terms.is_contracted
  }

  var links = Wanted()
  for night, rate in wanted {
    link = rate.price.link() else continue
    was = lines[line_to_reprice(lines, night, rate.value)].rate
    if was.price.link() != link or was.terms != rate.terms {
      links[night] = Frozen.of(Rate { price: :linked(link), terms: rate.terms })
    }
  }

  links
}

fn line_to_reprice(lines: [Line], night: Night, rate: Rate) -> Size {
  at = rates.find_line(lines, night, rate.layer()) else panic("a wanted night has a line")
  if lines[at].rate.terms.is_contracted != rate.terms.is_contracted {
    panic("a contracted night stays contracted")
  }

  at
}

fn write_rates(edit lines: List<Line>, wanted: Wanted, templates: [Template]) {
  require every night, _ in wanted {
    rates.find_line(lines, night) is not none and templates.any(each => each.nights.has(night))
  }

  claim every night: Night {
    is_repriced_on(lines, old lines, night, wanted.get(night)?.value)
  }

  claim rates.edits_are_marked(lines, old lines)

  for night, stored in wanted {
    invariant every other: Night {
      is_repriced_on(lines, old lines, other, wanted.get(other)?.value)
        or (_rest.has(other) and is_repriced_on(lines, old lines, other, none))
    }

    proof rates.contracted_rate_is_contract(lines)
    rate = stored.value
    at = line_to_reprice(lines, night, rate)
    if lines[at].rate == rate { continue }
    template = templates.first_where(each => each.suits(lines[at], night))
      else panic("the night was requested")
    area = lines[at].nights.intersection(template.nights) else panic("both have the night")
    chosen = Search { lines, at, wanted, rate }.widest(night, area)
    parts = if template.over is none {
      pieces(lines[at], chosen, rate)
    } else {
      overlaid(lines[at], chosen, rate)
    }

    reprice_line(edit lines, at, chosen, rate, parts)
  }
}

fn reprice_line(
  edit lines: List<Line>,
  at: Size,
  chosen: Nights,
  rate: Rate,
  take parts: List<Line>,
) {
  proved require at < lines.size and chosen.is_within(lines[at].nights)
  proved require lines[at].rate.terms.is_contracted == rate.terms.is_contracted
  proved require can_replace(parts, lines[at], chosen, rate)
  claim rates.edits_are_marked(lines, old lines)
  claim every night: Night {
    is_chosen = chosen.has(night) and rate.layer().is_in_force(old lines, at, night)
    is_repriced_on(lines, old lines, night, if is_chosen { rate } else { none })
  }

  prove every night: Night {
    every layer: Layer {
      is_chosen = chosen.has(night) and rate.layer().is_in_force(lines, at, night)
      layer.rate_on(lines[..at] + parts + lines[at + 1..], night)
        == replaced(layer.rate_on(lines, night), if is_chosen { rate } else { none })
    }
  } by {
    rates.rate_around(lines, at, parts, night, layer)
    rates.own_layer_decides(lines, at, night, layer)
  }

  rates.replace_line(edit lines, at, parts)
}

// Whether these lines can take a line's place, when the chosen ones of its nights get a new rate.
spec fn can_replace(parts: [Line], line: Line, chosen: Nights, rate: Rate) -> Bool {
  (every piece in parts { piece.is_edited or piece == line }) and every night: Night {
    every layer: Layer {
      layer.rate_on(parts, night)
        == if not line.covers(night, layer) {
          none
        } else if chosen.has(night) {
          rate
        } else {
          line.rate
        }
    }
  }
}

// Leaves the line whole beneath a new one, unless all of it is chosen.
fn overlaid(line: Line, chosen: Nights, rate: Rate) -> List<Line> {
  proved require chosen.is_within(line.nights)
    and line.rate.terms.is_contracted == rate.terms.is_contracted
  claim can_replace(result, line, chosen, rate)

  changed = Line { ..line.moved_to(chosen), rate }
  if chosen == line.nights { [changed] } else { [line, changed] }
}

// Cuts the chosen nights out of the line, unless they read better as an exception to it.
fn pieces(line: Line, chosen: Nights, rate: Rate) -> List<Line> {
  proved require chosen.is_within(line.nights)
    and line.rate.terms.is_contracted == rate.terms.is_contracted
  claim can_replace(result, line, chosen, rate)

  span = line.nights.span
  days = line.nights.days
  changed = Line { ..line.moved_to(chosen), rate }
  if chosen == line.nights { return [changed] }

  // A link is left whole beneath its exceptions.
  if rate.price is :held(_, _) and line.rate.price is :linked(_) { return [line, changed] }

  if chosen.days == days {
    var parts = List<Line>()
    if span.first < chosen.span.first {
      parts.push(line.moved_to(Nights {
        span: Span { first: span.first, last: chosen.span.first - 1 },
        days,
      }))
    }

    parts.push(changed)
    if chosen.span.last < span.last {
      parts.push(line.moved_to(Nights {
        span: Span { first: chosen.span.last + 1, last: span.last },
        days,
      }))
    }

    return parts
  }

  // A weekday exception gives up days, where a season would get an exception.
  if chosen.span == span and days != nights.all_week {
    return [line.moved_to(Nights { span, days: days.without(chosen.days) }), changed]
  }

  [line, changed]
}

// Looks for nights of the line at `at` that can all be given `rate` by one new line.
type Search { lines: [Line], at: Size, wanted: read Wanted, rate: read Rate }

// An overridden night may be among them, since it makes no difference what they say of it.
type Fit = wanted | overridden | unwanted

spec fn Search.is_in_force(self, night: Night) -> Bool {
  @rate.layer().is_in_force(@lines, @at, night)
}

spec fn Search.allows(self, night: Night) -> Bool {
  not @is_in_force(night) or @wanted.get(night)?.value == @rate
}

fn Search.fit(self, night: Night) -> Fit {
  claim (result is not :unwanted) == @allows(night)
  claim (result is :overridden) == not @is_in_force(night)

  if rates.find_line(@lines, night, @rate.layer()) != @at { return :overridden }
  if @wanted.get(night)?.value == @rate { :wanted } else { :unwanted }
}

// Returns a part of `area` that has the wanted night `start`, and no unwanted one. It either has
// all of the area's days, or just those that are wanted in the first week, if that gets further.
fn Search.widest(self, start: Night, area: Nights) -> Nights {
  proved require area.has(start) and @is_in_force(start) and @allows(start)
  claim result.has(start) and result.is_within(area)
  claim every night: Night {
    if result.has(night) { @allows(night) }
  }

  var days = nights.no_days
  for night in start..min(start + 7, area.span.last + 1) {
    invariant night == start or days.has(start)

    days.chosen[nights.weekday(night)] = area.has(night) and @fit(night) is :wanted
  }

  (solid, solid_count) = @stretch(start, area)
  (weekly, weekly_count) = @stretch(start, Nights { span: area.span, days })
  if weekly_count > solid_count { weekly } else { solid }
}

// Narrows the area's dates to stop before the next unwanted night, and counts the wanted ones.
fn Search.stretch(self, start: Night, area: Nights) -> (Nights, Int) {
  proved require area.has(start) and @allows(start)
  claim result.0.has(start) and result.0.is_within(area)
  claim every night: Night {
    if result.0.has(night) { @allows(night) }
  }

  first = if @is_first_in(area, start) { area.span.first } else { start }
  var last = start, count = 0
  for night in start..area.span.last + 1 {
    invariant start <= last <= area.span.last and (last == start or last < night)
    invariant every earlier: Night {
      if first <= earlier < night and area.has(earlier) { @allows(earlier) }
    }

    if not area.has(night) { continue }
    match @fit(night) {
      :wanted => {
        last = night
        count += 1
      }
      :overridden => {}
      :unwanted => return (Nights { span: Span { first, last }, days: area.days }, count)
    }
  }

  (Nights { span: Span { first, last: area.span.last }, days: area.days }, count)
}

// Whether neither the line nor another piece of it is in force in the area before `start`.
fn Search.is_first_in(self, area: Nights, start: Night) -> Bool {
  claim if result {
    every night: Night {
      if night < start and area.has(night) { not @is_in_force(night) }
    }
  }

  for night in reverse area.span.first..start {
    if area.has(night)
        and rates.find_line(@lines, night, @rate.layer()) is some(other)
        and @lines[other].origin == @lines[@at].origin {
      return false
    }
  }

  true
}
