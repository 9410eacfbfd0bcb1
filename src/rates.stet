// What a rate file means: its rooms, their lines, and the price that they give each night.
import ./money { Money, Offset }
import ./nights { Night, Nights, Span }

// `base` is the position of another room, which is always above the one that links to it.
pub data Link { base: Size, offset: Offset }

pub type Price =
  | fixed(Money)
  | linked(Link)
  // An exception to a link. It remembers the link, so that a later change can lift the exception.
  | held(Money, Link)

pub fn Price.link(self) -> Link? {
  // The rules use this to say which rooms follow, and an exception follows too.
  claim every link: Link {
    (result == link) == (self == :linked(link) or (self is :held(_, kept) and kept == link))
  }

  match self {
    :fixed(_) => none
    :linked(link) | :held(_, link) => link
  }
}

// All that a line says about a night, apart from its price.
pub data Terms {
  is_contracted: Bool = false,
  min_stay: Int = 1,
  comment: Text = "",
  // How many whole-line comments are above. Each counts as a comment on the lines below it.
  heading: Size = 0,
}

pub data Rate { price: Price, terms: Terms }

pub data Line {
  nights: Nights,
  rate: Rate,
  origin: Size,  // The position in the file of the line that this one is, or was made from.
  is_edited: Bool = false,
}

pub fn Line.moved_to(self, covered: Nights) -> Line {
  Line { ..self, nights: covered, is_edited: true }
}

// Whether each line that wasn't there before says so.
pub spec fn edits_are_marked(lines: [Line], before: [Line]) -> Bool {
  every line in lines { line.is_edited or before.has(line) }
}

pub data Room { name: Text, floor: Money, lines: List<Line> }

// Whether the rooms differ in nothing but where their lines came from.
pub spec fn say_the_same(one: [Room], other: [Room]) -> Bool {
  one.size == other.size and every at, room in one {
    room.name == other[at].name
      and room.floor == other[at].floor
      and lines_say_the_same(room.lines, other[at].lines)
  }
}

spec fn lines_say_the_same(one: [Line], other: [Line]) -> Bool {
  one.size == other.size and every at, line in one {
    line.nights == other[at].nights and line.rate == other[at].rate
  }
}

// Which of a room's lines count. All of them give a night its rate, and the contracted ones alone
// give it its contract, which lasts beneath a blackout.
pub type Layer = all_lines | contracts

pub fn Line.covers(self, night: Night, layer: Layer) -> Bool {
  @nights.has(night) and (layer is :all_lines or @rate.terms.is_contracted)
}

// The layer in which a line with this rate has to be overridden before it stops mattering. It says
// where to search. A contract is in `all_lines` too, so ask `is_contracted` for the kind of rate.
pub fn Rate.layer(self) -> Layer {
  if @terms.is_contracted { :contracts } else { :all_lines }
}

// Later lines override earlier ones.
pub spec fn Layer.rate_on(self, lines: [Line], night: Night) -> Rate? {
  last = lines.last() else return none
  if last.covers(night, self) { last.rate } else { @rate_on(lines[..lines.size - 1], night) }
}

pub spec fn rate_on(lines: [Line], night: Night) -> Rate? { Layer.all_lines.rate_on(lines, night) }

pub spec fn contract_on(lines: [Line], night: Night) -> Rate? {
  Layer.contracts.rate_on(lines, night)
}

// A rate includes its comment and its minimum stay, so lines that differ in those can't be merged.
pub spec fn same_rates(one: [Line], other: [Line]) -> Bool {
  every night: Night {
    every layer: Layer { layer.rate_on(one, night) == layer.rate_on(other, night) }
  }
}

// What each step of tidying has to do: keep every night's rate and contract, and mark its edits.
pub spec fn is_safe_edit(lines: [Line], was: [Line]) -> Bool {
  same_rates(lines, was) and edits_are_marked(lines, was)
}

pub spec fn price_on(rooms: [Room], room: Int, night: Night) -> Money? {
  found = rooms.get(room) else return none
  price_of(rate_on(found.lines, night), rooms[..room], night)
}

// A night has no price if it has no rate, or if its link leads to no price or a negative one.
pub spec fn price_of(rate: Rate?, above: [Room], night: Night) -> Money? {
  decreases above.size

  match (try rate).price {
    :fixed(amount) | :held(amount, _) => amount
    :linked(link) => {
      base_rate = rate_on((try above.get(link.base)).lines, night)
      money.from_cents(link.offset.applied_to(try price_of(base_rate, above[..link.base], night)))
    }
  }
}

pub spec fn Layer.is_in_force(self, lines: [Line], at: Int, night: Night) -> Bool {
  0 <= at < lines.size
    and lines[at].covers(night, self)
    and every later in at + 1..lines.size { not lines[later].covers(night, self) }
}

pub spec fn is_in_force(lines: [Line], at: Int, night: Night) -> Bool {
  Layer.all_lines.is_in_force(lines, at, night)
}

// Returns the position of the line that's in force on a night.
pub fn find_line(lines: [Line], night: Night, layer: Layer = :all_lines) -> Size? {
  claim if result is some(at) {
    layer.is_in_force(lines, at, night) and layer.rate_on(lines, night) == lines[at].rate
  } else {
    layer.rate_on(lines, night) is none
  }

  claim every at in 0..lines.size {
    if layer.is_in_force(lines, at, night) { result == at }
  }

  lines.find_last_where(line => line.covers(night, layer))
}

pub fn find_rate(lines: [Line], night: Night, layer: Layer = :all_lines) -> read Rate? {
  claim result == layer.rate_on(lines, night)

  lines[try find_line(lines, night, layer)].rate
}

pub fn find_price(rooms: [Room], room: Size, night: Night, layer: Layer = :all_lines) -> Money? {
  claim result == price_of(layer.rate_on(rooms[room].lines, night), rooms[..room], night)

  match (try find_rate(rooms[room].lines, night, layer)).price {
    :fixed(amount) | :held(amount, _) => amount
    :linked(link) => {
      base = try find_price(rooms[..room], link.base, night)
      money.from_cents(link.offset.applied_to(base))
    }
  }
}

// Whether the nights fall on the same day of the week, and each line covers both or neither.
pub spec fn are_alike(lines: [Line], one: Night, other: Night) -> Bool {
  nights.weekday(one) == nights.weekday(other)
    and every line in lines { line.nights.has(one) == line.nights.has(other) }
}

// Whether any night of the span passes a test. Every week is like the last until a line begins or
// ends, so those are skipped, and a line that runs for centuries costs no more than a short one.
pub fn any_night(lines: [Line], span: Span, passes: pure fn(Night) -> Bool) -> Bool {
  proved require every one: Night {
    every other: Night {
      if are_alike(lines, one, other) { passes(one) == passes(other) }
    }
  }

  claim result == any night: Night { span.has(night) and passes(night) }

  var start: Night = span.first
  loop {
    invariant span.has(start) and every night: Night {
      if span.first <= night < start { not passes(night) }
    }

    for night in start..min(start + 7, span.last + 1) {
      if passes(night) { return true }
    }

    if start + 7 > span.last { return false }
    next = max(start + 7, next_edge(lines, start, span.last + 1))
    prove every night: Night {
      if start <= night < next { not passes(night) }
    } by {
      spec like = nights.in_week_from(start, night)
      prove are_alike(lines, night, like) and not passes(like)
    }

    if next > span.last { return false }
    start = next
  }
}

// Returns the first night after `start` on which a line begins or has just ended, up to `limit`.
fn next_edge(lines: [Line], start: Night, limit: Int) -> Int {
  claim result <= limit and every line in lines {
    not (start < line.nights.span.first < result)
      and not (start < line.nights.span.last + 1 < result)
  }

  var next = limit
  for line in lines {
    Span { first, last } = line.nights.span
    if first > start {
      next = min(next, first)
    } else if last >= start {
      next = min(next, last + 1)
    }
  }

  next
}

pub fn replace_line(edit lines: List<Line>, at: Size, take pieces: List<Line>) {
  require at < lines.size
  claim lines == (old lines)[..at] + old pieces + (old lines)[at + 1..]

  later = lines.split_off(at + 1)
  lines.truncate(at)
  lines.append(pieces)
  lines.append(later)
}

pub proof fn line_in_force_gives_rate(lines: [Line], at: Int, night: Night, layer: Layer) {
  require layer.is_in_force(lines, at, night)
  claim layer.rate_on(lines, night) == lines[at].rate
}

pub proof fn contracted_rate_is_contract(lines: [Line]) {
  claim every night: Night {
    (if contract_on(lines, night) is some(contract) { contract.terms.is_contracted })
      and if rate_on(lines, night) is some(rate) and rate.terms.is_contracted {
        contract_on(lines, night) == rate
      }
  }
}

// A line is in force in any layer if it is in its own, and no line of the other kind overrides it.
pub proof fn own_layer_decides(lines: [Line], at: Int, night: Night, layer: Layer) {
  require 0 <= at < lines.size

  spec own = lines[at].rate
  claim layer.is_in_force(lines, at, night)
    == (own.layer().is_in_force(lines, at, night)
      and layer.rate_on(lines, night)?.terms.is_contracted == own.terms.is_contracted)

  if lines.find_last_where(line => line.covers(night, layer)) is some(last) {
    line_in_force_gives_rate(lines, last, night, layer)
  }
}

// What a night's rate is made of, before and after one line is replaced by others.
pub proof fn rate_around(lines: [Line], at: Int, pieces: [Line], night: Night, layer: Layer) {
  require 0 <= at < lines.size

  spec earlier = layer.rate_on(lines[..at], night)
  spec later = layer.rate_on(lines[at + 1..], night)
  claim layer.rate_on(lines, night)
    == (later else if lines[at].covers(night, layer) { lines[at].rate } else { earlier })
  claim layer.rate_on(lines[..at] + pieces + lines[at + 1..], night)
    == (later else layer.rate_on(pieces, night) else earlier)
  claim layer.is_in_force(lines, at, night) == (lines[at].covers(night, layer) and later is none)
}

proof fn same_lines_give_same_rate(one: [Line], other: [Line], night: Night) {
  require lines_say_the_same(one, other)
  claim rate_on(one, night) == rate_on(other, night)
  claim contract_on(one, night) == contract_on(other, night)

  if one.size > 0 {
    same_lines_give_same_rate(one[..one.size - 1], other[..other.size - 1], night)
  }
}

pub proof fn same_rooms_give_same_rates(one: [Room], other: [Room], night: Night) {
  require say_the_same(one, other)
  claim every at in 0..one.size {
    rate_on(one[at].lines, night) == rate_on(other[at].lines, night)
      and contract_on(one[at].lines, night) == contract_on(other[at].lines, night)
  } by {
    same_lines_give_same_rate(one[at].lines, other[at].lines, night)
  }
}
