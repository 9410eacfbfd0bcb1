import random
import ./helpers { changed, night_of, span_of }
import ./model { Entry, Model, Request }
import ./nights { Nights, Span }
import ./rate_file
import ./rates { Line }
import ./rewrite

test "a series of changes gives the model's prices, and is refused just when the model is" (
  entries: List<Entry>,
  has_gaps: Bool,
  requests: List<Request>,
) {
  var expected = Model.new(entries, has_gaps)
  var text = expected.first_text
  var rooms = rate_file.parse(text)
  for request in requests {
    expected = expected.changed(request) else {
      expect apply(rooms, request.change()) fails Refusal { .. }
      continue
    }

    text = changed(text, request.change())
    rooms = rate_file.parse(text)
    for room in 0..model.room_count {
      expect_room(rooms, room, expected)
      var uncovered = copy rooms
      uncovered[room].lines = contracts_in(rooms[room].lines)
      expect_room(uncovered, room, expected.without_blackouts(room))
    }
  }
}

fn expect_room(rooms: [Room], room: model.RoomNumber, expected: Model) {
  for day in 1..=28 {
    night = night_of("2027-02-{day.zero_pad(2)}")
    expect rates.find_price(rooms, room, night)?.units == expected.cents(room, day)
    rate = rooms[room].lines.last_where(line => line.nights.has(night))?.rate
    expect rate?.terms == expected.terms(room, day)
    link = rate?.price.link()
    expect link.map(found => "r{found.base} {found.offset}") == expected.link(room, day)
  }
}

const february = span_of("2027-02-01..2027-02-28")

fn nightly_rates(lines: [Line]) -> List<rates.Rate?> {
  List.filled_by(28, day => lines.last_where(line => line.nights.has(february.first + day))?.rate)
}

fn contracts_in(lines: [Line]) -> List<Line> { lines.filter(line => line.rate.terms.is_contracted) }

fn mean_the_same(one: [Line], other: [Line]) -> Bool {
  nightly_rates(one) == nightly_rates(other)
    and nightly_rates(contracts_in(one)) == nightly_rates(contracts_in(other))
}

fn is_needed(lines: [Line], at: Size) -> Bool {
  not mean_the_same(lines[..at] + lines[at + 1..], lines)
}

fn nights_in(covered: Nights) -> Set<Int> {
  Set.of(List.filled_by(28, day => february.first + day).filter(night => covered.has(night)))
}

// Whether one line over the dates of both, with the days of either or both, has just their nights.
fn are_neighbors(one: Nights, other: Nights) -> Bool {
  span = Span {
    first: min(one.span.first, other.span.first),
    last: max(one.span.last, other.span.last),
  }

  on_one = nights_in(Nights { span, days: one.days })
  on_other = nights_in(Nights { span, days: other.days })
  theirs = nights_in(one).union(nights_in(other))
  theirs == on_one or theirs == on_other or theirs == on_one.union(on_other)
}

fn shares_a_night(line: Line, others: [Line]) -> Bool {
  others.any(other => nights_in(other.nights).has_any(nights_in(line.nights)))
}

// Whether either line can move next to the other, and leave every night its rate and contract.
fn can_meet(lines: [Line], upper: Size, lower: Size) -> Bool {
  pair: List<Line> = [lines[upper], lines[lower]]
  between = lines[upper + 1..lower]
  [pair + between, between + pair].any(middle => {
    mean_the_same(lines[..upper] + middle + lines[lower + 1..], lines)
  })
}

// One room's lines, before and after a change.
data Edit { before: [Line], after: [Line] }

fn Edit.wrote(self, line: Line) -> Bool { not @before.has(line) }

// A fallback isn't removed for having no effect.
fn Edit.spares(self, line: Line) -> Bool {
  @before.find(line) is some(at) and not is_needed(@before, at)
}

// Whether `later` takes a night from `line`. A contract lasts beneath an ordinary line.
fn takes_night(later: Line, line: Line, night: nights.Night) -> Bool {
  later.nights.has(night) and (later.rate.terms.is_contracted or not line.rate.terms.is_contracted)
}

fn Edit.reprices(self, line: Line) -> Bool {
  nights_in(line.nights).any(night => {
    @before.last_where(each => takes_night(each, line, night))?.origin == line.origin
      and @after.last_where(each => takes_night(each, line, night))?.rate != line.rate
  })
}

// Whether a night's new line is one that was typed below `line`, made longer.
fn Edit.joins_later_line(self, line: Line, night: nights.Night) -> Bool {
  now = @after.last_where(each => takes_night(each, line, night)) else return false
  @wrote(now) and @before.any(later => {
    later.origin > line.origin
      and later.rate == now.rate
      and later.nights.days == now.nights.days
      and not @after.has(later)
      and not @reprices(later)
      and nights_in(now.nights).has_all(nights_in(later.nights))
  })
}

// Whether a piece of a line still covers a night, at any rate, beneath the line that's in force.
fn Edit.has_piece_beneath(self, line: Line, night: nights.Night) -> Bool {
  at = @after.find_last_where(each => takes_night(each, line, night)) else return false
  @after[..at].any(each => each.origin == line.origin and each.nights.has(night))
}

// Whether a line has lost a night to a later one, from between two of its pieces.
fn Edit.leaves_hole_in(self, line: Line) -> Bool {
  var left = Set<Int>()
  for each in @after {
    if each.rate == line.rate { left.add_all(nights_in(each.nights)) }
  }

  pieces = @after.filter(each => each.origin == line.origin and each.rate == line.rate)
  nights_in(line.nights).difference(left).any(night => {
    @joins_later_line(line, night)
      and @before.last_where(each => takes_night(each, line, night)) == line
      and not @has_piece_beneath(line, night)
      and pieces.any(piece => piece.nights.span.last < night)
      and pieces.any(piece => piece.nights.span.first > night)
  })
}

// Returns what's wrong with the choice of lines, given that every night has the right rate.
fn Edit.fault(self) -> Text? {
  for at, line in @after {
    if not is_needed(@after, at) and not @spares(line) {
      return "line {line.origin + 1} was left with no effect"
    }
  }

  for lower, second in @after {
    for upper, first in @after[..lower] {
      if first.rate == second.rate
          and (@wrote(first) or @wrote(second))
          and is_needed(@after, upper)
          and is_needed(@after, lower)
          and are_neighbors(first.nights, second.nights)
          and can_meet(@after, upper, lower) {
        return "lines {first.origin + 1} and {second.origin + 1} weren't joined"
      }
    }
  }

  for line in @before {
    if @leaves_hole_in(line) { return "line {line.origin + 1} was left with a hole" }
  }

  // A line is never needed if others that stay override all of it.
  for at, line in @before {
    staying = @before[at + 1..].filter(later => @after.has(later))
    is_buried =
      nights_in(line.nights).all(night => staying.any(later => takes_night(later, line, night)))
    if is_buried and not @after.has(line) { return "line {line.origin + 1} was a fallback" }
  }

  // A line that the change doesn't reprice is kept, joined, or removed whole for having no effect.
  for line in @before {
    if @after.has(line) or @reprices(line) { continue }
    if not @spares(line) and @after.all(each => each.origin != line.origin) { continue }
    is_joined = @after.any(joined => {
      @wrote(joined)
        and joined.rate == line.rate
        and nights_in(joined.nights).has_all(nights_in(line.nights))
    })

    if not is_joined { return "line {line.origin + 1} should have been left alone" }
  }

  none
}

fn expect_right_lines(source: Str, request: Request) {
  file = rate_file.RateFile(source)
  after = apply(file.rooms, request.change()) catch Refusal(_) { return }
  written = rewrite.text(file, after)
  for at, room in file.rooms {
    fault = Edit { before: room.lines, after: after[at].lines }.fault()
    expect fault.map(text => "{text} by {request}:\n{file.source}\nbecame\n{written}") == none
  }

  // Every other line of the file stays as it was typed, and headings and rooms stay in order.
  typed = file.source.lines()
  for room in after {
    expect room.lines.all(line => line.is_edited or written.lines().has(typed[line.origin]))
  }

  expect written.lines().filter(line => not line.starts_with("2027"))
    == typed.filter(line => not line.starts_with("2027"))
}

test "a change leaves just the lines that it should" (entries: List<Entry>, request: Request) {
  for has_gaps in [false, true] {
    expect_right_lines(Model.new(entries, has_gaps).first_text, request)
  }
}

test "a change to a crowded hotel leaves just the lines that it should" (seed: u64) {
  var rng = random.new(seed)
  for _ in 0..50 {
    (entries, request) = model.crowded(edit rng)
    expect_right_lines(Model.new(entries, has_gaps: rng.below(3) == 0).first_text, request)
  }
}

test "a fallback isn't joined to a line that's then removed" {
  fallback = "2027-02-01..2027-02-08 mon-sun 100"
  typed = """
    room r0 floor 50
    2027-02-01..2027-02-28 mon-sun 100
    2027-02-05..2027-02-16 sun-thu 100
    2027-02-01..2027-02-16 fri,sat 100
    {fallback}
    2027-02-01..2027-02-08 mon-sun 120
    2027-02-09..2027-02-12 mon-sun 100
    2027-02-09..2027-02-20 mon-sun 100
    2027-02-01..2027-02-12 sun-thu 120
    2027-02-05..2027-02-16 fri,sat 120
    room r1 floor 70
    2027-02-01..2027-02-28 mon-sun r0 -20
    2027-02-09..2027-02-16 sat 100

    # heading 1
    2027-02-01..2027-02-04 fri,sat 100
    room r2 floor 60
    2027-02-01..2027-02-28 mon-sun r1 -20
    room r3 floor 65
    2027-02-01..2027-02-28 mon-sun r0 -20

    """
  request = Request {
    room: 0,
    dates: model.Dates { one: 5, other: 8, week: :whole },
    more: model.Dates { one: 1, other: 16, week: :whole },
    formula: :less,
  }

  expect_right_lines(typed, request)
  expect changed(typed, request.change()).lines()[4] == fallback
}

test "a whole rate in a crowded hotel leaves just the lines that it should" (seed: u64) {
  var rng = random.new(seed)
  for _ in 0..25 {
    (entries, request) = model.crowded(edit rng)
    whole = request.with_whole_rate(edit rng)
    expect_right_lines(Model.new(entries, has_gaps: rng.below(3) == 0).first_text, whole)
  }
}

test "a contract's lines are edited as if its blackouts weren't there, and stay above them" (
  seed: u64,
) {
  var rng = random.new(seed)
  prices = ["r0 -20", "r0 +20", "r0 -110", "r0 -20 min 2", "80 instead of r0 -20", "90"]
  for _ in 0..10 {
    var plain = "room r0 floor 0\n{february} 100\nroom r1 floor 70\n{february} r0 -20 contract\n"
    for _ in 0..rng.below(3) {
      plain.add("{model.crowded_dates(edit rng).text()} {prices[rng.below(6)]} contract\n")
    }

    var blacked_out = copy plain
    for _ in 0..1 + rng.below(3) {
      blacked_out.add("{model.crowded_dates(edit rng).text()} {prices[rng.below(6)]}\n")
    }

    for _ in 0..4 {
      change = Request { ..model.crowded(edit rng).1, room: 0 }.change()
      plain = changed(plain, change) catch Refusal(_) { continue }
      blacked_out = changed(blacked_out, change)  // A blackout refuses nothing.
      expect blacked_out.lines().filter(line => line.contains("contract"))
        == plain.lines().filter(line => line.contains("contract"))

      // A line that has no nights is no blackout.
      lines = rate_file.parse(blacked_out)[1].lines
      for at, line in lines {
        is_blackout = not line.rate.terms.is_contracted and not nights_in(line.nights).is_empty()
        if is_blackout { expect contracts_in(lines[at..]) == [] }
      }
    }
  }
}
