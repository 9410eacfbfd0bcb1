import ./helpers { night_of, span_of }
import ./model { Entry, Model, Request }
import ./rate_file
import ./rewrite

test "a series of changes gives the model's prices, and is refused just when the model is" (
  entries: List<Entry>,
  has_gaps: Bool,
  requests: List<Request>,
) {
  var expected = Model.new(entries, has_gaps)
  var text = expected.first_text
  var rooms = rate_file.parse(text)
  for request in requests {
    expected = expected.changed(request) else {
      expect apply(rooms, request.change()) fails Refusal { .. }
      continue
    }

    text = rewrite.text(rate_file.RateFile(text), apply(rooms, request.change()))
    rooms = rate_file.parse(text)
    for room in 0..model.room_count {
      for day in 1..=28 {
        night = night_of("2027-02-{day.zero_pad(2)}")
        expect rates.find_price(rooms, room, night)?.units == expected.cents(room, day)
        expect rooms[room].lines.last_where(line => line.nights.has(night))?.rate.terms
          == expected.terms(room, day)
      }
    }
  }
}

const february = span_of("2027-02-01..2027-02-28")

fn nightly_rates(lines: [rates.Line]) -> List<rates.Rate?> {
  List.filled_by(28, day => lines.last_where(line => line.nights.has(february.first + day))?.rate)
}

test "every line that a change writes is needed" (entries: List<Entry>, request: Request) {
  before = rate_file.parse(Model.new(entries, false).first_text)
  after = apply(before, request.change()) catch Refusal(_) { return }
  for room in after {
    for at, line in room.lines {
      var others = copy room.lines
      _ = others.remove(at)
      if line.is_edited { expect nightly_rates(others) != nightly_rates(room.lines) }
    }
  }
}

test "a line away from the request stays as it was typed, unless it's joined" (
  entries: List<Entry>,
  request: Request,
) {
  source = Model.new(entries, false).first_text
  before = rate_file.parse(source)
  change = request.change()
  after = apply(before, change) catch Refusal(_) { return }
  written = rewrite.text(rate_file.RateFile(source), after)
  for at, room in before {
    for line in room.lines {
      if change.night_list().any(night => line.nights.has(night)) { continue }
      if written.lines().has(source.lines()[line.origin]) { continue }
      expect after[at].lines.any(joined => joined.is_edited and joined.rate == line.rate)
    }
  }
}
