import ./helpers { night_of }
import ./model { Entry, Model, Request }
import ./rate_file
import ./rewrite

test "a series of changes gives the model's prices, and is refused just when the model is" (
  entries: List<Entry>,
  has_gaps: Bool,
  requests: List<Request>,
) {
  var expected = Model.new(entries, has_gaps)
  var text = expected.first_text
  var rooms = rate_file.parse(text)
  for request in requests {
    expected = expected.changed(request) else {
      expect apply(rooms, request.change()) fails Refusal { .. }
      continue
    }

    text = rewrite.text(rate_file.RateFile(text), apply(rooms, request.change()))
    rooms = rate_file.parse(text)
    for room in 0..3 {
      for day in 1..=28 {
        night = night_of("2027-02-{day.zero_pad(2)}")
        expect rates.find_price(rooms, room, night)?.units == expected.cents(room, day)
      }
    }
  }
}
