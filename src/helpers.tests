// Dates, files and ways to change them that several modules' tests use. The helpers that run the
// whole command are in main.tests.
import random
import ./money { Money }
import ./nights { Days, Night, Nights, Span }
import ./patch
import ./pricing { Change }
import ./rate_file
import ./rates
import ./rewrite

pub const summer = "2027-06-01..2027-08-31"
pub const june = "2027-06-01..2027-06-30"
pub const july = "2027-07-01..2027-07-31"
pub const august = "2027-08-01..2027-08-31"
pub const festival = "2027-07-09..2027-07-11"      // Friday to Sunday.
pub const long_weekend = "2027-07-08..2027-07-11"  // Thursday to Sunday.

pub const hotel = """
  # Hotel Aurora
  room double floor 80
  2027-06-01..2027-08-31           100          # summer
  2027-06-01..2027-08-31  fri,sat  120  min 2   # weekends
  2027-07-10                       95   contract

  room single floor 70
  2027-06-01..2027-09-30           double -20

  room crew floor 60
  2027-06-01..2027-08-31           single -10%  contract

  """

pub const plain_summer = """
  room double floor 80
  2027-06-01..2027-08-31  100  # summer

  room single floor 70
  2027-06-01..2027-08-31  double -20

  room crew floor 60
  2027-06-01..2027-08-31  double -15%  contract

  """

pub const jazz = "double 180 {festival} --min 3 --comment 'jazz festival' --followers"

pub const fixed_single = """
  room double floor 80
  2027-06-01..2027-08-31  100

  room single floor 70
  2027-06-01..2027-07-08  double -20
  2027-07-09..2027-07-11  80
  2027-07-12..2027-08-31  double -20

  """

pub const one_contracted_night = """
  room double floor 80
  2027-06-01..2027-08-31 100
  2027-07-10 95 contract

  """

pub fn span_of(text: Str) -> Span { Span.read(text) else panic("that's a span") }

pub fn night_of(text: Str) -> Night { span_of(text).first }

pub fn lines_of(text: Str) -> List<rates.Line> {
  rate_file.parse("room base floor 0\nroom edited floor 0\n{text}")[1].lines
}

pub fn nights_of(dates: Str, days: Str = "mon-sun") -> Nights {
  Nights { span: span_of(dates), days: Days.read(days) else panic("those are days") }
}

// Returns a file's text after a change, or fails if that's refused.
pub fn changed(text: Str, change: Change) -> Text {
  file = rate_file.RateFile(text)
  rewrite.text(file, patch.apply(file.rooms, change))
}

// Sets the price of a file's first room, and returns the new text.
pub fn set_price(text: Str, price: Money, dates: Str, days: Str = "mon-sun") -> Text {
  changed(text, Change { room: 0, nights: [nights_of(dates, days)], price: :exactly(price) })
}

// Sets some nights of a room that has these lines to 100, and returns its new lines.
pub fn set_to_100(lines: Str, dates: Str, days: Str = "mon-sun") -> Text {
  top = "room a floor 0\n"
  "{set_price("{top}{lines}", 100, dates, days).trim_prefix(top)}"
}

pub fn drawn_part(all: Nights, edit rng: random.Rng) -> Nights {
  var part = all
  part.span.last -= rng.below(part.span.last - part.span.first + 1)
  part.span.first += rng.below(part.span.last - part.span.first + 1)
  for _ in 0..3 { part.days.chosen[rng.below(7)] = false }
  part
}
