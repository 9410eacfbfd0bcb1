import ./nights { Days, Night, Nights, Span }
import ./rate_file
import ./rates

pub const hotel = """
  # Hotel Aurora
  room double floor 80
  2027-06-01..2027-08-31           100          # summer
  2027-06-01..2027-08-31  fri,sat  120  min 2   # weekends
  2027-07-10                       95   contract

  room single floor 70
  2027-06-01..2027-09-30           double -20

  room crew floor 60
  2027-06-01..2027-08-31           single -10%  contract

  """

pub fn span_of(text: Str) -> Span { Span.read(text) else panic("that's a span") }

pub fn night_of(text: Str) -> Night { span_of(text).first }

pub fn lines_of(text: Str) -> List<rates.Line> {
  rate_file.parse("room base floor 0\nroom edited floor 0\n{text}")[1].lines
}

pub fn nights_of(dates: Str, days: Str = "mon-sun") -> Nights {
  Nights { span: span_of(dates), days: Days.read(days) else panic("those are days") }
}
