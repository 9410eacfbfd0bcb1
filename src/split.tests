import ./helpers { lines_of, nights_of }

const july = nights_of("2027-07-01..2027-07-31")

// Gives the `moving` nights a price, as part of a request that may be for more of them.
fn expect_lines(
  before: Str,
  request: Nights,
  moving: Nights,
  after: Str,
  price: rates.Price = :fixed(150),
) {
  var lines = lines_of(before), wanted = Wanted()
  for night in moving.span.first..=moving.span.last {
    if moving.has(night) and rates.find_rate(lines, night) is some(was) {
      wanted[night] = Frozen.of(Rate { price, terms: was.terms })
    }
  }

  reprice(edit lines, wanted, [Template { nights: request }])
  expect lines.map(line => (line.nights, line.rate))
    == lines_of(after).map(line => (line.nights, line.rate))
}

test "a season is split around the nights that move" {
  expect_lines("2027-06-01..2027-08-31 100 min 2", july, nights_of("2027-07-05..2027-07-07"), """
    2027-06-01..2027-07-04 100 min 2
    2027-07-05..2027-07-07 150 min 2
    2027-07-08..2027-08-31 100 min 2
    """)
}

test "some days of the week become one exception, whether or not the request named them" {
  thursdays = nights_of("2027-07-01..2027-07-31", "thu")
  expect_lines("2027-06-01..2027-08-31 100", each(july, thursdays), thursdays, """
    2027-06-01..2027-08-31 100
    2027-07-01..2027-07-31 thu 150
    """)
}

test "an exception gives up a day" {
  saturdays = nights_of("2027-07-01..2027-07-31", "sat")
  expect_lines("2027-07-01..2027-07-31 fri,sat 120", saturdays, saturdays, """
    2027-07-01..2027-07-31 fri 120
    2027-07-01..2027-07-31 sat 150
    """)
}

test "a line isn't split around nights that a later one overrides" {
  expect_lines(
    "2027-07-01..2027-07-31 100\n2027-07-01 90 contract",
    july,
    nights_of("2027-07-02..2027-07-31"),
    "2027-07-01..2027-07-31 150\n2027-07-01 90 contract",
  )
}

test "a link stays whole beneath an exception" {
  expect_lines(
    "2027-06-01..2027-08-31 base -20",
    july,
    july,
    "2027-06-01..2027-08-31 base -20\n2027-07-01..2027-07-31 70 instead of base -20",
    :held(70, rates.Link { base: 0, offset: :amount(-20) }),
  )
}
