// What's left of a line when some of its nights are joined to a later one.
import random
import server/scenarios
import ./helpers { changed, drawn_part, night_of, set_to_100, summer }
import ./main { output_of, with_rates }
import ./nights { Nights, Span, all_week }
import ./pricing { Change }

test "lengthening a season leaves the year's line whole" with scenarios {
  typed = """
    room double floor 50
    2027-01-01..2027-12-31 90
    2027-06-01..2027-08-31 100

    """
  with_rates(typed, () => {
    expect output_of("double 100 2027-09-01..2027-09-07") == """
      double  90.00 -> 100.00  7 nights  2027-09-01..2027-09-07

      @@ -2,2 +2,2 @@
       2027-01-01..2027-12-31 90
      -2027-06-01..2027-08-31 100
      +2027-06-01..2027-09-07 100
      Saved.

      """
  })
}

test "nights that go back to their season leave the year's line whole" with scenarios {
  typed = """
    room double floor 50
    2027-01-01..2027-12-31 90
    2027-06-01..2027-07-08 100
    2027-07-12..2027-08-31 100

    """
  with_rates(typed, () => {
    expect output_of("double +10 2027-07-09..2027-07-11") == """
      double  90.00 -> 100.00  3 nights  2027-07-09..2027-07-11

      @@ -2,3 +2,2 @@
       2027-01-01..2027-12-31 90
      -2027-06-01..2027-07-08 100
      -2027-07-12..2027-08-31 100
      +2027-06-01..2027-08-31 100
      Saved.

      """
  })
}

test "a season that's lengthened to the year's end trims the year's line" with scenarios {
  with_rates(
    "room double floor 80\n2027-01-01..2027-12-31 90\n2027-06-01..2027-08-31 100\n",
    () => {
      expect output_of("double 100 2027-09-01..2027-12-31") == """
        double  90.00 -> 100.00  122 nights  2027-09-01..2027-12-31

        @@ -1,3 +1,3 @@
         room double floor 80
        -2027-01-01..2027-12-31 90
        -2027-06-01..2027-08-31 100
        +2027-01-01..2027-08-31 90
        +2027-06-01..2027-12-31 100
        Saved.

        """
    },
  )
}

const first_week = "2027-09-01..2027-09-07"

const longer_summer = "2027-06-01..2027-09-07"

test "a line stays as typed if a later one takes nights from its middle" {
  two_years = "2026-01-01..2026-12-31 90\n2027-01-01..2027-12-31 90"
  (beneath, dates) = each(
    (two_years, first_week),
    (two_years, longer_summer),
    ("2027-06-01..2027-12-31 90", first_week),
  )
  expect set_to_100("{beneath}\n{summer} 100", dates) == "{beneath}\n{longer_summer} 100"
}

test "a line's first or last nights are trimmed if a later one takes them" {
  (before, after) = each(
    ("2027-09-01..2027-12-31 90", "{longer_summer} 100\n2027-09-08..2027-12-31 90"),
    ("2027-01-01..2027-09-07 90", "2027-01-01..2027-08-31 90\n{longer_summer} 100"),
    (
      "2027-01-01..2027-12-31 80\n2027-08-30..2027-12-31 sat 90",
      "2027-01-01..2027-12-31 80\n2027-09-08..2027-12-31 sat 90\n{longer_summer} 100",
    ),
  )
  expect set_to_100("{before}\n{summer} 100", first_week) == after
}

test "a line stays whole if the later one has to move up to take its nights" {
  (year, contract) = ("2027-01-01..2027-12-31 90", "2027-09-03 70 contract")
  expect set_to_100("{year}\n{contract}\n{summer} 100", first_week)
    == "{year}\n{longer_summer} 100\n{contract}"
}

// A season over a year's lines, each with its own spacing.
fn layered_hotel(year: Span, between: Str, season: Span) -> Text {
  "room double floor 50\n{year}   90\n{between}\n{season}  100\n"
}

test "lengthening a season, or calling off its discount, leaves the lines beneath it as typed" (
  seed: u64,
) {
  var rng = random.new(seed)
  for _ in 0..10 {
    first = night_of("2027-07-01") + rng.below(7)
    season = Span { first, last: first + 7 + rng.below(20) }
    longer = Span { first: first - rng.below(9), last: season.last + 1 + rng.below(9) }
    year = Span { first: longer.first - 7 - rng.below(9), last: longer.last + 7 + rng.below(9) }
    between = ["", "{year} fri,sat 95", "{nights.date(year.first)} 80"][rng.below(3)]
    typed = layered_hotel(year, between, season)

    // The new nights are asked for in two ranges, which may take in some or all of the season.
    ends = [
      Span { first: longer.first, last: max(longer.first, first - 1) + rng.below(3) },
      Span {
        first: max(longer.first, season.last + 1 - rng.below(2) * rng.below(40)),
        last: longer.last,
      },
    ]
    added = ends.map(span => Nights { span, days: all_week })
    expect changed(typed, Change { room: 0, nights: added, price: :exactly(100) })
      == layered_hotel(year, between, longer)

    sale = Nights {
      ..drawn_part(Nights { span: season, days: all_week }, edit rng),
      days: all_week,
    }

    if sale.span == season { continue }  // That would leave no season to go back to.
    discounted = changed(typed, Change { room: 0, nights: [sale], price: :moved(:amount(-10)) })
    expect changed(discounted, Change { room: 0, nights: [sale], price: :moved(:amount(10)) })
      == typed
  }
}
