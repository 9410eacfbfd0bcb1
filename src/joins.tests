// Which pairs of lines are joined, and where the joined line goes. The limits of each way to rejoin
// pieces are in join_ways.tests.
import random
import server/scenarios
import ./helpers { august, festival, july, june, set_price, set_to_100, summer }
import ./main { lines_after, output_of, with_rates }
import ./model

test "neighbors that now agree are joined, in any order" {
  expect set_to_100("{june} 100\n{july} 120\n{august} 100", july) == "{summer} 100"
  expect set_to_100("{august} 100\n{june} 100\n{july} 120", july) == "{summer} 100"
}

test "weekends are joined across the weekdays between them, and days across the week" {
  expect set_to_100("2027-06-01..2027-06-26 sat 100\n2027-07-03 sat 120", "2027-07-03")
    == "2027-06-01..2027-07-03 sat 100"
  expect set_to_100("{july} sun-thu 100\n{july} fri,sat 120", july) == "{july}         100"
}

test "lines with different comments, minimum stays or contracts are never joined" {
  ending = each("min 2", "# fair", "contract")
  expect set_to_100("{june} 100 {ending}\n{july} 120", july) == "{june} 100 {ending}\n{july} 100"
}

test "lines under different comment lines are never joined" {
  expect set_to_100("{june} 100\n# fair\n{july} 120", july) == "{june} 100\n# fair\n{july} 100"
}

test "a comment on a line of its own stays between two months that now agree" with scenarios {
  typed = """
    room double floor 80
    2027-06-01..2027-06-30 100
    # trade fair
    2027-07-01..2027-07-31 120

    """
  with_rates(typed, () => {
    expect output_of("double 100 2027-07-01..2027-07-31") == """
      double  120.00 -> 100.00  31 nights  2027-07-01..2027-07-31

      @@ -3,2 +3,2 @@
       # trade fair
      -2027-07-01..2027-07-31 120
      +2027-07-01..2027-07-31 100
      Saved.

      """
  })
}

test "a joined line goes where it keeps an exception in force" {
  expect set_to_100("{june} 100\n{june} sat 130\n{july} 120", july)
    == "2027-06-01..2027-07-31 100\n{june} sat 130"
  expect set_to_100("{june} 100\n2027-07-20..2027-08-31 130\n{july} 120", july)
    == "2027-07-20..2027-08-31 130\n2027-06-01..2027-07-31 100"
}

test "neighbors stay apart if a line overrides one and is overridden by the other" {
  expect set_to_100("{june} 100\n{summer} sat 130\n{july} 120", july)
    == "{june} 100\n{summer} sat 130\n{july} 100"
}

test "neighbors are joined across a line that overlaps both, if no rate depends on it" {
  weekends = "2027-07-01..2027-08-31 fri,sat 130"
  dates = "2027-06-19..2027-07-10"
  expect set_to_100("{summer} 90\n{weekends}", dates, "sat")
    == "{summer} 90\n{weekends}\n{dates} sat     100"
}

test "a join doesn't take a fallback from its place" {
  fallback = "{july} 100\n{july} 130 min 2\n"
  expect set_to_100("{fallback}{summer} 120", summer) == "{fallback}{summer} 100"
}

test "a line that had no effect can be joined away once a change gives it one" {
  top = "room a floor 0\n"
  expect set_price("{top}2027-07-01..2027-08-31 100\n{summer} 100", 180, festival)
    == "{top}{summer} 100\n{festival} 180"
}

test "neighbors that the change didn't touch stay apart" {
  expect set_to_100("{june} 90\n{july} 90\n{august} 120", august)
    == "{june} 90\n{july} 90\n{august} 100"
}

test "pieces of a season that could already have been joined stay as typed" with scenarios {
  pieces = """
    2027-06-01..2027-07-07           100
    2027-07-08..2027-07-11  sun-thu  100
    2027-07-12..2027-08-31           100
    2027-06-01..2027-08-31  fri,sat  120
    2027-12-31                       240
    """
  expect lines_after(pieces, ["250 2027-12-31"]) == pieces.replace("240", "250")
}

test "a change elsewhere in the calendar joins none of a crowded room's lines" (seed: u64) {
  var rng = random.new(seed)
  for _ in 0..25 {
    text = model.Model.new(model.crowded(edit rng).0, has_gaps: rng.below(2) == 0).first_text
      .replace("room r1", "2027-12-31 240\nroom r1")
    expect set_price(text, 250, "2027-12-31") == text.replace("240", "250")
  }
}
