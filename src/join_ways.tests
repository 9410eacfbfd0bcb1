// Where each way to rejoin pieces applies and where it stops. Each test types the pieces and makes
// one change. Holding a festival and then calling it off is in festivals.tests.
import server/scenarios
import ./helpers { august, july, june, long_weekend, set_price, set_to_100, summer }
import ./main { lines_after, output_of, with_rates }

const up_to_thursday = "2027-06-01..2027-07-08"

const sunday = "2027-07-11"

test "a season rejoins across six nights of weekday lines, but not seven" {
  (first_piece, others) = ("2027-06-01..2027-07-04 100", "2027-07-05..2027-07-10 mon-sat 130")
  expect set_to_100("{first_piece}\n2027-07-11..2027-08-31 90\n{others}", "2027-07-11..2027-08-31")
    == "{summer} 100\n{others}"

  apart = "{first_piece}\n2027-07-12..2027-08-31 90\n{others}\n2027-07-11 sun 140"
  expect set_to_100(apart, "2027-07-12..2027-08-31") == apart.replace("90", "100")
}

test "a season doesn't rejoin across a line that isn't later than both pieces, or has no days" {
  dates = "{sunday}..2027-07-16"
  (first, second) = ("{up_to_thursday} 100", "{dates} 90")
  lines = each(
    "{summer} fri,sat 120\n{first}\n{second}",
    "{summer} fri,sat 100\n{first}\n{second}",
    "{first}\n2027-07-09..2027-07-10 fri,sat 120\n{second}",
    "{first}\n2027-06-01..2027-07-10 fri,sat 120\n{second}",
    "{first}\n{second}\n2027-07-09..2027-07-10 120",
  )
  expect set_to_100(lines, dates) == lines.replace("90", "100")
}

test "two lines with days don't become a season" {
  lines = "{june} sun-thu 100\n{july} sun-fri 90\n{june} fri 110\n{summer} sat 120"
  expect set_to_100(lines, july, "sun-fri")
    == "2027-06-01..2027-07-31 sun-fri 100\n{june} fri 110\n{summer} sat 120"
}

test "a season rejoins above a whole weekday line that's between its pieces" {
  weekends = "2027-06-01..2027-07-10 fri,sat 120{each("", " contract")}"
  expect set_to_100("{up_to_thursday} 100\n{weekends}\n{sunday} 90", sunday)
    == "2027-06-01..{sunday} 100\n{weekends}"
}

test "neighbors keep their days, although they could also become a season" {
  weekends = "{summer} fri,sat 120"
  expect set_to_100("{up_to_thursday} sun-thu 100\n{sunday} 90\n{weekends}", sunday)
    == "2027-06-01..{sunday} sun-thu 100\n{weekends}"
}

test "a contract isn't stretched over the nights that it leaves out" {
  top = "room a floor 0\n{sunday} 90\nroom b floor 0\n{up_to_thursday} a -15 contract\n"
  typed = "{top}{sunday} 85 instead of a -15 contract\n{summer} fri,sat 120"
  expect set_price(typed, 100, sunday) == typed.replace("90", "100").replace("85 instead of ", "")
}

test "a season rejoins across its weekday lines, but not across a closed night" with scenarios {
  pieces = """
    2027-06-01..2027-07-08           100
    2027-07-11                       180
    2027-07-12..2027-08-31           100
    """
  fridays = "2027-06-01..2027-08-31  fri      110"
  saturdays = "2027-06-01..2027-08-31  sat      130"
  expect lines_after("{pieces}\n{fridays}\n{saturdays}", ["100 2027-07-11"])
    == "2027-06-01..2027-08-31           100\n{fridays}\n{saturdays}"
  expect lines_after("{pieces}\n{saturdays}", ["100 2027-07-11"]) == """
    2027-06-01..2027-07-08           100
    2027-07-11..2027-08-31           100
    {saturdays}
    """
}

test "a season stays in pieces while one has another minimum stay" with scenarios {
  pieces = """
    2027-06-01..2027-07-07           100
    2027-07-08..2027-07-11           180
    2027-07-08..2027-07-11  sun-thu  100  min 3
    2027-07-12..2027-08-31           100
    2027-06-01..2027-07-07  fri,sat  120
    2027-07-12..2027-08-31  fri,sat  120
    """
  expect lines_after(pieces, ["120 {long_weekend} --days fri,sat"]) == """
    2027-06-01..2027-07-07           100
    2027-07-08..2027-07-11  sun-thu  100  min 3
    2027-07-12..2027-08-31           100
    2027-06-01..2027-08-31  fri,sat  120
    """
}

test "a weekend line doesn't rejoin across a season that just has the same rate" {
  lines = "{june} fri,sat 100\n{july} 90\n{august} fri,sat 100"
  expect set_to_100(lines, july) == lines.replace("90", "100")
}

test "a weekend line rejoins across pieces with other days, unless a night is closed or differs" {
  (first, last) = ("{june} fri,sat 100", "2027-07-12..2027-08-31 fri,sat 100")
  lines = "{first}\n2027-07-01..2027-07-11 fri 90\n2027-07-03 100\n2027-07-10 100\n{last}"
  fridays = "2027-07-02..2027-07-09"
  expect set_to_100(lines, fridays, "fri") == "{summer} fri,sat 100"

  apart = lines.replace("2027-07-03 100", each("", "2027-07-03 100 min 2"))
  expect set_to_100(apart, fridays, "fri")
    == apart.replace("2027-07-01..2027-07-11 fri 90", "{fridays} fri 100")
}

test "a weekday line rejoins across a day that a later one overrides" with scenarios {
  typed = """
    room double floor 50
    2027-06-01..2027-08-31 100
    2027-06-01..2027-07-09 fri-sun 110
    2027-07-11             fri-sun 180
    2027-07-12..2027-08-31 fri-sun 110
    2027-06-01..2027-08-31 sat 130

    """
  with_rates(typed, () => {
    expect output_of("double 110 2027-07-11") == """
      double  180.00 -> 110.00  1 night  2027-07-11

      @@ -2,5 +2,3 @@
       2027-06-01..2027-08-31 100
      -2027-06-01..2027-07-09 fri-sun 110
      -2027-07-11             fri-sun 180
      -2027-07-12..2027-08-31 fri-sun 110
      +2027-06-01..2027-08-31 fri-sun 110
       2027-06-01..2027-08-31 sat 130
      Saved.

      """
  })
}

test "a weekday line takes in a piece across six nights, but not seven" {
  (line, others) = ("2027-06-01..2027-07-04 fri-sun 100", "{july} fri,sat 130")
  expect set_to_100("{line}\n{sunday} 90\n{others}", sunday)
    == "2027-06-01..{sunday} fri-sun 100\n{others}"

  apart = "2027-06-01..2027-07-03 fri-sun 100\n{sunday} 90\n{others}\n2027-07-04 sun 140"
  expect set_to_100(apart, sunday) == apart.replace("90", "100")
}

test "a weekday line only takes in a piece on its days, and across later lines with days" {
  (line, saturdays) = ("2027-06-01..2027-07-09 fri-sun 100", "{summer} sat 130")
  (lines, dates) = each(
    ("{line}\n{sunday}..2027-07-12 90\n{saturdays}", "{sunday}..2027-07-12"),
    ("{line}\n{sunday} 90", "{sunday}"),
    ("{line}\n{sunday} 90\n2027-07-10 130", "{sunday}"),
    ("{saturdays}\n{line}\n{sunday} 90", "{sunday}"),
  )
  expect set_to_100(lines, dates) == lines.replace("90", "100")
}
