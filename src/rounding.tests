// `--round`, through the whole command.
import server/scenarios { CommandResult, read_file, run_command }
import ./main { output_of, summary_of, with_rates }

const odd_prices = """
  room double floor 50
  2027-06-01..2027-06-30  101.65
  2027-07-01..2027-07-31  101.25
  2027-08-01..2027-08-31  128.40

  """

test "a new price is rounded" with scenarios {
  with_rates(odd_prices, () => {
    expect output_of("double 182.49 2027-08-01..2027-08-31 --round 5 --dry-run") == """
      double  128.40 -> 180.00  31 nights  2027-08-01..2027-08-31

      @@ -3,2 +3,2 @@
       2027-07-01..2027-07-31  101.25
      -2027-08-01..2027-08-31  128.40
      +2027-08-01..2027-08-31  180
      Dry run: nothing was saved.

      """
  })
}

test "a move of nothing rounds what's there" with scenarios {
  with_rates(odd_prices, () => {
    expect output_of("double +0 2027-06-01..2027-07-31 --round 0.50") == """
      double  101.65 -> 101.50  30 nights  2027-06-01..2027-06-30
      double  101.25 -> 101.50  31 nights  2027-07-01..2027-07-31

      @@ -1,4 +1,3 @@
       room double floor 50
      -2027-06-01..2027-06-30  101.65
      -2027-07-01..2027-07-31  101.25
      +2027-06-01..2027-07-31  101.50
       2027-08-01..2027-08-31  128.40
      Saved.

      """
  })
}

test "a move is rounded, and a follower that lands on the step needs no exception" with scenarios {
  typed = """
    room double floor 50
    2027-05-01..2027-05-31  95
    2027-06-01..2027-06-30  175

    room single floor 40
    2027-05-01..2027-06-30  double -20

    """
  with_rates(typed, () => {
    expect output_of("double +7% 2027-05-01..2027-06-30 --round 1") == """
      double  95.00 -> 102.00   31 nights  2027-05-01..2027-05-31
      double  175.00 -> 187.00  30 nights  2027-06-01..2027-06-30
      single  75.00 -> 82.00    31 nights  2027-05-01..2027-05-31
      single  155.00 -> 167.00  30 nights  2027-06-01..2027-06-30

      @@ -1,4 +1,4 @@
       room double floor 50
      -2027-05-01..2027-05-31  95
      -2027-06-01..2027-06-30  175
      +2027-05-01..2027-05-31  102
      +2027-06-01..2027-06-30  187
      {" "}
      Saved.

      """
  })
}

test "a follower is rounded by an exception, until its base next moves" with scenarios {
  typed = """
    room double floor 50
    2027-06-01..2027-08-31  100

    room nonref floor 40
    2027-06-01..2027-08-31  double -10%

    room member floor 40
    2027-06-01..2027-08-31  nonref -5

    """
  with_rates(typed, () => {
    expect output_of("double +13% 2027-07-09..2027-07-11 --round 5") == """
      double  100.00 -> 115.00  3 nights  2027-07-09..2027-07-11
      nonref  90.00 -> 105.00   3 nights  2027-07-09..2027-07-11
      member  85.00 -> 100.00   3 nights  2027-07-09..2027-07-11

      @@ -1,3 +1,5 @@
       room double floor 50
      -2027-06-01..2027-08-31  100
      +2027-06-01..2027-07-08  100
      +2027-07-09..2027-07-11  115
      +2027-07-12..2027-08-31  100
      {" "}
      @@ -5,2 +7,3 @@
       2027-06-01..2027-08-31  double -10%
      +2027-07-09..2027-07-11  105 instead of double -10%
      {" "}
      Saved.

      """
    expect output_of("double 101 2027-07-09..2027-07-11") == """
      double  115.00 -> 101.00  3 nights  2027-07-09..2027-07-11
      nonref  105.00 -> 90.90   3 nights  2027-07-09..2027-07-11
      member  100.00 -> 85.90   3 nights  2027-07-09..2027-07-11

      @@ -2,3 +2,3 @@
       2027-06-01..2027-07-08  100
      -2027-07-09..2027-07-11  115
      +2027-07-09..2027-07-11  101
       2027-07-12..2027-08-31  100
      @@ -7,3 +7,2 @@
       2027-06-01..2027-08-31  double -10%
      -2027-07-09..2027-07-11  105 instead of double -10%
      {" "}
      Saved.

      """
  })
}

test "a new link only gets an exception where rounding changes it" with scenarios {
  typed = """
    room double floor 50
    2027-06-01..2027-07-31  120
    2027-08-01..2027-08-31  110

    room single floor 40
    2027-06-01..2027-08-31  80

    """
  with_rates(typed, () => {
    expect output_of("single 'double -15%' 2027-07-01..2027-08-31 --round 1") == """
      single  80.00 -> 102.00  31 nights  2027-07-01..2027-07-31
      single  80.00 -> 94.00   31 nights  2027-08-01..2027-08-31

      @@ -5,2 +5,4 @@
       room single floor 40
      -2027-06-01..2027-08-31  80
      +2027-06-01..2027-06-30  80
      +2027-07-01..2027-08-31  double -15%
      +2027-08-01..2027-08-31  94 instead of double -15%
      Saved.

      """
  })
}

test "a rounded follower stops at the lowest multiple that its floor allows" with scenarios {
  typed = """
    room double floor 50
    2027-06-01..2027-08-31 100
    room single floor 72
    2027-06-01..2027-09-30 double -20

    """
  with_rates(typed, () => {
    expect output_of("double -14% 2027-08-01..2027-08-31 --round 5") == """
      double  100.00 -> 85.00  31 nights  2027-08-01..2027-08-31
      single  80.00 -> 75.00   31 nights  2027-08-01..2027-08-31

      @@ -1,4 +1,6 @@
       room double floor 50
      -2027-06-01..2027-08-31 100
      +2027-06-01..2027-07-31 100
      +2027-08-01..2027-08-31 85
       room single floor 72
       2027-06-01..2027-09-30 double -20
      +2027-08-01..2027-08-31 75 instead of double -20
      Saved.

      """
    expect run_command("show rates 2027-08-31..2027-09-01") == CommandResult {
      stdout: """
        night           double  single
        2027-08-31 tue  85.00   75.00
        2027-09-01 wed  -       -

        """,
    }
  })
}

test "a contract isn't rounded, and nor is a room whose base doesn't move" with scenarios {
  typed = """
    room double floor 50
    2027-07-01 100
    2027-07-02 101
    room nonref floor 40
    2027-07-01..2027-07-02 double -8.51
    room crew floor 40
    2027-07-01..2027-07-02 double -12.5% contract
    room pilot floor 40
    2027-07-01..2027-07-02 crew +1
    """
  with_rates(typed, () => {
    _ = summary_of("double +1 2027-07-01..2027-07-02 --round 5 --comment fair --followers")
    expect run_command("show rates 2027-07-01..2027-07-02").stdout == """
      night           double  nonref  crew            pilot
      2027-07-01 thu  100.00  91.49   87.50 contract  88.50
      2027-07-02 fri  100.00  90.00   88.38 contract  89.38

      """
  })
}

test "a step that isn't an amount above zero, or comes with keep, is a mistake" with scenarios {
  (price, options) = each(
    ("keep", "--min 2 --round 1"),
    ("keep", "--round 0.01"),
    ("+7%", "--round 0"),
    ("+7%", "--round -5"),
    ("+7%", "--round +5"),
    ("+7%", "--round 5%"),
    ("+7%", "--round 0.005"),
    ("+7%", "--round ''"),
    ("+7%", "--round"),
    ("+7%", "--round --dry-run"),
    ("+7%", "--round 1 --round 5"),
  )
  with_rates(odd_prices, () => {
    ran = run_command("set rates double {price} 2027-07-09 {options}")
    expect ran.exit_code == 2 and ran.stdout == "" and ran.stderr.lines()[0].contains("--round")
    expect read_file("rates") == odd_prices
  })
}
