// `keep`, `--min`, `--comment` and `--followers`, through the whole command.
import server/scenarios { CommandResult, read_file, run_command }
import ./helpers { festival, fixed_single, hotel, jazz, plain_summer }
import ./main { summary_of, with_rates }

test "a changed minimum stay is noted, and isn't passed on with the price" with scenarios {
  typed = "{fixed_single}\nroom nonref floor 50\n2027-06-01..2027-08-31  single -10%\n"
  with_rates(typed, () => {
    expect run_command("set rates single 'double -40' {festival} --min 2") == CommandResult {
      stdout: """
        single  80.00 -> 70.00  3 nights  2027-07-09..2027-07-11  held at its floor, min 1 -> 2
        nonref  72.00 -> 63.00  3 nights  2027-07-09..2027-07-11

        @@ -5,3 +5,3 @@
         2027-06-01..2027-07-08  double -20
        -2027-07-09..2027-07-11  80
        +2027-07-09..2027-07-11  70 instead of double -40  min 2
         2027-07-12..2027-08-31  double -20
        Saved.

        """,
    }
  })
}

test "a night that has the requested price already takes a minimum stay, and keeps its link"
    with scenarios {
  with_rates(hotel, () => {
    expect summary_of("single 80 2027-07-05..2027-07-06 --min 2")
      == "single  stays 80.00  2 nights  2027-07-05..2027-07-06  min 1 -> 2"
    expect (read_file("rates") else "").contains("2027-07-06           double -20  min 2\n")
  })
}

test "keep leaves a price as it's written, even if it's below the floor or missing" with scenarios {
  price = each("60.00", "double -40", "double -101", "150 instead of double -20")
  typed = fixed_single.replace("  80", "  {price}")
  with_rates(typed, () => {
    _ = summary_of("single keep {festival} --min 3")
    expect read_file("rates") == fixed_single.replace("  80", "  {price}  min 3")
    _ = summary_of("single keep {festival} --min 1")
    expect read_file("rates") == typed
  })
}

test "followers take a festival's minimum stay and comment, unless they're contracted"
    with scenarios {
  with_rates(plain_summer, () => {
    expect run_command("set rates {jazz}") == CommandResult {
      stdout: """
        double  100.00 -> 180.00  3 nights  2027-07-09..2027-07-11  min 1 -> 3
        single  80.00 -> 160.00   3 nights  2027-07-09..2027-07-11  min 1 -> 3
        crew    stays 85.00       3 nights  2027-07-09..2027-07-11  contracted

        @@ -1,6 +1,10 @@
         room double floor 80
        -2027-06-01..2027-08-31  100  # summer
        +2027-06-01..2027-07-08  100  # summer
        +2027-07-09..2027-07-11  180  min 3  # jazz festival
        +2027-07-12..2027-08-31  100  # summer
        {" "}
         room single floor 70
        -2027-06-01..2027-08-31  double -20
        +2027-06-01..2027-07-08  double -20
        +2027-07-09..2027-07-11  double -20  min 3  # jazz festival
        +2027-07-12..2027-08-31  double -20
        {" "}
        @@ -8 +12,2 @@
         2027-06-01..2027-08-31  double -15%  contract
        +2027-07-09..2027-07-11  85 instead of double -15%  contract
        Saved.

        """,
    }

    expect run_command("show rates 2027-07-08..2027-07-09") == CommandResult {
      stdout: """
        night           double        single        crew
        2027-07-08 thu  100.00        80.00         85.00 contract
        2027-07-09 fri  180.00 min 3  160.00 min 3  85.00 contract

        """,
    }
  })
}

test "a fixed price doesn't follow, and a contract passes nothing on" with scenarios {
  typed = """
    room double floor 80
    2027-06-01..2027-07-08  100
    2027-07-09..2027-07-11  100  min 3  # fair
    2027-07-12..2027-08-31  100

    room single floor 70
    2027-07-09..2027-07-11  90  min 3

    room crew floor 60
    2027-07-09..2027-07-11  double -15%  min 3  contract

    room pilot floor 60
    2027-07-09..2027-07-11  crew +10  min 3

    """
  with_rates(typed, () => {
    ran = run_command("set rates double keep {festival} --min 1 --comment '' --followers")
    expect ran == CommandResult {
      stdout: """
        double  stays 100.00  3 nights  2027-07-09..2027-07-11  min 3 -> 1
        crew    stays 85.00   3 nights  2027-07-09..2027-07-11  contracted

        @@ -1,5 +1,3 @@
         room double floor 80
        -2027-06-01..2027-07-08  100
        -2027-07-09..2027-07-11  100  min 3  # fair
        -2027-07-12..2027-08-31  100
        +2027-06-01..2027-08-31  100
        {" "}
        Saved.

        """,
    }
  })
}

test "followers are found night by night, through exceptions and other rooms" with scenarios {
  typed = """
    room a floor 1
    2027-07-01..2027-07-04 100
    2027-07-04 100 contract
    room b floor 1
    2027-07-01..2027-07-04 a -20
    2027-07-02 90 instead of a -20
    2027-07-03 80
    room c floor 1
    2027-07-01..2027-07-04 b -85
    """
  with_rates(typed, () => {
    expect summary_of("a keep 2027-07-01..2027-07-04 --min 2 --followers") == """
      a  stays 100.00  3 nights  2027-07-01..2027-07-03  min 1 -> 2
      a  stays 100.00  1 night   2027-07-04              contracted
      b  stays 80.00   1 night   2027-07-01              min 1 -> 2
      b  stays 90.00   1 night   2027-07-02              min 1 -> 2
      c  stays -       1 night   2027-07-01              min 1 -> 2
      c  stays 5.00    1 night   2027-07-02              min 1 -> 2
      """
  })
}
