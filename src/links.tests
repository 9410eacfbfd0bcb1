// Following a base, and setting a new link, through the whole command.
import server/scenarios { CommandResult, read_file, run_command }
import ./helpers { festival, fixed_single }
import ./main { summary_of, with_rates }

test "rooms follow whichever base they have on each night" with scenarios {
  typed = """
    room double floor 80
    2027-07-01..2027-07-02 100
    room suite floor 80
    2027-07-01..2027-07-02 200
    room single floor 70
    2027-07-01..2027-07-02 double -20
    room family floor 80
    2027-07-01..2027-07-02 double +50
    # festival
    2027-07-02 suite -10
    """
  with_rates(typed, () => {
    ran = run_command("set rates double 85 2027-07-01..2027-07-02")
    expect ran.exit_code == 0
    expect ran.stdout.cut_text("\n\n@@").0 == """
      double  100.00 -> 85.00   2 nights  2027-07-01..2027-07-02
      single  80.00 -> 70.00    2 nights  2027-07-01..2027-07-02  held at its floor
      family  150.00 -> 135.00  1 night   2027-07-01
      """
    expect run_command("show rates 2027-07-01..2027-07-02").stdout == """
      night           double  suite   single  family
      2027-07-01 thu  85.00   200.00  70.00   135.00
      2027-07-02 fri  85.00   200.00  70.00   190.00

      """
  })
}

test "a link replaces a fixed price that comes out the same, and rejoins its season"
    with scenarios {
  with_rates(fixed_single, () => {
    expect run_command("set rates single 'double -20' {festival}") == CommandResult {
      stdout: """
        single  stays 80.00  3 nights  2027-07-09..2027-07-11

        @@ -4,4 +4,2 @@
         room single floor 70
        -2027-06-01..2027-07-08  double -20
        -2027-07-09..2027-07-11  80
        -2027-07-12..2027-08-31  double -20
        +2027-06-01..2027-08-31  double -20
        Saved.

        """,
    }
  })
}

test "a new link is held at the floor, until its base lifts it" with scenarios {
  with_rates(fixed_single, () => {
    expect summary_of("single 'double -40' {festival}")
      == "single  80.00 -> 70.00  3 nights  {festival}  held at its floor"
    expect read_file("rates") == fixed_single.replace("  80", "  70 instead of double -40")
    _ = summary_of("double 120 {festival}")
    expect (read_file("rates") else "").contains("{festival}  double -40\n")
  })
}

test "a new link may give less than the floor if that's the price already" with scenarios {
  typed = fixed_single.replace("  80", "  {each("60", "60 instead of double -5")}")
  with_rates(typed, () => {
    expect summary_of("single 'double -40%' {festival}")
      == "single  stays 60.00  3 nights  {festival}"
    expect read_file("rates") == fixed_single.replace("  80", "  double -40%")
  })
}

test "a new link's base needs no price on a contracted night" with scenarios {
  typed = "room a floor 1\n2027-07-01 100\nroom b floor 1\n2027-07-01 80\n2027-07-02 90 contract\n"
  with_rates(typed, () => {
    expect summary_of("b 'a +12.5%' 2027-07-01..2027-07-02") == """
      b  80.00 -> 112.50  1 night  2027-07-01
      b  stays 90.00      1 night  2027-07-02  contracted
      """
    expect read_file("rates") == typed.replace("80", "a +12.5%")
  })
}
