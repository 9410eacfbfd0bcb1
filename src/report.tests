// What `show` lists, and the rows and notes of a change's summary.
import server/scenarios { CommandResult, read_file, run_command }
import ./helpers { festival, hotel, one_contracted_night }
import ./main { output_of, summary_of, with_rates }

test "show lists each night's prices" with scenarios {
  with_rates(hotel, () => {
    expect run_command("show rates 2027-07-08..2027-07-10") == CommandResult {
      stdout: """
        night           double          single  crew
        2027-07-08 thu  100.00          80.00   72.00 contract
        2027-07-09 fri  120.00 min 2    100.00  90.00 contract
        2027-07-10 sat  95.00 contract  75.00   67.50 contract

        """,
    }

    expect run_command("show rates 9999-12-31").stdout.ends_with("fri  -       -       -\n")
  })
}

test "a contracted night is listed, even if there's nothing to change" with scenarios {
  with_rates(one_contracted_night, () => {
    expect output_of("double 100 2027-07-09..2027-07-11") == """
      double  stays 100.00  2 nights  2027-07-09..2027-07-11
      double  stays 95.00   1 night   2027-07-10              contracted

      Nothing to change.

      """
    expect read_file("rates") == one_contracted_night
  })
}

test "nights with different notes get different rows" with scenarios {
  with_rates(hotel.replace("120", "100"), () => {
    expect summary_of("double keep {festival} --min 2") == """
      double  stays 100.00  1 night  2027-07-09
      double  stays 95.00   1 night  2027-07-10  contracted
      double  stays 100.00  1 night  2027-07-11  min 1 -> 2
      """
  })
}

test "a hand-written exception is only said to be held at its floor if it's there" with scenarios {
  (price, note) = each((75, ""), (70, "  held at its floor"), (65, ""))
  typed = "{hotel}room attic floor 70\n2027-07-01 {price} instead of double -40\n"
  with_rates(typed, () => {
    expect run_command("set rates attic {price} 2027-07-01").stdout
      == "attic  stays {price}.00  1 night  2027-07-01{note}\n\nNothing to change.\n"
  })
}

test "an exception at the floor is noted just where its link gives less, whatever the command"
    with scenarios {
  (base, gives_less) =
    each(("", false), ("10", true), ("89.99", true), ("90", false), ("200", false))
  asked = each("keep --min 2", "70", "+0", "+1 --round 5")
  base_line = if base == "" { "" } else { "2027-07-01 {base}" }
  typed = "room a floor 1\n{base_line}\nroom b floor 70\n2027-07-01 70 instead of a -20"
  with_rates(typed, () => {
    expect summary_of("b {asked} 2027-07-01").contains("held at its floor") == gives_less
  })
}

test "a rounded follower is only said to be held at its floor if the floor put it there"
    with scenarios {
  (offset, floor, moved, note) = each(
    (-40, 70, "80.00 -> 70.00", "  held at its floor"),
    (-31, 70, "89.00 -> 70.00", "  held at its floor"),
    (-29, 70, "91.00 -> 70.00", ""),
    (-40, 72, "80.00 -> 75.00", ""),
  )
  follower = "room b floor {floor}\n2027-07-01 a {offset}\n"
  with_rates("room a floor 1\n2027-07-01 120\n{follower}", () => {
    expect summary_of("a 101 2027-07-01 --round 5") == """
      a  120.00 -> 100.00  1 night  2027-07-01
      b  {moved}    1 night  2027-07-01{note}
      """
  })
}

test "keep doesn't say that a price which was only rounded is held at its floor" with scenarios {
  typed = """
    room double floor 50
    2027-06-01..2027-07-08 100
    2027-07-09..2027-07-11 80
    2027-07-12..2027-08-31 100
    room single floor 70
    2027-06-01..2027-08-31 double -10%
    2027-07-09..2027-07-11 70 instead of double -10%

    """
  with_rates(typed, () => {
    expect output_of("double keep 2027-07-09..2027-07-11 --min 3 --followers") == """
      double  stays 80.00  3 nights  2027-07-09..2027-07-11  min 1 -> 3
      single  stays 70.00  3 nights  2027-07-09..2027-07-11  min 1 -> 3

      @@ -2,3 +2,3 @@
       2027-06-01..2027-07-08 100
      -2027-07-09..2027-07-11 80
      +2027-07-09..2027-07-11 80  min 3
       2027-07-12..2027-08-31 100
      @@ -6,2 +6,2 @@
       2027-06-01..2027-08-31 double -10%
      -2027-07-09..2027-07-11 70 instead of double -10%
      +2027-07-09..2027-07-11 70 instead of double -10%  min 3
      Saved.

      """
  })
}
