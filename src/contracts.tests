// Contracts whose base moves, and contracts beneath a blackout, through the whole command.
import server/scenarios { read_file, run_command }
import ./helpers { festival, july, summer }
import ./main { lines_after, output_of, with_rates }

test "undoing a change in two runs leaves no contracted line behind" with scenarios {
  original = """
    room double floor 80
    2027-06-01..2027-08-31 100
    room crew floor 60
    2027-06-01..2027-08-31 double -15 contract
    """
  with_rates(original, () => {
    for change in ["120 {july}", "100 {july} --days fri,sat", "100 {july}"] {
      expect run_command("set rates double {change}").exit_code == 0
    }

    expect read_file("rates") == original
  })
}

test "a contract is held, and isn't listed, if only blacked-out nights are requested"
    with scenarios {
  typed = """
    room double floor 50
    2027-06-01..2027-08-31 100
    room crew floor 60
    2027-06-01..2027-08-31 double -15% contract
    2027-07-09..2027-07-11 150 # blackout

    """
  with_rates(typed, () => {
    expect output_of("double 180 2027-07-09..2027-07-11") == """
      double  100.00 -> 180.00  3 nights  2027-07-09..2027-07-11

      @@ -1,5 +1,8 @@
       room double floor 50
      -2027-06-01..2027-08-31 100
      +2027-06-01..2027-07-08 100
      +2027-07-09..2027-07-11 180
      +2027-07-12..2027-08-31 100
       room crew floor 60
       2027-06-01..2027-08-31 double -15% contract
      +2027-07-09..2027-07-11 85 instead of double -15% contract
       2027-07-09..2027-07-11 150 # blackout
      Saved.

      """
  })
}

test "a contract keeps each night's price beneath a blackout" with scenarios {
  typed = """
    room double floor 50
    2027-06-01..2027-08-31 100
    2027-07-09..2027-07-11 180
    room crew floor 60
    2027-06-01..2027-08-31 double -15% contract
    2027-07-09..2027-07-11 150 # blackout

    """
  with_rates(typed, () => {
    expect output_of("double +10 2027-07-01..2027-07-31") == """
      double  100.00 -> 110.00  28 nights  2027-07-01..2027-07-31
      double  180.00 -> 190.00  3 nights   2027-07-09..2027-07-11
      crew    stays 85.00       28 nights  2027-07-01..2027-07-31  contracted

      @@ -1,6 +1,11 @@
       room double floor 50
      -2027-06-01..2027-08-31 100
      -2027-07-09..2027-07-11 180
      +2027-06-01..2027-06-30 100
      +2027-07-01..2027-07-31 110
      +2027-08-01..2027-08-31 100
      +2027-07-09..2027-07-11 190
       room crew floor 60
       2027-06-01..2027-08-31 double -15% contract
      +2027-07-01..2027-07-08 85 instead of double -15% contract
      +2027-07-09..2027-07-11 153 instead of double -15% contract
      +2027-07-12..2027-07-31 85 instead of double -15% contract
       2027-07-09..2027-07-11 150 # blackout
      Saved.

      """
  })
}

test "a contract keeps its blacked-out nights as its base is put back in parts" with scenarios {
  typed = """
    room double floor 50
    2027-06-01..2027-08-31 120
    room crew floor 60
    2027-06-01..2027-08-31 85 instead of double -15% contract
    2027-07-09..2027-07-11 150 # blackout

    """
  with_rates(typed, () => {
    expect output_of("double 100 2027-06-01..2027-07-08 2027-07-12..2027-08-31") == """
      double  120.00 -> 100.00  89 nights  2027-06-01..2027-08-31
      crew    stays 85.00       89 nights  2027-06-01..2027-08-31  contracted

      @@ -1,5 +1,9 @@
       room double floor 50
      -2027-06-01..2027-08-31 120
      +2027-06-01..2027-07-08 100
      +2027-07-09..2027-07-11 120
      +2027-07-12..2027-08-31 100
       room crew floor 60
      -2027-06-01..2027-08-31 85 instead of double -15% contract
      +2027-06-01..2027-07-08 double -15% contract
      +2027-07-09..2027-07-11 85 instead of double -15% contract
      +2027-07-12..2027-08-31 double -15% contract
       2027-07-09..2027-07-11 150 # blackout
      Saved.

      """
    expect output_of("double 100 2027-06-01..2027-08-31") == """
      double  stays 100.00      89 nights  2027-06-01..2027-08-31
      double  120.00 -> 100.00  3 nights   2027-07-09..2027-07-11

      @@ -1,9 +1,5 @@
       room double floor 50
      -2027-06-01..2027-07-08 100
      -2027-07-09..2027-07-11 120
      -2027-07-12..2027-08-31 100
      +2027-06-01..2027-08-31 100
       room crew floor 60
      -2027-06-01..2027-07-08 double -15% contract
      -2027-07-09..2027-07-11 85 instead of double -15% contract
      -2027-07-12..2027-08-31 double -15% contract
      +2027-06-01..2027-08-31 double -15% contract
       2027-07-09..2027-07-11 150 # blackout
      Saved.

      """
  })
}

test "a contract's exception is lifted beneath a weekly blackout" with scenarios {
  typed = "{summer} 100\nroom crew floor 60\n{summer} double -15% contract\n{summer} fri,sat 150"
  changes = ["+20 {summer}", "-20 {summer} --days sun-thu", "-20 {summer} --days fri,sat"]
  expect lines_after(typed, changes) == typed
}

test "a blackout can be changed, and leaves the contract beneath it alone" with scenarios {
  typed = "2027-06-01..2027-08-31 90 contract\n{festival} 150"
  expect lines_after(typed, ["160 2027-07-01..2027-07-31 --min 2"])
    == typed.replace("150", "160  min 2")
}

test "a contract that gives no price refuses nothing beneath a blackout" with scenarios {
  typed = "{festival} 100\nroom crew floor 60\n{festival} double -120 contract\n{festival} 150"
  expect lines_after(typed, ["200 {festival}"]) == typed.replace("100", "200")
}

test "a contract that covers no night is accepted, and protects nothing" with scenarios {
  thursday_and_friday = "2027-07-08..2027-07-09"
  typed = "{thursday_and_friday} 100\n2027-07-08 fri 90 contract"
  expect lines_after(typed, ["150 {thursday_and_friday}"]) == typed.replace("100", "150")
}
