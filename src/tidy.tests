// How one step of tidying affects another. Each step has its own tests, beside its module.
import ./helpers { set_price, set_to_100, summer }

test "neighbors are joined if putting exceptions in order clears the way" {
  typed = """
    room a floor 0
    2027-02-01..2027-02-20 120
    room b floor 70
    2027-02-09..2027-02-20 sat 70 instead of a -20
    2027-02-05..2027-02-08 100
    2027-02-13..2027-02-16 75 instead of a -20
    2027-02-01..2027-02-08 sat a -20
    """
  expect set_price(typed, 55, "2027-02-01..2027-02-08").cut_text("floor 70\n").1 == """
    2027-02-05..2027-02-08 100
    2027-02-01..2027-02-20 sat 70 instead of a -20
    2027-02-13..2027-02-16 75 instead of a -20
    """
}

test "a line that's removed doesn't take an untouched neighbor with it" {
  kept = "{summer} 100\n2027-07-01 100\n"
  expect set_to_100("{kept}2027-07-02 120\n", "2027-07-02", "fri") == kept
}
