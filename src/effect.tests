// Which lines are removed for having no effect, and which stay.
import ./helpers { july, set_price, set_to_100, summer }

test "an exception that now repeats its season is removed, whichever of them moved" {
  (season, exception) = each((100, 120), (90, 100), (90, 120))
  expect set_to_100("{summer} {season}\n{summer} fri,sat {exception}", summer) == "{summer} 100"
}

test "an exception with its own comment or minimum stay still has an effect" {
  ending = each("min 2", "# weekends")
  expect set_to_100("{summer} 100\n{summer} fri,sat 120 {ending}", summer)
    == "{summer} 100\n{summer} fri,sat 100 {ending}"
}

test "a piece that has no nights, or only overridden ones, is removed" {
  expect set_to_100("2027-07-01..2027-07-03 fri,sat 120\n2027-07-03 130", "2027-07-02")
    == "2027-07-02             fri,sat 100\n2027-07-03 130"
}

test "a line away from the request is removed if it's left with no effect" {
  season = "2027-01-01..2027-01-31 100"
  lines = "{season}\n2027-01-10..2027-01-31 120\n2027-01-21..2027-01-31 100"
  expect set_to_100(lines, "2027-01-10..2027-01-20") == season
}

test "a line that already had no effect is left alone" {
  fallback = each("{summer} 200 # fallback", "2027-07-01 90 contract")
  expect set_to_100("{fallback}\n{summer} 120", summer) == "{fallback}\n{summer} 100"
}

test "a contract that gives no night its rate only stays if it lies beneath a blackout" {
  contract = "{july} a -15 contract\n"
  ending = each("", " contract")
  typed =
    "room a floor 0\n{july} 100\nroom b floor 0\n{contract}2027-07-16..2027-07-31 90{ending}\n"
  expect set_price(typed, 120, "2027-07-01..2027-07-15").contains(contract) == (ending == "")
}
