import ./helpers { hotel, july, set_price }

const july_1 = "2027-07-01"

test "edited lines keep their columns, spelling and comments" {
  source = "room a floor 1\n  2027-06-01..2027-07-01  Sat,Thu  100.00  min 2  #été \n"
  expect set_price(source, 99.50, july_1)
    == "room a floor 1\n"
      + "  2027-06-01..2027-06-30  Sat,Thu  100.00  min 2  #été \n"
      + "  2027-07-01              Sat,Thu  99.50   min 2  #été \n"
}

test "a comment may touch the price" {
  expect set_price("room a floor 1\n2027-07-01 100#fair\n", 150, july_1)
    .ends_with("2027-07-01 150#fair\n")
}

test "lifting an exception leaves no gap where it was" {
  source = "room a floor 1\n2027-07-01 100\nroom b floor 1\n"
    + "2027-07-01 a -5{" ".repeat(each(1, 2, 20))}contract\n"
  expect set_price(set_price(source, 150, july_1), 100, july_1) == source
}

test "new days go in the space before the price" {
  expect set_price("room a floor 1\n2027-06-01..2027-08-31           100\n", 150, july, "fri,sat")
    .ends_with("           100\n2027-07-01..2027-07-31  fri,sat  150\n")
}

test "tabs, a byte-order mark and line endings are kept, and so is a missing last one" {
  newline = each("\n", "\r\n")
  end = each("", newline)
  top = "\u{FEFF}room a floor 1 # note{newline} {newline}# heading{newline}"
  expect set_price("{top}2027-06-30..2027-07-01\t\t100{end}", 150, july_1)
    == "{top}2027-06-30\t\t100{newline}2027-07-01\t\t150{end}"
}

// Gives a file's only line a whole new rate, and returns what follows its date.
fn with_rate(typed: Str, price: money.Money, min_stay: Int, comment: Str) -> Text {
  top = "room a floor 1\nroom b floor 1\n2027-07-01 "
  file = RateFile("{top}{typed}")
  var after = copy file.rooms
  after[1].lines[0].rate = Rate { price: :fixed(price), terms: rates.Terms { min_stay, comment } }
  "{text(file, after).trim_prefix(top)}"
}

test "an added minimum stay or comment goes in its usual place, after two spaces" {
  end = each("", "\n", "\r\n")
  expect with_rate("100{end}", 85, 3, "") == "85  min 3{end}"
  expect with_rate("100 \t {end}", 100, 1, "fair") == "100  # fair{end}"
  expect with_rate("100 {end}", 100, 3, "# 2 contract") == "100  min 3  # # 2 contract{end}"
  expect with_rate("80  # min 2{end}", 100, 3, "min 2") == "100  min 3  # min 2{end}"
  expect with_rate("100 min 2{end}", 100, 2, "fair") == "100 min 2  # fair{end}"
}

test "a removed minimum stay or comment leaves no spaces at the end" {
  end = each("", "\n", "\r\n")
  expect with_rate("100  min 3 {end}", 100, 1, "") == "100{end}"
  expect with_rate("100  min 3\t# fair {end}", 100, 3, "") == "100  min 3{end}"
  expect with_rate("100  min 3  # fair {end}", 100, 1, "fair") == "100  # fair{end}"
  expect with_rate("100  min 3  # fair{end}", 85, 1, "") == "85{end}"
}

test "a replaced minimum stay or comment stays where it was typed" {
  expect with_rate("100\tmin 1\t# a # b", 100, 10, "fair") == "100\tmin 10\t# fair"
  expect with_rate("100  min  2#fair", 85, 3, "fair") == "85   min  3#fair"
  expect with_rate("100     #", 100, 1, "fair") == "100     # fair"
}

test "a comment keeps its column as a minimum stay comes and goes" {
  expect with_rate("100          # summer", 100, 3, "summer") == "100  min 3   # summer"
  expect with_rate("100  min 3   # summer", 100, 1, "summer") == "100          # summer"
}

test "a new minimum stay leaves no gap where an exception was" {
  expect with_rate("70 instead of a -40{each("", "  min 2")}  # fair", 100, 3, "fair")
    == "100  min 3  # fair"
}

test "the check before saving notices text that says something else" {
  rooms = rate_file.parse(hotel)
  expect reads_as(hotel, rooms)
  (typed, slip) = each(
    ("120", "121"),
    ("fri,sat", "fri"),
    ("summer", ""),
    ("min 2", "min"),
    ("floor 70", "floor 7"),
  )
  expect not reads_as(hotel.replace(typed, slip), rooms)
}
