import ./helpers { nights_of }
import ./patch
import ./pricing { Change }
import ./rate_file
import ./rewrite

// Sets some nights of a room that has these lines to 100, and returns its new lines.
fn set_to_100(lines: Str, dates: Str) -> Text {
  top = "room a floor 0\n"
  rooms = rate_file.parse("{top}{lines}")
  after = patch.apply(rooms, Change { room: 0, nights: [nights_of(dates)], price: :exactly(100) })
  "{rewrite.text("{top}{lines}", rooms, after).trim_prefix(top)}"
}

const summer = "2027-06-01..2027-08-31"

test "an exception that now repeats its season is removed, whichever of them moved" {
  (season, exception) = each((100, 120), (90, 100), (90, 120))
  expect set_to_100("{summer} {season}\n{summer} fri,sat {exception}", summer) == "{summer} 100"
}

test "an exception with its own comment or minimum stay still has an effect" {
  ending = each("min 2", "# weekends")
  expect set_to_100("{summer} 100\n{summer} fri,sat 120 {ending}", summer)
    == "{summer} 100\n{summer} fri,sat 100 {ending}"
}

test "a piece that has no nights, or only overridden ones, is removed" {
  expect set_to_100("2027-07-01..2027-07-03 fri,sat 120\n2027-07-03 130", "2027-07-02")
    == "2027-07-02             fri,sat 100\n2027-07-03 130"
}

test "a line that already had no effect is left alone" {
  fallback = each("{summer} 200 # fallback", "2027-07-01 90 contract")
  expect set_to_100("{fallback}\n{summer} 120", summer) == "{fallback}\n{summer} 100"
}
