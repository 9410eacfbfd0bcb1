test "an amount reads back as it's written" (amount: Money) { expect read(short(amount)) == amount }

test "an offset reads back as it's written" (offset: Offset) {
  expect Offset.read("{offset}") == offset
}

test "what isn't an amount is refused" {
  expect read(each("", "-5", "+5", "1.", ".5", "1.000", "1,000", "1e3", "100000000000")) is none
}

test "what isn't an offset is refused" {
  expect Offset.read(each("", "5", "5%", "+", "+-5", "+5%%", "-100.01%", "+9001%")) is none
}

expect Offset.amount(-20).applied_to(15) == -500
expect Offset.percent(-15).applied_to(99.99) == 8499
expect Offset.percent(50).applied_to(0.01) == 2
expect from_cents(-1) is none and from_cents(max_cents + 1) is none
expect from_cents(max_cents) == read("99999999999.99")

test "an amount is read as the standard library reads it" {
  text = "{each("0", "7", "120", "000000000000000000000120")}{each("", ".0", ".5", ".05", ".50")}"
  expect read(text) is some(amount) and amount == Hundredths.read(text)
}

test "a number that would overflow is refused" {
  expect read(each("92233720368547759", "18446744073709551615", "18446744073709551616.5")) is none
}
