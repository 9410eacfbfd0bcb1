test "an amount reads back as it's written" (amount: Money) { expect read(short(amount)) == amount }

test "an offset reads back as it's written" (offset: Offset) {
  expect Offset.read("{offset}") == offset
}

test "what isn't an amount is refused" {
  expect read(each("", "-5", "+5", "1.", ".5", "1.000", "1,000", "1e3", "100000000000")) is none
}

test "what isn't an offset is refused" {
  expect Offset.read(each("", "5", "5%", "+", "+-5", "+5%%", "-100.01%", "+9001%")) is none
}

expect Offset.amount(-20).applied_to(15) == -500
expect Offset.percent(-15).applied_to(99.99) == 8499
expect Offset.percent(50).applied_to(0.01) == 2
expect from_cents(-1) is none and from_cents(max_cents + 1) is none
expect from_cents(max_cents) == read("99999999999.99")

test "an amount is read as the standard library reads it" {
  text = "{each("0", "7", "120", "000000000000000000000120")}{each("", ".0", ".5", ".05", ".50")}"
  expect read(text) is some(amount) and amount == Hundredths.read(text)
}

test "a number that would overflow is refused" {
  expect read(each("92233720368547759", "18446744073709551615", "18446744073709551616.5")) is none
}

test "a step reads back as it's written" (step: Step) { expect Step.read("{step}") == step }

test "what isn't an amount above zero isn't a step" {
  expect Step.read(each("", "0", "0.00", "-5", "+5", "5%", ".5", "0.005", "100000000000")) is none
}

test "an amount goes to the nearest multiple, and halfway goes up" {
  (step, cents, rounded) = each(
    (100, 10_165, 10_200),
    (50, 10_125, 10_150),
    (500, 18_249, 18_000),
    (500, 18_250, 18_500),
    (500, 18_500, 18_500),
    (5, 102, 100),
    (5, 103, 105),
    (500, -250, 0),
    (500, -251, -500),
  )
  expect Step { cents: step }.nearest(cents) == rounded
}

expect Step { cents: 500 }.at_least(70) == 7000
expect Step { cents: 500 }.at_least(70.01) == 7500
