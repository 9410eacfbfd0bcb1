test "weekdays agree with the calendar" (night: Night) {
  expect weekday(night) + 1 == date(night).weekday()
}

test "a span reads back as it's written" (span: Span) { expect Span.read("{span}") == span }

test "what isn't a span is refused" {
  expect Span.read(each("", "2027-02-29", "2027-07-02..", "2027-07-02..2027-07-01")) is none
}

test "days read back as they're written" (days: Days) {
  if days != no_days { expect Days.read("{days}") == days }
}

fn respelled(text: Str) -> Text? { "{try Days.read(text)}" }

expect respelled("Sat,FRI") == "fri,sat"
expect respelled("mon-thu,sun") == "sun-thu"
expect respelled("mon,wed-wed,fri-sat") == "mon,wed,fri,sat"

test "what isn't a list of days is refused" {
  expect Days.read(each("", "fri,", "friday", "fri-", "mon-wed-fri")) is none
}
