import ./helpers { hotel, night_of }
import ./money { one_cent }
import ./rate_file

const less_20 = Link { base: 0, offset: :amount(-20) }
const five = Step { cents: 500 }

// Asks for a price in a room that has this price and floor.
fn requested(asked: NewPrice, was: Money?, floor: Money, step: Step = one_cent) -> Price? {
  line = if was is some(amount) { "2027-07-01 {amount}" } else { "" }
  rooms = rate_file.parse("room a floor {floor}\n{line}")
  requested_price(rooms, 0, night_of("2027-07-01"), asked, step)
}

test "a requested price may be at the floor, but not below it" {
  expect requested(:exactly(80), 100, 80) == :fixed(80)
  expect requested(:moved(:percent(-20)), 100, 80) == :fixed(80)
  expect requested(:exactly(79.99), 100, 80) fails :below_floor(7999)
  expect requested(:moved(:amount(-101)), 100, 0) fails :below_floor(-100)
}

test "a price that doesn't move may stay below the floor" {
  expect requested(:exactly(60), 60, 80) is none
  expect following_price(less_20, 80, 60, 70, one_cent) == :linked(less_20)
}

test "a price that can't be worked out is refused" {
  expect requested(:moved(:amount(5)), none, 0) fails :no_price
  expect requested(:moved(:amount(1)), 99_999_999_999, 0) fails :too_large
  doubled = Link { base: 0, offset: :percent(100) }
  expect following_price(doubled, 50_000_000_000, 1, 0, one_cent) fails :too_large
}

test "a linked price follows its base as far as the floor" {
  expect following_price(less_20, 90, 80, 70, one_cent) == :linked(less_20)
  expect following_price(less_20, 89.99, 80, 70, one_cent) == :held(70, less_20)
}

test "a contracted price is held whichever way its base moves, until the base returns" {
  expect contracted_price(less_20, 99, 80) == :held(80, less_20)
  expect contracted_price(less_20, 101, 80) == :held(80, less_20)
  expect contracted_price(less_20, 100, 80) == :linked(less_20)
}

test "the requested room keeps a contracted night, and refuses one that has no line" {
  rooms = rate_file.parse(hotel)
  change = Change { room: 0, nights: [], price: :exactly(150) }
  expect decide_ordinary(rooms, [], change, night_of("2027-07-09"))?.price == :fixed(150)
  expect decide_ordinary(rooms, [], change, night_of("2027-07-10")) is none
  expect decide_ordinary(rooms, [], change, night_of("2027-09-01")) fails :no_price
}

test "it's the rounded price that may not be below the floor" {
  expect requested(:exactly(68), 100, 70, five) == :fixed(70)
  expect requested(:exactly(72), 100, 72, five) fails :below_floor(7000)
  expect requested(:moved(:amount(-103)), 100, 0, five) fails :below_floor(-500)
}

test "a rounded link stops at the lowest multiple that its floor allows" {
  expect following_price(less_20, each(10, 80, 92, 92.49), 80, 72, five) == :held(75, less_20)
  expect following_price(less_20, 95, 80, 72, five) == :linked(less_20)
}

test "a price that rounds back to what it was may stay below the floor" {
  expect requested(:moved(:amount(1)), 60, 80, five) is none
  expect following_price(less_20, 81, 60, 70, five) == :held(60, less_20)
}

test "a price that only rounding moves may not stay below the floor" {
  expect requested(:moved(:amount(0)), 61, 80, five) fails :below_floor(6000)
  expect following_price(less_20, 81, 61, 70, five) == :held(70, less_20)
}

test "a price or a floor that rounds up to 100 billion is refused" {
  expect requested(:exactly(99_999_999_999), 100, 0, five) fails :too_large
  same = Link { base: 0, offset: :amount(0) }
  expect following_price(same, 99_999_999_999, 80, 0, five) fails :too_large
  expect following_price(same, 100, 80, 99_999_999_996, five) fails :too_large
}
