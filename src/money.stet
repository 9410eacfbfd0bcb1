// Amounts of money, offsets from them such as +20 or -12.5%, and steps to round them to.
import ./meaning

pub type Hundredths = Decimal(2)

// The limits are far above any room's price, and keep the arithmetic exact.
pub const max_cents = 9_999_999_999_999
pub type Money = Hundredths where 0 <= it <= 99_999_999_999.99
pub type Difference = Hundredths where -99_999_999_999.99 <= it <= 99_999_999_999.99
pub type Percent = Hundredths where -100 <= it <= 9000

pub type Offset = amount(Difference) | percent(Percent)

// Reads an amount with no sign, and at most two decimal places.
pub fn read(text: Str) -> Money? {
  claim if result is some(amount) { meaning.hundredths(text) == amount.units }
  claim if meaning.hundredths(text) is some(cents) and cents <= max_cents { result is not none }

  (whole, fraction) = text.cut('.')
  units = try whole.parse_digits(10)
  if units > max_cents { return none }
  places = fraction else return from_cents(100 * units)
  if places.size > 2 { return none }
  cents = (try places.parse_digits(10)) * if places.size == 1 { 10 } else { 1 }
  from_cents(100 * units + cents)
}

// Writes 120 or 120.50.
pub fn short(amount: Money) -> Text { amount.text().trim_suffix(".00") }

// Returns none if that's negative or too large.
pub fn from_cents(cents: Int) -> Money? {
  claim every amount: Money { (result == amount) == (cents == amount.units) }

  if 0 <= cents <= max_cents { Money.units(cents) } else { none }
}

// The result is in cents, since it may be negative or too large to be a price.
pub fn Offset.applied_to(self, base: Money) -> Int {
  claim if self is :amount(difference) { result == base.units + difference.units }

  // A percentage gives the nearest cent, and half a cent is rounded up.
  claim if self is :percent(percent) {
    -5000 < result * 10_000 - base.units * (10_000 + percent.units) <= 5000
  }

  match self {
    :amount(difference) => base.units + difference.units
    :percent(percent) => (base.units * (10_000 + percent.units) + 5000) / 10_000
  }
}

pub Offset is Shown {
  fn text(self) -> Text {
    number = match self {
      :amount(difference) => "{difference.text().trim_suffix(".00")}"
      :percent(percent) => "{percent.text().without_trailing_zeros()}%"
    }

    if number.starts_with("-") { number } else { "+{number}" }
  }
}

pub Offset is FromText {
  fn read(text: Str) -> Offset? {
    claim if result is some(offset) { meaning.is_offset(text, offset) }

    unsigned = try (text.strip_prefix("+") else text.strip_prefix("-"))
    size = try read(unsigned.trim_suffix("%"))
    number: Difference = if text.starts_with("-") { -size } else { size }
    if text.ends_with("%") { :percent(try Percent.of(number)) } else { :amount(number) }
  }
}

// Prices are rounded to a multiple of this.
pub data Step { cents: StepCents }
pub type StepCents = Int where 1 <= it <= max_cents

// Rounding to this changes nothing.
pub const one_cent = Step { cents: 1 }

pub fn Step.nearest(self, cents: Int) -> Int {
  // No multiple is nearer, and halfway goes up.
  claim result % @cents == 0 and -@cents < 2 * (result - cents) <= @cents
  claim if self == one_cent { result == cents }

  (cents + @cents / 2).floor_div(@cents) * @cents
}

// Returns the lowest multiple that isn't below `floor`, in cents, since it may be too large.
pub fn Step.at_least(self, floor: Money) -> Int {
  claim result % @cents == 0 and floor.units <= result < floor.units + @cents

  floor.units.round_up(@cents)
}

pub Step is Shown {
  fn text(self) -> Text { short(Money.units(@cents)) }
}

pub Step is FromText {
  misfit = "must be an amount above zero, such as 1, 5 or 0.50"

  fn read(text: Str) -> Step? {
    claim every step: Step { (result == step) == (meaning.hundredths(text) == step.cents) }

    Step { cents: try StepCents.of((try read(text)).units) }
  }
}
