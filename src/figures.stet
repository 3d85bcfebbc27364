// Writes numbers for people to read. Nothing is rounded anywhere else.
part proofs/figures

import big { Nat }
import ./chance { Chance, power_of_ten, quotient }

const significant_digits = 6

// The number digits * 10^scale.
pub spec data Number { digits: Int, scale: Int }

// It has six digits, and is within half of the last one from part / whole. `pow10` of a negative
// number is 1, so the scale multiplies just one of the two.
pub spec fn Number.is_rounding_of(self, part: Int, whole: Int) -> Bool {
  100_000 <= @digits <= 999_999
    and is_nearest(@digits, part * pow10(-@scale), whole * pow10(@scale))
}

// Halves go up.
spec fn is_nearest(integer: Int, part: Int, whole: Int) -> Bool {
  (2 * integer - 1) * whole <= 2 * part < (2 * integer + 1) * whole
}

// Writes a chance in lowest terms, as in 3/8.
pub fn fraction(value: Chance) -> Text {
  if value.yes.is_zero() { return "0" }
  if value.no.is_zero() { return "1" }
  lowest = value.in_lowest_terms()
  "{lowest.yes}/{lowest.whole()}"
}

// Writes a rounded percentage. Only the impossible is 0%, and only the certain is 100%.
pub fn percent(value: Chance) -> Text {
  if value.yes.is_zero() { return "0%" }
  if value.no.is_zero() { return "100%" }
  number = round(value.yes.mul(Nat.from_u64(100)), value.whole())
  if number.exponent == 2 { return ">99.9999%" }
  if number.exponent < -4 { "{number.scientific()}%" } else { "{number.decimal()}%" }
}

// Writes a count in full if it's below a trillion, and otherwise rounded.
pub fn count(value: Nat) -> Text {
  digits = value.decimal()
  if digits.size <= 12 { digits } else { round(value, Nat.from_u64(1)).scientific() }
}

// `exponent` is the power of ten that the first digit stands for.
type Rounded { digits: Text, exponent: Int }
  claim @digits.size == significant_digits and are_digits(@digits)

spec fn Rounded.number(self) -> Number {
  Number { digits: value_of_digits(@digits, 10), scale: @exponent + 1 - significant_digits }
}

// Rounds part / whole, with halves going up.
fn round(part: Nat, whole: Nat) -> Rounded {
  require not part.is_zero()
  claim result.number().is_rounding_of(part.value(), whole.value())

  // This many places give at least one digit more than is kept.
  places = whole.decimal().size + significant_digits
  long = quotient(part.mul(power_of_ten(places)), whole).decimal()
  leading = long[..significant_digits + 1].to_int() else panic("these are a few digits")
  proof leading_digits_round(part.value(), whole.value(), places, long, leading)
  proof six_digits_or_a_carry((leading + 5) / 10)

  // A carry, as from 9999995, makes this one digit longer.
  digits = "{(leading + 5) / 10}"
  carry = digits.size - significant_digits
  Rounded { digits: digits[..significant_digits], exponent: long.size - 1 - places + carry }
}

fn Rounded.scientific(self) -> Text { "{@digits[..1]}.{@digits[1..]}e{@exponent}" }

fn Rounded.decimal(self) -> Text {
  units = @exponent + 1
  if units > 0 {
    "{@digits[..units]}.{@digits[units..]}"
  } else {
    "0.{"0".repeat(-units)}{@digits}"
  }
}
