// Writes numbers for people to read. Nothing is rounded anywhere else.
part proofs/figures

import big { Nat }
import ./chance { Chance, power_of_ten, quotient }

const significant_digits = 6

// The number digits * 10^scale. `pow10` of a negative number is 1, so that's also
// digits * pow10(scale) / pow10(-scale).
spec data Number { digits: Int, scale: Int }

// What a reader takes a text such as 0.125 or 1.25e-7 to mean.
spec fn number_in(text: [u8]) -> Number? {
  (mantissa, exponent) = text.cut('e')
  (units, after_point) = mantissa.cut('.')
  places = after_point else ""
  Number {
    digits: try parsed_int(units + places),
    scale: (try parsed_int(exponent else "0")) - places.size,
  }
}

spec fn Number.is_between(self, low: Int, high: Int) -> Bool {
  low * pow10(-@scale) < @digits * pow10(@scale) < high * pow10(-@scale)
}

// Of all the numbers that have six digits, it's the nearest to part / whole.
spec fn Number.is_rounding_of(self, part: Int, whole: Int) -> Bool {
  are_nearest_digits(@digits, part * pow10(-@scale), whole * pow10(@scale))
}

// Halves go up. The neighbor below 100000 is 99999.9, so it only stands for 99999.95 and up.
spec fn are_nearest_digits(digits: Int, part: Int, whole: Int) -> Bool {
  100_000 <= digits <= 999_999
    and (2 * digits - 1) * whole <= 2 * part < (2 * digits + 1) * whole
    and 9_999_995 * whole <= 100 * part
}

pub spec fn is_fraction_for(text: [u8], value: Chance) -> Bool {
  part = value.yes.value()
  whole = part + value.no.value()
  if part == 0 { return text == "0" }
  if part == whole { return text == "1" }
  fraction_in(text) is some((above, below)) and 0 < above < below and above * whole == below * part
}

spec fn fraction_in(text: [u8]) -> (Int, Int)? {
  (above, below) = text.cut('/')
  (try parsed_int(above), try parsed_int(try below))
}

// Writes a chance in lowest terms, as in 3/8.
pub fn fraction(value: Chance) -> Text {
  claim is_fraction_for(result, value)

  if value.yes.is_zero() { return "0" }
  if value.no.is_zero() { return "1" }
  lowest = value.in_lowest_terms()
  proof fraction_reads_as(lowest.yes.value(), lowest.yes.value() + lowest.no.value())
  "{lowest.yes}/{lowest.whole()}"
}

pub spec fn is_percent_for(text: [u8], value: Chance) -> Bool {
  part = value.yes.value()
  whole = part + value.no.value()
  if part == 0 { return text == "0%" }
  if part == whole { return text == "100%" }

  // From 99.99995% up, it would round to 100%.
  if part * 10_000_000 >= whole * 9_999_995 { return text == ">99.9999%" }
  percentage_in(text) is some(shown) and shown.is_rounding_of(100 * part, whole)
}

spec fn percentage_in(text: [u8]) -> Number? { number_in(try text.strip_suffix("%")) }

// Writes a rounded percentage.
pub fn percent(value: Chance) -> Text {
  claim is_percent_for(result, value)

  // Only the impossible is 0%, and only the certain is 100%, in any spelling, such as 100.000%.
  claim (result == "0%") == value.yes.is_zero() and (result == "100%") == value.no.is_zero()
  claim result is "0%" | "100%" | ">99.9999%"
    or (percentage_in(result) is some(shown) and shown.is_between(0, 100))

  if value.yes.is_zero() { return "0%" }
  if value.no.is_zero() { return "100%" }
  number = round(value.yes.mul(Nat.from_u64(100)), value.whole())
  proof percentage_bounds(number.number(), value.yes.value(), value.yes.value() + value.no.value())
  if number.exponent == 2 { return ">99.9999%" }
  if number.exponent < -4 { "{number.scientific()}%" } else { "{number.decimal()}%" }
}

pub spec fn is_count_for(text: [u8], value: Int) -> Bool {
  if value < 1_000_000_000_000 { return text == signed_decimal(value) }
  number_in(text) is some(shown) and shown.is_rounding_of(value, 1)
}

// Writes a count in full if it's below a trillion, and otherwise rounded.
pub fn count(value: Nat) -> Text {
  claim is_count_for(result, value.value()) by { trillion_has_13_digits(value.value()) }

  digits = value.decimal()
  if digits.size <= 12 { digits } else { round(value, Nat.from_u64(1)).scientific() }
}

// `exponent` is the power of ten that the first digit stands for.
type Rounded { digits: Text, exponent: Int }
  claim @digits.size == significant_digits and are_digits(@digits)

spec fn Rounded.number(self) -> Number {
  Number { digits: value_of_digits(@digits, 10), scale: @exponent + 1 - significant_digits }
}

// Rounds part / whole, with halves going up.
fn round(part: Nat, whole: Nat) -> Rounded {
  require not part.is_zero()
  claim result.number().is_rounding_of(part.value(), whole.value())

  // This many places give at least one digit more than is kept.
  places = whole.decimal().size + significant_digits
  long = quotient(part.mul(power_of_ten(places)), whole).decimal()
  leading = long[..significant_digits + 1].to_int() else panic("these are a few digits")
  proof leading_digits_round(part.value(), whole.value(), places, long, leading)
  proof six_digits_or_a_carry((leading + 5) / 10)

  // A carry, as from 9999995, makes this one digit longer.
  digits = "{(leading + 5) / 10}"
  carry = digits.size - significant_digits
  Rounded { digits: digits[..significant_digits], exponent: long.size - 1 - places + carry }
}

fn Rounded.scientific(self) -> Text {
  claim number_in(result) == @number() by { number_reads_as(@digits[..1], @digits[1..], @exponent) }

  "{@digits[..1]}.{@digits[1..]}e{@exponent}"
}

fn Rounded.decimal(self) -> Text {
  require @exponent + 1 < significant_digits
  claim number_in(result) == @number()

  units = @exponent + 1
  if units > 0 {
    "{@digits[..units]}.{@digits[units..]}"
  } else {
    proof number_reads_as("0", "0".repeat(-units).bytes + @digits.bytes, 0)
    proof leading_zeros_add_nothing("0".bytes + "0".repeat(-units).bytes, @digits)
    "0.{"0".repeat(-units)}{@digits}"
  }
}
