// Exact probabilities, and how they're read from text.
import big { Nat }
import ./meaning { is_lower, odds_of }

// A probability, as the odds for and against. Its value is yes / (yes + no).
pub data Chance { yes: Nat, no: Nat } where not (yes.is_zero() and no.is_zero())

// The two numbers are just these, and not a multiple of them.
pub spec fn Chance.is_fraction(self, part: Int, whole: Int) -> Bool {
  @yes.value() == part and @yes.value() + @no.value() == whole
}

// Returns the chance of something that's already known to be true or false.
pub fn Chance.known(is_true: Bool) -> Chance {
  one = Nat.from_u64(1)
  if is_true { Chance { yes: one, no: Nat.zero() } } else { Chance { yes: Nat.zero(), no: one } }
}

// Returns part / whole, or none if that isn't a number from 0 to 1.
pub fn Chance.from_fraction(part: Nat, whole: Nat) -> Chance? {
  if whole.is_zero() { return none }
  Chance { yes: part, no: try whole.checked_sub(part) }
}

pub fn Chance.whole(self) -> Nat { @yes.add(@no) }

pub fn Chance.is_below(self, other: Chance) -> Bool {
  claim result == is_lower(odds_of(self), odds_of(other))

  @yes.mul(other.no).compare(other.yes.mul(@no)) < 0
}

pub fn Chance.in_lowest_terms(self) -> Chance {
  // The value is the same. That the terms are the lowest is only tested, as `gcd` itself is.
  claim result.yes.value() * @no.value() == result.no.value() * @yes.value()

  common = @yes.gcd(@no)
  Chance { yes: exact_quotient(@yes, common), no: exact_quotient(@no, common) }
}

fn exact_quotient(dividend: Nat, divisor: Nat) -> Nat {
  claim result.value() * divisor.value() == dividend.value()

  if dividend.div_rem(divisor) is some(found) and found.remainder.is_zero() {
    return found.quotient
  }

  panic("a common divisor leaves no remainder")
}

pub fn quotient(dividend: Nat, divisor: Nat) -> Nat {
  (dividend.div_rem(divisor) else panic("the divisor isn't zero")).quotient
}

pub fn power_of_ten(exponent: Size) -> Nat {
  claim result.value() == pow10(exponent) by { powers_agree(exponent) }

  Nat.from_u64(10).pow(exponent)
}

proof fn powers_agree(exponent: Int) { claim big.power(10, exponent) == pow10(exponent) }

// Reads a chance such as 0.02, 2e-2, 2% or 1/50, with no rounding. The result is in lowest terms,
// which keeps the products of many chances short.
pub fn parse(text: Str) -> Chance? {
  (part, whole) = try parse_fraction(text)
  (try Chance.from_fraction(part, whole)).in_lowest_terms()
}

// This and the functions below it return a numerator and a denominator.
fn parse_fraction(text: Str) -> (Nat, Nat)? {
  if text.cut('/') is (above, some(below)) {
    return (try Nat.parse_decimal(above), try Nat.parse_decimal(below))
  }

  percent = text.strip_suffix("%") else return parse_scientific(text)
  (part, whole) = try parse_scientific(percent)
  (part, whole.mul(Nat.from_u64(100)))
}

fn parse_scientific(text: Str) -> (Nat, Nat)? {
  lowered = text.lower_ascii()
  (mantissa, some(exponent_text)) = lowered.cut('e') else return parse_decimal(text)
  (part, whole) = try parse_decimal(mantissa)
  exponent = try exponent_text.to_int()

  // An exponent may stand for as many zeros as could be written out.
  if not (-big.max_decimal_digits <= exponent <= big.max_decimal_digits) { return none }
  if exponent < 0 { return (part, whole.mul(power_of_ten(-exponent))) }
  (part.mul(power_of_ten(exponent)), whole)
}

fn parse_decimal(text: Str) -> (Nat, Nat)? {
  (units, after_point) = text.cut('.')
  places = after_point else ""
  (try Nat.parse_decimal("{units}{places}"), power_of_ten(places.size))
}
