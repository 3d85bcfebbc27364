// Why a figure's text stands for its number.
part of figures

spec fn are_digits(text: [u8]) -> Bool {
  every c in text { '0' <= c <= '9' }
}

proof fn value_bounds(digits: [u8]) {
  require are_digits(digits), digits.size > 0, digits[0] != '0'
  decreases digits.size
  claim pow10(digits.size - 1) <= value_of_digits(digits, 10) < pow10(digits.size)

  if digits.size > 1 { value_bounds(digits[..digits.size - 1]) }
}

// Keeping the first digits divides by a power of ten, and rounds down.
proof fn first_digits(digits: [u8], kept: Int) {
  require are_digits(digits), 0 <= kept <= digits.size
  decreases digits.size

  spec leading = value_of_digits(digits[..kept], 10)
  spec unit = pow10(digits.size - kept)
  claim leading * unit <= value_of_digits(digits, 10) < (leading + 1) * unit

  if kept < digits.size { first_digits(digits[..digits.size - 1], kept) }
}

// Rounding by the next digit alone is as good as rounding by all the rest.
proof fn one_more_digit_decides(leading: Int, unit: Int, part: Int, whole: Int) {
  require part >= 0, whole > 0, unit > 0, 1_000_000 <= leading < 10_000_000
  require leading * unit <= part / whole < (leading + 1) * unit
  claim if leading < 9_999_995 {
    are_nearest_digits((leading + 5) / 10, part, whole * (10 * unit))
  } else {
    are_nearest_digits(100_000, part, whole * (100 * unit))
  }
}

proof fn common_factor_cancels(digits: Int, part: Int, whole: Int, factor: Int) {
  require factor > 0, are_nearest_digits(digits, part * factor, whole * factor)
  claim are_nearest_digits(digits, part, whole)
}

proof fn powers_cancel(digits: Int, part: Int, whole: Int, up: Int, down: Int) {
  require up >= 0, down >= 0, are_nearest_digits(digits, part * pow10(up), whole * pow10(down))
  claim are_nearest_digits(digits, part * pow10(up - down), whole * pow10(down - up))

  common = min(up, down)
  pow10_of_sum(up - common, common)
  pow10_of_sum(down - common, common)
  common_factor_cancels(digits, part * pow10(up - down), whole * pow10(down - up), pow10(common))
}

// `long` is part / whole to `places` places, and `leading` is its first seven digits.
proof fn leading_digits_round(part: Int, whole: Int, places: Int, long: [u8], leading: Int) {
  require part >= 0, whole > 0, places >= 0
  require long == decimal(part * pow10(places) / whole), long.size >= 7
  require leading == value_of_digits(long[..7], 10)

  spec digits = (leading + 5) / 10
  spec scale = long.size - 6 - places
  claim 100_000 <= digits <= 1_000_000
  claim if digits < 1_000_000 {
    Number { digits, scale }.is_rounding_of(part, whole)
  } else {
    Number { digits: 100_000, scale: scale + 1 }.is_rounding_of(part, whole)
  }

  first_digits(long, 7)
  one_more_digit_decides(leading, pow10(long.size - 7), part * pow10(places), whole)
  if digits < 1_000_000 {
    powers_cancel(digits, part, whole, places, long.size - 6)
  } else {
    powers_cancel(100_000, part, whole, places, long.size - 5)
  }
}

proof fn six_digits_or_a_carry(number: Int) {
  require 100_000 <= number <= 1_000_000
  claim decimal(number).size == if number < 1_000_000 { 6 } else { 7 }
  claim value_of_digits(decimal(number)[..6], 10)
    == if number < 1_000_000 { number } else { 100_000 }
}

proof fn number_reads_as(units: [u8], places: [u8], exponent: Int) {
  require units.size > 0, are_digits(units), are_digits(places)

  spec digits = value_of_digits(units + places, 10)
  spec mantissa = units + "." + places
  claim number_in(mantissa) == Number { digits, scale: -places.size }
  claim number_in(mantissa + "e" + signed_decimal(exponent))
    == Number { digits, scale: exponent - places.size }

  cut_join(mantissa, 'e', signed_decimal(exponent))
}

proof fn fraction_reads_as(above: Int, below: Int) {
  require above >= 0, below >= 0
  claim fraction_in(decimal(above) + "/" + decimal(below)) == (above, below)

  cut_join(decimal(above), '/', decimal(below))
}

proof fn leading_zeros_add_nothing(zeros: [u8], digits: [u8]) {
  require every c in zeros { c == '0' }
  decreases zeros.size + digits.size
  claim value_of_digits(zeros + digits, 10) == value_of_digits(digits, 10)

  if digits.size > 0 {
    leading_zeros_add_nothing(zeros, digits[..digits.size - 1])
  } else if zeros.size > 0 {
    leading_zeros_add_nothing(zeros[..zeros.size - 1], digits)
  }
}

// Six digits with three places are 100.000 or more, which only the nearly certain rounds to.
proof fn percentage_bounds(shown: Number, part: Int, whole: Int) {
  require 0 < part < whole, shown.is_rounding_of(100 * part, whole)
  claim shown.scale <= -3
  claim (shown.scale == -3) == (part * 10_000_000 >= whole * 9_999_995)
  claim shown.scale == -3 or shown.is_between(0, 100)

  if shown.scale < -4 { pow10_grows(5, -shown.scale) }
}

proof fn trillion_has_13_digits(number: Int) {
  require number >= 0
  claim (decimal(number).size <= 12) == (number < 1_000_000_000_000)

  if number > 0 {
    size = decimal(number).size
    value_bounds(decimal(number))
    if size <= 12 { pow10_grows(size, 12) } else { pow10_grows(12, size - 1) }
  }
}
