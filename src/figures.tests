fn given(text: Str) -> Chance { chance.parse(text) else panic("the test's chance is valid") }

test "a fraction is in lowest terms" {
  expect fraction(Chance { yes: Nat.from_u64(6), no: Nat.from_u64(10) }) == "3/8"
  expect fraction(given("0%")) == "0" and fraction(given("100%")) == "1"
}

test "a percentage has six significant digits" {
  (text, shown) = each(
    ("1/2", "50.0000%"),
    ("2/3", "66.6667%"),
    ("1/30", "3.33333%"),
    ("1/300", "0.333333%"),
    ("1.234565%", "1.23457%"),
    ("1.2345649999%", "1.23456%"),
    ("9.999995%", "10.0000%"),
    ("1e-6", "0.000100000%"),
    ("9.999995e-7", "0.000100000%"),
    ("9e-7", "9.00000e-5%"),
  )

  expect percent(given(text)) == shown
}

test "only the impossible is 0%, and only the certain is 100%" {
  expect percent(given("0")) == "0%"
  expect percent(given("1e-400")) == "1.00000e-398%"
  expect percent(given("99.99994%")) == "99.9999%"
  expect percent(given("99.99995%")) == ">99.9999%"
  expect percent(given("0.{"9".repeat(400)}")) == ">99.9999%"
  expect percent(given("1")) == "100%"
}

test "a percentage is within half of its last digit" (yes: u32, no: u32) {
  shown = percent(Chance { yes: Nat.from_u64(u64(yes) + 1), no: Nat.from_u64(u64(no) + 1) })
  actual = 100.0 * (F64(yes) + 1.0) / (F64(yes) + F64(no) + 2.0)
  if shown == ">99.9999%" {
    expect actual > 99.9999
    return
  }

  value = shown.trim_suffix("%").to_float() else panic("it's a number")
  last_digit = F64(10).pow(actual.log10().floor() - 5.0)
  expect 0.0 < value < 100.0 and (value - actual).abs() <= 0.500001 * last_digit
}

test "only a huge count is rounded" {
  expect count(Nat.zero()) == "0"
  expect count(Nat.from_u64(999_999_999_999)) == "999999999999"
  expect count(Nat.from_u64(1_000_000_000_000)) == "1.00000e12"
  expect count(Nat.from_u64(9_999_995_000_000)) == "1.00000e13"
  expect count(Nat.from_u64(1_234_567_000_000)) == "1.23457e12"
}
