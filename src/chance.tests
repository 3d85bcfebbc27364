fn odds(yes: u64, no: u64) -> Chance { Chance { yes: Nat.from_u64(yes), no: Nat.from_u64(no) } }

test "every way to write a chance gives the same one" {
  text = each("0.02", ".020", "2%", "2.0%", "1/50", "3/150", "2e-2", "2.0E-02", "0.2e+1%")
  expect parse(text) == odds(1, 49)
}

test "a chance may be impossible or certain" {
  expect parse(each("0", "0%", "0/7", "0e9")) == Chance.known(false)
  expect parse(each("1", "100%", "7/7", "1.000")) == Chance.known(true)
}

test "no digit is rounded away" {
  expect parse("0.1000000000000000001")
    == odds(1_000_000_000_000_000_001, 8_999_999_999_999_999_999)
}

test "a number outside 0 to 1 is refused" {
  expect parse(each("2", "1.0001", "101%", "-0.1", "3/2", "1/0", "0/0", "1e1")) is none
}

test "text that isn't a number is refused" {
  expect parse(each("", ".", "%", "0,5", "0.1.2", "1/2%", "1/", "e-2", "1e", "nan", "5%%")) is none
}

test "a huge exponent is refused before it's worked out" {
  expect parse("1e-5000") is not none
  expect parse(each("1e-5001", "0e5001", "1e-9223372036854775808")) is none
}

test "a fraction keeps its value" (yes: u16, no: u16) {
  whole = Int(yes) + Int(no) + 1
  common = Int(yes).gcd(whole)
  expect parse("{yes}/{whole}") == odds(u64(Int(yes) / common), u64((Int(no) + 1) / common))
}

test "a decimal keeps its value, however it's spelled" (digits: u16, zeros: u8) {
  places = 5 + Int(zeros)
  padded = Int(digits).zero_pad(places)
  value = parse("{digits}/1{"0".repeat(places)}") else panic("it's below 1")
  expect parse("0.{padded}") == value
  expect parse("{padded[..2]}.{padded[2..]}%") == value
  expect parse("{digits}e-{places}") == value
  expect parse("0.{padded}E2%") == value
}

test "long numbers are brought to their lowest terms" (twos: u8, threes: u8, shared: u8) {
  yes = Nat.from_u64(2).pow(twos)
  no = Nat.from_u64(3).pow(threes)
  common = Nat.from_u64(2 * 3 * 7).pow(shared)
  expect Chance { yes: yes.mul(common), no: no.mul(common) }.in_lowest_terms() == Chance { yes, no }
}
