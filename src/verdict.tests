import ./ring_file

fn verdict_on(text: Str) -> Verdict {
  ring = ring_file.parse(text)
  of(ring, ring.acceptable_risk else panic("the test gives one"))
}

test "a risk that equals the limit is acceptable, and one a hair above it isn't" {
  ring = "bolts 4\nforbid 2 in 2\nchance 1/2\n"
  expect verdict_on(ring + "accept 0.5625") is :acceptable
  expect verdict_on(ring + "accept 0.5624{"9".repeat(40)}") is :too_high(_)
}

test "a ring is beyond help only once the least risk that work can leave is above the limit" {
  ring = "bolts 4\nforbid 2 in 2\nchance 1/2\nunreachable 4-1\n"
  expect verdict_on(ring + "accept 0.25") is :too_high(_)
  expect verdict_on(ring + "accept 0.24{"9".repeat(40)}") is :beyond_help(least)
    and least.in_lowest_terms() == chance.parse("1/4")
}

test "a cluster that can't be reached is beyond help, unless any risk is acceptable" {
  ring = "bolts 5\nforbid 2 in 2\nchance 1%\nweak 5-1\nunreachable 5-1\n"
  expect verdict_on(ring + "accept 99%") is :beyond_help(least) and least.no.is_zero()
  expect verdict_on(ring + "accept 1") is :acceptable
}
