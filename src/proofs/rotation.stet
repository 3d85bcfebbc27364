// Where numbering starts makes no difference to a ring's weights.
part of meaning

// Moves the first `steps` items to the end.
pub spec fn rotated(odds: [Odds], steps: Int) -> [Odds] {
  if 0 <= steps <= odds.size { odds[steps..] + odds[..steps] } else { odds }
}

pub proof fn rotation_keeps_weight(rules: [Rule], odds: [Odds], kind: Kind, steps: Int) {
  require 0 <= steps <= odds.size, every rule in rules { rule.width <= odds.size }
  decreases steps
  claim weight(rules, rotated(odds, steps), kind, []) == weight(rules, odds, kind, [])

  if steps == 0 {
    prove rotated(odds, steps) == odds
  } else {
    before = rotated(odds, steps - 1)
    rotation_keeps_weight(rules, odds, kind, steps - 1)
    prove rotated(odds, steps) == rotated(before, 1)
    first_bolt_goes_last(rules, before, kind, [])
  }
}

// Each pattern of the rotated ring is one of the original's, whose first bolt is decided last.
proof fn first_bolt_goes_last(rules: [Rule], odds: [Odds], kind: Kind, decided: [Bool]) {
  require decided.size < odds.size, every rule in rules { rule.width <= odds.size }
  decreases odds.size - decided.size
  claim weight(rules, rotated(odds, 1), kind, decided)
    == odds[0].no * weight(rules, odds, kind, [false] + decided)
      + odds[0].yes * weight(rules, odds, kind, [true] + decided)

  if decided.size + 1 == odds.size {
    rotation_keeps_clusters(rules, false, decided)
    rotation_keeps_clusters(rules, true, decided)
  } else {
    first_bolt_goes_last(rules, odds, kind, decided + [false])
    first_bolt_goes_last(rules, odds, kind, decided + [true])
  }
}

proof fn rotation_keeps_clusters(rules: [Rule], moved: Bool, rest: [Bool]) {
  require every rule in rules { rule.width <= rest.size + 1 }
  claim has_cluster(rules, rest + [moved]) == has_cluster(rules, [moved] + rest)

  // Each window of one pattern is a window of the other.
  prove every rule in rules {
    every first in 0..=rest.size {
      is_broken_at(rule, rest + [moved], first)
        == is_broken_at(rule, [moved] + rest, if first == rest.size { 0 } else { first + 1 })
    }
  } by {
    window_moves(moved, rest, first, first + rule.width)
    second_lap([moved] + rest, 0, rule.width)
  }

  prove every rule in rules {
    every first in 0..=rest.size {
      is_broken_at(rule, [moved] + rest, first)
        == is_broken_at(rule, rest + [moved], if first == 0 { rest.size } else { first - 1 })
    }
  }
}

proof fn window_moves(moved: Bool, rest: [Bool], first: Int, end: Int) {
  require 0 <= first, end <= 2 * rest.size + 1
  decreases end - first
  claim weak_between(rest + [moved], first, end) == weak_between([moved] + rest, first + 1, end + 1)

  if first < end { window_moves(moved, rest, first + 1, end) }
}

proof fn second_lap(pattern: [Bool], first: Int, end: Int) {
  require 0 <= first, end <= pattern.size
  decreases end - first
  claim weak_between(pattern, first + pattern.size, end + pattern.size)
    == weak_between(pattern, first, end)

  if first < end { second_lap(pattern, first + 1, end) }
}
