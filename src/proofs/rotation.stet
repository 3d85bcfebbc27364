// Where numbering starts makes no difference to a ring's weights.
part of meaning

// Moves the first `steps` items to the end.
pub spec fn rotated(odds: [Odds], steps: Int) -> [Odds] {
  if 0 <= steps <= odds.size { odds[steps..] + odds[..steps] } else { odds }
}

pub proof fn rotation_keeps_weight(rules: [Rule], odds: [Odds], kind: Kind, steps: Int) {
  require 0 <= steps <= odds.size, every rule in rules { rule.width <= odds.size }
  decreases steps
  claim weight(rules, rotated(odds, steps), kind, []) == weight(rules, odds, kind, [])

  if steps > 0 {
    before = rotated(odds, steps - 1)
    rotation_keeps_weight(rules, odds, kind, steps - 1)
    first_bolt_goes_last(rules, before, kind, [])
  }
}

pub proof fn rotation_keeps_risk_odds(rules: [Rule], odds: [Odds], steps: Int) {
  require 0 <= steps <= odds.size, every rule in rules { rule.width <= odds.size }
  claim risk_odds(rules, rotated(odds, steps)) == risk_odds(rules, odds)

  rotation_keeps_weight(rules, odds, Kind { is_forbidden: true, weak: none }, steps)
}

// Each pattern of the rotated ring is one of the original's, whose first bolt is decided last.
proof fn first_bolt_goes_last(rules: [Rule], odds: [Odds], kind: Kind, decided: [Bool]) {
  require decided.size < odds.size, every rule in rules { rule.width <= odds.size }
  decreases odds.size - decided.size
  claim weight(rules, rotated(odds, 1), kind, decided)
    == odds[0].no * weight(rules, odds, kind, [false] + decided)
      + odds[0].yes * weight(rules, odds, kind, [true] + decided)

  if decided.size + 1 == odds.size {
    rotation_keeps_clusters(rules, false, decided)
    rotation_keeps_clusters(rules, true, decided)
  } else {
    first_bolt_goes_last(rules, odds, kind, decided + [false])
    first_bolt_goes_last(rules, odds, kind, decided + [true])
  }
}

proof fn rotation_keeps_clusters(rules: [Rule], moved: Bool, rest: [Bool]) {
  require every rule in rules { rule.width <= rest.size + 1 }
  claim has_cluster(rules, rest + [moved]) == has_cluster(rules, [moved] + rest)

  // Each window of one pattern is a window of the other.
  prove every rule in rules {
    every first in 0..=rest.size {
      is_broken_at(rule, rest + [moved], first)
        == is_broken_at(rule, [moved] + rest, if first == rest.size { 0 } else { first + 1 })
    }
  }

  prove every rule in rules {
    every first in 0..=rest.size {
      is_broken_at(rule, [moved] + rest, first)
        == is_broken_at(rule, rest + [moved], if first == 0 { rest.size } else { first - 1 })
    }
  }
}
