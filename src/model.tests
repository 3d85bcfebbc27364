// A slow, plain model of SPEC.md, which looks at every pattern. It calls none of the program's
// logic.
import big { Nat }
import ./chance { Chance }
import ./ring { Bolt, Ring, Rule }

pub const max_bolts = 9

pub fn all_patterns(size: Int) -> List<List<Bool>> {
  List.filled_by(1 << size, bits => List.filled_by(size, at => ((bits >> at) & 1) == 1))
}

pub fn has_cluster(rules: [Rule], pattern: [Bool]) -> Bool {
  twice_around = pattern + pattern
  for rule in rules {
    for first in 0..pattern.size {
      neighbors = twice_around[first..first + rule.width]
      if neighbors.count(is_weak => is_weak) >= rule.weak { return true }
    }
  }

  false
}

pub fn all_rules(size: Int) -> List<Rule> {
  var rules = List<Rule>()
  for width in 1..=size {
    for weak in 1..=width { rules.push(Rule { weak, width }) }
  }

  rules
}

// Returns a ring whose bolts are each as likely to be weak as sound.
pub fn even_ring(size: Int, rules: [Rule]) -> Ring {
  bolt: Bolt = :uninspected(Chance { yes: Nat.from_u64(1), no: Nat.from_u64(1) })
  Ring { bolts: List.filled(size, bolt), rules }
}
