// What the program's answers mean, as sums over every pattern of weak bolts. Claims are written in
// these terms, and none of it runs. A pattern has true for each weak bolt.
part proofs/meaning, proofs/more_weak, proofs/rotation

import ./chance { Chance }
import ./ring { Bolt, Rule }

pub spec fn has_cluster(rules: [Rule], pattern: [Bool]) -> Bool {
  any rule in rules {
    any first in 0..pattern.size { is_broken_at(rule, pattern, first) }
  }
}

pub spec fn is_broken_at(rule: Rule, pattern: [Bool], first: Int) -> Bool {
  weak_between(pattern, first, first + rule.width) >= rule.weak
}

// Counts the weak bolts from `first` up to just before `end`.
pub spec fn weak_between(pattern: [Bool], first: Int, end: Int) -> Int {
  decreases end - first

  if end <= first {
    0
  } else {
    Int(is_weak_at(pattern, first)) + weak_between(pattern, first + 1, end)
  }
}

// A position past the last bolt is on a second lap of the ring.
pub spec fn is_weak_at(pattern: [Bool], at: Int) -> Bool {
  pattern.get(if at < pattern.size { at } else { at - pattern.size }) else false
}

// The odds that a bolt is weak.
pub spec data Odds { yes: Int, no: Int }

pub spec fn found(is_weak: Bool) -> Odds { Odds { yes: Int(is_weak), no: Int(not is_weak) } }

pub spec fn odds_of(weakness: Chance) -> Odds {
  Odds { yes: weakness.yes.value(), no: weakness.no.value() }
}

pub spec fn chance_odds(chances: [Chance]) -> [Odds] { chances.map(weakness => odds_of(weakness)) }

pub spec fn bolt_odds(bolts: [Bolt]) -> [Odds] {
  bolts.map(bolt => if bolt is :uninspected(weakness) {
    odds_of(weakness)
  } else {
    found(bolt is :found_weak)
  })
}

pub spec fn after_finding(odds: [Odds], at: Int, is_weak: Bool) -> [Odds] {
  if 0 <= at < odds.size { odds.with_item_at(at, found(is_weak)) } else { odds }
}

// With these odds, a pattern weighs 1 if it fits the findings, and otherwise 0.
pub spec fn counting_odds(bolts: [Bolt]) -> [Odds] {
  bolts.map(bolt => if bolt is :uninspected(_) {
    Odds { yes: 1, no: 1 }
  } else {
    found(bolt is :found_weak)
  })
}

// The patterns that do or don't have a cluster, and have some number of weak bolts. A field that's
// none allows anything.
pub spec data Kind { is_forbidden: Bool?, weak: Int? }

pub spec fn Kind.includes(self, rules: [Rule], pattern: [Bool]) -> Bool {
  (@is_forbidden is none or @is_forbidden == has_cluster(rules, pattern))
    and (@weak is none or @weak == pattern.count_of(true))
}

// Goes through each pattern that starts with `decided` once, and adds up those of one kind. Each
// adds the product of its remaining bolts' odds: `yes` for a weak one and `no` for a sound one.
pub spec fn weight(rules: [Rule], odds: [Odds], kind: Kind, decided: [Bool]) -> Int {
  decreases odds.size - decided.size
  claim if kind.weak is some(weak) and weak < decided.count_of(true) { result == 0 }

  next = odds.get(decided.size) else return Int(kind.includes(rules, decided))
  next.no * weight(rules, odds, kind, decided + [false])
    + next.yes * weight(rules, odds, kind, decided + [true])
}

// Adds up the weights for each number of weak bolts from `fewest` to `most`.
pub spec fn weight_between(
  rules: [Rule],
  odds: [Odds],
  is_forbidden: Bool?,
  fewest: Int,
  most: Int,
) -> Int {
  decreases most - fewest + 1

  if most < fewest { return 0 }
  weight_between(rules, odds, is_forbidden, fewest, most - 1)
    + weight(rules, odds, Kind { is_forbidden, weak: most }, [])
}

// The chance of a kind of pattern is its weight over the weight of them all.
pub spec fn is_chance_of(value: Chance, rules: [Rule], odds: [Odds], kind: Kind) -> Bool {
  whole = weight(rules, odds, Kind { is_forbidden: none, weak: none }, [])
  value.yes.value() == weight(rules, odds, kind, [])
    and value.yes.value() + value.no.value() == whole
}

pub spec fn is_risk(value: Chance, rules: [Rule], odds: [Odds]) -> Bool {
  is_chance_of(value, rules, odds, Kind { is_forbidden: true, weak: none })
}

pub spec fn risk_odds(rules: [Rule], odds: [Odds]) -> Odds {
  yes = weight(rules, odds, Kind { is_forbidden: true, weak: none }, [])
  Odds { yes, no: weight(rules, odds, Kind { is_forbidden: none, weak: none }, []) - yes }
}

// Compares the two fractions yes / (yes + no).
pub spec fn is_lower(a: Odds, b: Odds) -> Bool { a.yes * (b.yes + b.no) < b.yes * (a.yes + a.no) }
