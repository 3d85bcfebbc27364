// What a list of threats says about a whole pattern.
part of threats

// The pattern, or the start of one, contradicts no finding.
pub spec fn fits(ring: Ring, pattern: [Bool]) -> Bool {
  pattern.size <= ring.bolts.size
    and every at, is_weak in pattern { ring.bolts[at].may_be(is_weak) }
}

// The threats stand in for the bolts that are decided: they give the right verdict on each way to
// finish the pattern that fits the findings.
pub spec fn summarizes(ring: Ring, threats: List<Threat>?, decided: [Bool]) -> Bool {
  every pattern: [Bool] {
    if pattern.size == ring.bolts.size and fits(ring, pattern) and decided.is_prefix_of(pattern) {
      has_cluster(ring.rules, pattern) == verdict(ring, threats, pattern, decided.size)
    }
  }
}

// `after` gives the same verdict as `before` on each fitting pattern that has this bolt at `at`.
pub spec fn follows(
  ring: Ring,
  before: [Threat],
  at: Int,
  is_weak: Bool,
  after: List<Threat>?,
) -> Bool {
  every pattern: [Bool] {
    if pattern.size == ring.bolts.size and fits(ring, pattern) and pattern.get(at) == is_weak {
      will_break(ring, before, pattern, at) == verdict(ring, after, pattern, at + 1)
    }
  }
}

spec fn verdict(ring: Ring, threats: List<Threat>?, pattern: [Bool], at: Int) -> Bool {
  if threats is some(open) { will_break(ring, open, pattern, at) } else { true }
}

// The bolts from `at` up fill one of the threats, or a window that hasn't been met yet.
spec fn will_break(ring: Ring, threats: [Threat], pattern: [Bool], at: Int) -> Bool {
  any_filled(threats, pattern, at) or breaks_between(ring.rules, pattern, at, pattern.size)
}

spec fn any_filled(threats: [Threat], pattern: [Bool], at: Int) -> Bool {
  any threat in threats {
    weak_from(threat.first, threat.width, pattern, at) >= threat.needed
  }
}

// The pattern breaks a rule in a window whose lowest position is from `low` to just before `end`.
spec fn breaks_between(rules: [Rule], pattern: [Bool], low: Int, end: Int) -> Bool {
  any rule in rules {
    any first in 0..pattern.size {
      low <= lowest(first, rule.width, pattern.size) < end and is_broken_at(rule, pattern, first)
    }
  }
}

spec fn lowest(first: Int, width: Int, ring_size: Int) -> Int {
  if first + width > ring_size { 0 } else { first }
}

// Counts a window's weak bolts at positions from `at` up.
spec fn weak_from(first: Int, width: Int, pattern: [Bool], at: Int) -> Int {
  decreases pattern.size - at
  claim 0
    <= result
    <= max(min(first + width, pattern.size) - max(first, at), 0)
      + max(first + width - pattern.size - at, 0)

  is_weak = pattern.get(at) else return 0
  is_inside = first <= at < first + width or at + pattern.size < first + width
  Int(is_weak and is_inside) + weak_from(first, width, pattern, at + 1)
}

proof fn weak_on_each_lap(first: Int, width: Int, pattern: [Bool], at: Int) {
  require 0 <= first < pattern.size, 0 <= width <= pattern.size, 0 <= at <= pattern.size
  decreases pattern.size - at
  claim weak_from(first, width, pattern, at)
    == weak_between(pattern, max(first, at), min(first + width, pattern.size))
      + weak_between(pattern, at + pattern.size, first + width)

  if at < pattern.size { weak_on_each_lap(first, width, pattern, at + 1) }
}

proof fn whole_window(first: Int, width: Int, pattern: [Bool], at: Int) {
  about weak_from(first, width, pattern, at)
  claim if 0 <= first < pattern.size
      and 0 <= width <= pattern.size
      and at == lowest(first, width, pattern.size) {
    weak_from(first, width, pattern, at) == weak_between(pattern, first, first + width)
  } by {
    weak_on_each_lap(first, width, pattern, at)
  }
}

spec fn Threat.is_window(self, rule: Rule, first: Int) -> Bool {
  @first == first and @width == rule.width and @needed == rule.weak
}

// Each of the threats is one of the rules' windows, and has `at` as its lowest position.
spec fn has_only_windows(threats: [Threat], rules: [Rule], size: Int, at: Int) -> Bool {
  every threat in threats {
    0 <= threat.first < size
      and lowest(threat.first, threat.width, size) == at
      and any rule in rules { threat.is_window(rule, threat.first) }
  }
}

// The threats include each such window of one rule that starts before `end`.
spec fn has_windows(threats: [Threat], rule: Rule, size: Int, at: Int, end: Int) -> Bool {
  every first in 0..end {
    if lowest(first, rule.width, size) == at {
      any threat in threats { threat.is_window(rule, first) }
    }
  }
}

proof fn meeting_windows(ring: Ring, threats: [Threat], met: [Threat], at: Int) {
  require has_only_windows(met, ring.rules, ring.bolts.size, at)
  require every rule in ring.rules { has_windows(met, rule, ring.bolts.size, at, ring.bolts.size) }
  claim every pattern: [Bool] {
    if pattern.size == ring.bolts.size {
      will_break(ring, threats, pattern, at)
        == (any_filled(threats + met, pattern, at)
          or breaks_between(ring.rules, pattern, at + 1, pattern.size))
    }
  }
}
