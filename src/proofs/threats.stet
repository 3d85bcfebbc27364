// What a list of threats says about a whole pattern.
part of threats

// The pattern, or the start of one, contradicts no finding.
pub spec fn fits(ring: Ring, pattern: [Bool]) -> Bool {
  pattern.size <= ring.bolts.size
    and every at, is_weak in pattern { ring.bolts[at].may_be(is_weak) }
}

// The threats stand in for the bolts that are decided: for each way to finish the pattern that fits
// the findings, they tell whether it has a cluster.
pub spec fn summarizes(ring: Ring, threats: List<Threat>?, decided: [Bool]) -> Bool {
  are_live(ring, threats, decided.size) and every pattern: [Bool] {
    if pattern.size == ring.bolts.size and fits(ring, pattern) and decided.is_prefix_of(pattern) {
      has_cluster(ring.rules, pattern) == foresees_cluster(ring, threats, pattern, decided.size)
    }
  }
}

// `after` foresees just what `before` does, for each fitting pattern that has this bolt at `at`.
pub spec fn follows(
  ring: Ring,
  before: [Threat],
  at: Int,
  is_weak: Bool,
  after: List<Threat>?,
) -> Bool {
  if not are_live(ring, before, at) { return true }
  are_live(ring, after, at + 1) and every pattern: [Bool] {
    if pattern.size == ring.bolts.size and fits(ring, pattern) and pattern.get(at) == is_weak {
      will_break(ring, before, pattern, at) == foresees_cluster(ring, after, pattern, at + 1)
    }
  }
}

// None of the threats has been filled yet, and each is up to date.
spec fn are_live(ring: Ring, threats: List<Threat>?, at: Int) -> Bool {
  open = threats else return true
  every threat in open { threat.needed >= 1 and threat.is_up_to_date(ring, at) }
}

spec fn Threat.is_up_to_date(self, ring: Ring, at: Int) -> Bool {
  @undecided == weak_from(@first, @width, uninspected(ring.bolts), at)
}

// These mark some bolts as a pattern marks the weak ones, so that the same functions count them.
spec fn found_weak(bolts: [Bolt]) -> [Bool] { bolts.map(bolt => bolt is :found_weak) }
spec fn uninspected(bolts: [Bolt]) -> [Bool] { bolts.map(bolt => bolt is :uninspected(_)) }

// Like `will_break`, where none stands for a rule that's already broken.
spec fn foresees_cluster(ring: Ring, threats: List<Threat>?, pattern: [Bool], at: Int) -> Bool {
  if threats is some(open) { will_break(ring, open, pattern, at) } else { true }
}

// The bolts from `at` up fill one of the threats or a window that hasn't been met yet, or the whole
// pattern is over the limit on the total.
spec fn will_break(ring: Ring, threats: [Threat], pattern: [Bool], at: Int) -> Bool {
  any_filled(ring, threats, pattern, at)
    or breaks_between(ring.rules, pattern, at, pattern.size)
    or pattern.count_of(true) > ring.allowed_total()
}

spec fn any_filled(ring: Ring, threats: [Threat], pattern: [Bool], at: Int) -> Bool {
  any threat in threats { threat.is_filled(ring, pattern, at) }
}

spec fn Threat.is_filled(self, ring: Ring, pattern: [Bool], at: Int) -> Bool {
  new_weak(ring, @first, @width, pattern, at) >= @needed
}

// Like `weak_from`, without the bolts that were found weak.
spec fn new_weak(ring: Ring, first: Int, width: Int, pattern: [Bool], at: Int) -> Int {
  claim if pattern.size == ring.bolts.size and fits(ring, pattern) {
    0 <= result <= weak_from(first, width, uninspected(ring.bolts), at)
  } by {
    only_uninspected_differ(ring, first, width, pattern, at)
  }

  weak_from(first, width, pattern, at) - weak_from(first, width, found_weak(ring.bolts), at)
}

proof fn only_uninspected_differ(ring: Ring, first: Int, width: Int, pattern: [Bool], at: Int) {
  require pattern.size == ring.bolts.size, fits(ring, pattern)
  decreases pattern.size - at
  claim 0
    <= weak_from(first, width, pattern, at) - weak_from(first, width, found_weak(ring.bolts), at)
    <= weak_from(first, width, uninspected(ring.bolts), at)

  if 0 <= at < pattern.size { only_uninspected_differ(ring, first, width, pattern, at + 1) }
}

// The pattern breaks a rule in a window whose lowest position is from `low` to just before `end`.
spec fn breaks_between(rules: [Rule], pattern: [Bool], low: Int, end: Int) -> Bool {
  any rule in rules {
    any first in 0..pattern.size {
      rule.width < pattern.size
        and low <= lowest(first, rule.width, pattern.size) < end
        and is_broken_at(rule, pattern, first)
    }
  }
}

spec fn lowest(first: Int, width: Int, ring_size: Int) -> Int {
  if first + width > ring_size { 0 } else { first }
}

// Counts a window's weak bolts at positions from `at` up.
spec fn weak_from(first: Int, width: Int, pattern: [Bool], at: Int) -> Int {
  decreases pattern.size - at

  is_weak = pattern.get(at) else return 0
  is_inside = first <= at < first + width or at + pattern.size < first + width
  Int(is_weak and is_inside) + weak_from(first, width, pattern, at + 1)
}

proof fn weak_on_each_lap(first: Int, width: Int, pattern: [Bool], at: Int) {
  require 0 <= first < pattern.size, 0 <= width <= pattern.size, 0 <= at <= pattern.size
  decreases pattern.size - at
  claim weak_from(first, width, pattern, at)
    == weak_between(pattern, max(first, at), min(first + width, pattern.size))
      + weak_between(pattern, at + pattern.size, first + width)

  if at < pattern.size { weak_on_each_lap(first, width, pattern, at + 1) }
}

proof fn whole_window(first: Int, width: Int, pattern: [Bool], at: Int) {
  about weak_from(first, width, pattern, at)
  claim if 0 <= first < pattern.size
      and 0 <= width <= pattern.size
      and at == lowest(first, width, pattern.size) {
    weak_from(first, width, pattern, at) == weak_between(pattern, first, first + width)
  } by {
    weak_on_each_lap(first, width, pattern, at)
  }
}

// A window as wide as the ring has every weak bolt, wherever it starts.
proof fn windows_or_total(ring: Ring, pattern: [Bool]) {
  require pattern.size == ring.bolts.size
  claim has_cluster(ring.rules, pattern) == will_break(ring, [], pattern, 0)

  prove every first in 0..pattern.size {
    weak_between(pattern, first, first + pattern.size) == pattern.count_of(true)
  } by {
    a_lap_has_every_bolt(first, pattern, 0)
  }
}

proof fn a_lap_has_every_bolt(first: Int, pattern: [Bool], at: Int) {
  require 0 <= first < pattern.size, 0 <= at <= pattern.size
  decreases pattern.size - at
  claim weak_from(first, pattern.size, pattern, at) == pattern[at..].count_of(true)

  if at < pattern.size { a_lap_has_every_bolt(first, pattern, at + 1) }
}

pub proof fn no_threats_at_first(ring: Ring) {
  claim summarizes(ring, [], [])

  prove every pattern: [Bool] {
    if pattern.size == ring.bolts.size {
      has_cluster(ring.rules, pattern) == will_break(ring, [], pattern, 0)
    }
  } by {
    windows_or_total(ring, pattern)
  }
}

spec fn Threat.is_window(self, bolts: [Bolt], rule: Rule, first: Int) -> Bool {
  @first == first
    and @width == rule.width
    and @needed == rule.weak - weak_between(found_weak(bolts), first, first + rule.width)
    and @undecided == weak_between(uninspected(bolts), first, first + rule.width)
}

// Each of the threats is one of the rules' windows, and has `at` as its lowest position.
spec fn has_only_windows(threats: [Threat], ring: Ring, at: Int) -> Bool {
  size = ring.bolts.size
  every threat in threats {
    0 <= threat.first < size
      and threat.width < size
      and lowest(threat.first, threat.width, size) == at
      and any rule in ring.rules { threat.is_window(ring.bolts, rule, threat.first) }
  }
}

// The threats include each such window of one rule.
spec fn has_windows(threats: [Threat], bolts: [Bolt], rule: Rule, at: Int) -> Bool {
  every first in 0..bolts.size {
    if rule.width < bolts.size and lowest(first, rule.width, bolts.size) == at {
      any threat in threats { threat.is_window(bolts, rule, first) }
    }
  }
}

proof fn meeting_windows(ring: Ring, threats: [Threat], met: [Threat], at: Int) {
  require has_only_windows(met, ring, at)
  require every rule in ring.rules { has_windows(met, ring.bolts, rule, at) }
  claim every threat in met { threat.is_up_to_date(ring, at) }
  claim every pattern: [Bool] {
    if pattern.size == ring.bolts.size {
      (any_filled(ring, threats, pattern, at)
          or breaks_between(ring.rules, pattern, at, pattern.size))
        == (any_filled(ring, threats + met, pattern, at)
          or breaks_between(ring.rules, pattern, at + 1, pattern.size))
    }
  }
}
