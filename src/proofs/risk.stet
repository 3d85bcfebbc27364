// Lemmas for the claims in risk.stet.
part of risk

proof fn risk_after_finding(ring: Ring, at: Int, is_weak: Bool) {
  require 0 <= at < ring.bolts.size

  spec odds = bolt_odds(ring.bolts)
  spec after = after_finding(odds, at, is_weak)
  spec others = unruled_weight(odds, 0, none) / (odds[at].yes + odds[at].no)
  claim weight(ring.rules, after, Kind { is_forbidden: none, weak: none }, []) == others
  claim weight(ring.rules, after, Kind { is_forbidden: true, weak: none }, [])
    == others - safe.safe_outcome(ring, odds, [], at, is_weak)

  meaning.a_finding_removes_a_factor(odds, 0, at, is_weak)
  meaning.safe_or_forbidden(ring.rules, after, [], none)
}
