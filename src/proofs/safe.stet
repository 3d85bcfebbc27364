// Facts that the proofs of the three ways to weigh a ring use.
part of safe

// There's a claim for each thing that a branch may do: end, become a diagram or split.
proof fn branch_weights(ring: Ring, chances: [Chance], branch: Branch, weak: Int?) {
  require chances.size == ring.bolts.size, branch.is_part_of(ring)

  spec odds = chance_odds(chances)
  claim if branch.threats is none { safe_weight(ring.rules, odds, branch.decided, weak) == 0 } by {
    diagram.nothing_safe_follows(ring, odds, branch.decided, weak)
  }

  claim chance_odds(chances[branch.at..]) == odds[branch.at..]
  claim safe_weight(ring.rules, odds, branch.decided, weak)
    == odds[branch.at].no * safe_weight(ring.rules, odds, branch.decided + [false], weak)
      + odds[branch.at].yes * safe_weight(
        ring.rules,
        odds,
        branch.decided + [true],
        meaning.one_fewer(weak),
      )
}
