// Facts that the proofs of the three ways to weigh a ring use.
part of safe

// There's a claim for each thing that a branch may do: end, become a diagram or split.
proof fn branch_weights(ring: Ring, chances: [Chance], branch: Branch, weak: Int?) {
  require heeds_findings(ring, chance_odds(chances)), branch.is_part_of(ring)

  spec odds = chance_odds(chances)
  claim if branch.leeway is none { safe_weight(ring.rules, odds, branch.decided, weak) == 0 } by {
    safe_paths.nothing_safe_follows(ring, odds, branch.decided, weak)
  }

  claim chance_odds(chances[branch.at..]) == odds[branch.at..]
  claim safe_weight(ring.rules, odds, branch.decided, weak)
    == odds[branch.at].no * safe_weight(ring.rules, odds, branch.decided + [false], weak)
      + odds[branch.at].yes * safe_weight(
        ring.rules,
        odds,
        branch.decided + [true],
        meaning.one_fewer(weak),
      )
}

// The outcomes are those of the bolts that come after `decided`. One that contradicts a finding
// means nothing.
pub spec fn are_safe_outcomes(
  outcomes: [Outcomes],
  ring: Ring,
  odds: [Odds],
  decided: [Bool],
) -> Bool {
  every later, pair in outcomes {
    every is_weak: Bool {
      if may_be_found(ring, decided.size + later, is_weak) {
        pair.value(is_weak) == safe_outcome(ring, odds, decided, later, is_weak)
      }
    }
  }
}

spec fn may_be_found(ring: Ring, at: Int, is_weak: Bool) -> Bool {
  ring.bolts.get(at) is some(bolt) and bolt.may_be(is_weak)
}

pub spec fn safe_outcome(
  ring: Ring,
  odds: [Odds],
  decided: [Bool],
  later: Int,
  is_weak: Bool,
) -> Int {
  safe_weight(ring.rules, after_finding(odds, decided.size + later, is_weak), decided, none)
}

// This covers a branch that ends, and one that becomes a diagram.
proof fn branch_outcomes(ring: Ring, chances: [Chance], branch: Branch) {
  require chances.size == ring.bolts.size

  spec odds = chance_odds(chances)
  claim every later: Size {
    every is_weak: Bool {
      if branch.is_part_of(ring)
          and heeds_findings(ring, odds)
          and branch.leeway is none
          and may_be_found(ring, branch.at + later, is_weak) {
        safe_outcome(ring, odds, branch.decided, later, is_weak) == 0
      }
    }
  } by {
    safe_paths.nothing_safe_follows(
      ring,
      after_finding(odds, branch.at + later, is_weak),
      branch.decided,
      none,
    )
  }

  claim every rest: SafePaths {
    every later: Size {
      every is_weak: Bool {
        if branch.is_part_of(ring)
            and heeds_findings(ring, odds)
            and rest.continues(ring, branch.decided)
            and may_be_found(ring, branch.at + later, is_weak) {
          rest.weight(after_finding(chance_odds(chances[branch.at..]), later, is_weak), none)
            == safe_outcome(ring, odds, branch.decided, later, is_weak)
        }
      }
    }
  } by {
    prove after_finding(chance_odds(chances[branch.at..]), later, is_weak)
      == after_finding(odds, branch.at + later, is_weak)[branch.at..]
  }
}

proof fn split_outcomes(
  ring: Ring,
  odds: [Odds],
  decided: [Bool],
  if_sound: [Outcomes],
  if_weak: [Outcomes],
  blended: [Outcomes],
) {
  spec at = decided.size

  require at + 1 < odds.size,
    weights.are_blended_outcomes(blended, odds[at], odds[at + 1], if_sound, if_weak)
  require heeds_findings(ring, odds)
  require if ring.bolts[at].may_be(false) {
    are_safe_outcomes(if_sound, ring, odds, decided + [false])
  }

  require if ring.bolts[at].may_be(true) {
    are_safe_outcomes(if_weak, ring, odds, decided + [true])
  }

  claim are_safe_outcomes(blended, ring, odds, decided)

  if ring.bolts[at].may_be(false) { outcomes_give_total(ring, odds, decided + [false], if_sound) }
  if ring.bolts[at].may_be(true) { outcomes_give_total(ring, odds, decided + [true], if_weak) }
  meaning.a_finding_decides(ring.rules, odds, decided, false)
  meaning.a_finding_decides(ring.rules, odds, decided, true)
  prove every later in 1..blended.size {
    every is_weak: Bool {
      if may_be_found(ring, at + later, is_weak) {
        blended[later].value(is_weak) == safe_outcome(ring, odds, decided, later, is_weak)
      }
    }
  } by {
    meaning.safe_weight_splits(ring.rules, after_finding(odds, at + later, is_weak), decided, none)
  }
}

proof fn outcomes_give_total(ring: Ring, odds: [Odds], decided: [Bool], outcomes: [Outcomes]) {
  require heeds_findings(ring, odds),
    decided.size < odds.size,
    outcomes.size > 0,
    are_safe_outcomes(outcomes, ring, odds, decided)
  claim safe_weight(ring.rules, odds, decided, none)
    == odds[decided.size].no * outcomes[0].value(false)
      + odds[decided.size].yes * outcomes[0].value(true)

  meaning.a_finding_decides(ring.rules, odds, decided, false)
  meaning.a_finding_decides(ring.rules, odds, decided, true)
}

proof fn turning_keeps_weights(ring: Ring, turned: Ring, start: Int, chances: [Chance]) {
  require turned.is_rotation_of(ring, start), chances.size == ring.bolts.size

  spec odds = chance_odds(chances)
  spec moved = chance_odds(chances[start..] + chances[..start])
  claim moved == meaning.rotated(odds, start)
  claim if heeds_findings(ring, odds) { heeds_findings(turned, moved) }
  claim every weak: Int? {
    safe_weight(ring.rules, moved, [], weak) == safe_weight(ring.rules, odds, [], weak)
  } by {
    meaning.rotation_keeps_weight(
      ring.rules,
      odds,
      meaning.Kind { is_forbidden: false, weak },
      start,
    )
  }
}

proof fn turning_keeps_outcomes(
  ring: Ring,
  turned: Ring,
  start: Int,
  chances: [Chance],
  outcomes: [Outcomes],
) {
  require turned.is_rotation_of(ring, start), outcomes.size == chances.size == ring.bolts.size

  spec odds = chance_odds(chances)
  spec moved = chance_odds(chances[start..] + chances[..start])
  spec back = outcomes.size - start
  claim if heeds_findings(ring, odds) { heeds_findings(turned, moved) }
  claim if are_safe_outcomes(outcomes, turned, moved, []) {
    are_safe_outcomes(outcomes[back..] + outcomes[..back], ring, odds, [])
  }

  prove every at in 0..outcomes.size {
    every is_weak: Bool {
      safe_outcome(ring, odds, [], at, is_weak)
        == safe_outcome(turned, moved, [], if at < start { at + back } else { at - start }, is_weak)
    }
  } by {
    found = after_finding(odds, at, is_weak)
    prove after_finding(moved, if at < start { at + back } else { at - start }, is_weak)
      == meaning.rotated(found, start)
    meaning.rotation_keeps_weight(
      ring.rules,
      found,
      meaning.Kind { is_forbidden: false, weak: none },
      start,
    )
  }
}
