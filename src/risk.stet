// A ring's *risk* is the chance that it has a forbidden cluster, given the findings.
part proofs/risk

import big { Nat }
import ./chance { Chance }
import ./meaning {
  Kind, after_finding, bolt_odds, chance_odds, counting_odds, is_chance_of, is_risk, odds_of,
  unruled_weight, weight,
}
import ./ring { Bolt, Ring }
import ./safe
import ./weights { value_at, with_count }

pub fn overall(ring: Ring) -> Chance {
  claim is_risk(result, ring.rules, bolt_odds(ring.bolts))

  proof meaning.safe_or_forbidden(ring.rules, bolt_odds(ring.bolts), [], none)
  chances = weaknesses(ring)
  risk_from(safe.total(ring, chances), whole_weight(chances))
}

pub proof fn rotation_keeps_risk(ring: Ring, turned: Ring, steps: Int) {
  require turned.is_rotation_of(ring, steps)
  claim if overall(ring) returns before and overall(turned) returns after {
    odds_of(after) == odds_of(before)
  }

  odds = bolt_odds(ring.bolts)
  prove bolt_odds(turned.bolts) == meaning.rotated(odds, steps)
  meaning.rotation_keeps_weight(ring.rules, odds, Kind { is_forbidden: true, weak: none }, steps)
  meaning.rotation_keeps_weight(ring.rules, odds, Kind { is_forbidden: false, weak: none }, steps)
}

// What the risk would be if the bolt at one position were found to be sound, or weak.
pub data Prospect { at: Size, if_sound: Chance, if_weak: Chance }

pub spec fn Prospect.is_right(self, ring: Ring) -> Bool {
  is_risk(@if_sound, ring.rules, after_finding(bolt_odds(ring.bolts), @at, false))
    and is_risk(@if_weak, ring.rules, after_finding(bolt_odds(ring.bolts), @at, true))
}

// Returns each bolt's prospect, in order, or none for one that has been inspected.
pub fn prospects(ring: Ring) -> List<Prospect?> {
  claim result.size == ring.bolts.size
  claim every at, bolt in ring.bolts { (result[at] is not none) == (bolt is :uninspected(_)) }
  claim every at, found in result {
    if found is some(prospect) { prospect.at == at and prospect.is_right(ring) }
  } by {
    risk_after_finding(ring, at, false)
    risk_after_finding(ring, at, true)
  }

  chances = weaknesses(ring)
  whole = whole_weight(chances)
  outcomes = safe.by_finding(ring, chances)
  List.filled_by(chances.size, at => {
    if ring.bolts[at] is not :uninspected(_) { return none }
    others = chance.quotient(whole, chances[at].whole())
    Prospect {
      at,
      if_sound: risk_from(outcomes[at].if_sound, others),
      if_weak: risk_from(outcomes[at].if_weak, others),
    }
  })
}

// Returns one bolt's prospect. On a long ring, that's quicker than finding them all.
pub fn prospect_at(ring: Ring, at: Size) -> Prospect {
  claim result.at == at and result.is_right(ring)

  Prospect {
    at,
    if_sound: overall(Ring { ..ring, bolts: with_finding(ring.bolts, at, :found_sound) }),
    if_weak: overall(Ring { ..ring, bolts: with_finding(ring.bolts, at, :found_weak) }),
  }
}

fn with_finding(take bolts: List<Bolt>, at: Size, finding: Bolt) -> List<Bolt> {
  bolts[at] = finding
  bolts
}

// The patterns that have one number of weak bolts, including those that were found.
pub data Row {
  patterns: Nat,       // how many fit the findings
  forbidden: Nat,      // how many of those break a rule
  chance: Chance,      // of this many weak bolts
  risk_share: Chance,  // of this many weak bolts and a forbidden cluster
}

pub spec fn Row.is_right(self, ring: Ring, weak: Int) -> Bool {
  all = Kind { is_forbidden: none, weak }
  forbidden = Kind { is_forbidden: true, weak }
  @patterns.value() == weight(ring.rules, counting_odds(ring.bolts), all, [])
    and @forbidden.value() == weight(ring.rules, counting_odds(ring.bolts), forbidden, [])
    and is_chance_of(@chance, ring.rules, bolt_odds(ring.bolts), all)
    and is_chance_of(@risk_share, ring.rules, bolt_odds(ring.bolts), forbidden)
}

// Returns a row for each number of weak bolts, from none to all.
pub fn breakdown(ring: Ring) -> List<Row> {
  claim result.size == ring.bolts.size + 1
  claim every weak, row in result { row.is_right(ring, weak) }

  chances = weaknesses(ring)
  whole = whole_weight(chances)
  all_weights = all_by_count(chances)
  safe_weights = safe.by_count(ring, chances)

  // With even odds, each pattern that fits the findings weighs 1, so a weight is a count.
  evens = ring.bolts.map(bolt => bolt.with_even_odds())
  prove chance_odds(evens) == counting_odds(ring.bolts)
  all_patterns = all_by_count(evens)
  safe_patterns = safe.by_count(ring, evens)

  rows = List.filled_by(ring.bolts.size + 1, weak => Row {
    patterns: all_patterns[weak],
    forbidden: without(all_patterns[weak], with_count(safe_patterns, weak)),
    chance: share_of(all_weights[weak], whole),
    risk_share: share_of(without(all_weights[weak], with_count(safe_weights, weak)), whole),
  })

  prove every weak, row in rows { row.is_right(ring, weak) } by {
    meaning.safe_or_forbidden(ring.rules, bolt_odds(ring.bolts), [], none)
    meaning.safe_or_forbidden(ring.rules, bolt_odds(ring.bolts), [], weak)
    meaning.safe_or_forbidden(ring.rules, counting_odds(ring.bolts), [], weak)
  }

  rows
}

// Returns the risk if there are this many weak bolts, or none if there can't be.
pub fn Row.risk_if_so(self) -> Chance? {
  if @chance.yes.is_zero() { none } else { share_of(@risk_share.yes, @chance.yes) }
}

// Returns a row for the patterns of two rows of the same breakdown.
pub fn Row.merged(self, other: Row) -> Row {
  whole = @chance.whole()
  Row {
    patterns: @patterns.add(other.patterns),
    forbidden: @forbidden.add(other.forbidden),
    chance: share_of(@chance.yes.add(other.chance.yes), whole),
    risk_share: share_of(@risk_share.yes.add(other.risk_share.yes), whole),
  }
}

fn all_by_count(chances: [Chance]) -> List<Nat> {
  claim every weak: Size {
    value_at(result, weak) == unruled_weight(chance_odds(chances), 0, weak)
  }

  var by_count: List<Nat> = [Nat.from_u64(1)]
  for weakness in reverse chances {
    by_count = weights.blend_by_count(weakness, by_count, by_count)
  }

  by_count
}

fn weaknesses(ring: Ring) -> List<Chance> {
  claim result.size == ring.bolts.size and chance_odds(result) == bolt_odds(ring.bolts)

  ring.bolts.map(bolt => bolt.weakness())
}

// Returns the weight of all the patterns, safe or not.
fn whole_weight(chances: [Chance]) -> Nat {
  claim result.value() == unruled_weight(chance_odds(chances), 0, none)

  var whole = Nat.from_u64(1)
  for at, weakness in reverse chances {
    invariant whole.value() == unruled_weight(chance_odds(chances), at, none)

    whole = weakness.whole().mul(whole)
  }

  whole
}

fn risk_from(safe_weight: Nat, whole: Nat) -> Chance {
  Chance { yes: without(whole, safe_weight), no: safe_weight }
}

fn share_of(part: Nat, whole: Nat) -> Chance { Chance { yes: part, no: without(whole, part) } }

fn without(whole: Nat, part: Nat) -> Nat {
  whole.checked_sub(part) else panic("a part of the patterns weighs no more than all of them")
}
