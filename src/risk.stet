// A ring's *risk* is the chance that it has a forbidden cluster, given the findings.
import big { Nat }
import ./chance { Chance }
import ./diagram { Diagram }
import ./ring { Ring }
import ./weights

pub fn overall(ring: Ring) -> Chance {
  chances = ring.bolts.map(bolt => bolt.weakness())
  risk_from(weights.total(Diagram(ring, 0, []), chances), whole_weight(chances))
}

// Returns the weight of all the patterns, safe or not.
fn whole_weight(chances: [Chance]) -> Nat {
  var whole = Nat.from_u64(1)
  for weakness in reverse chances { whole = weakness.whole().mul(whole) }
  whole
}

fn risk_from(safe: Nat, whole: Nat) -> Chance { Chance { yes: without(whole, safe), no: safe } }

fn without(whole: Nat, part: Nat) -> Nat {
  whole.checked_sub(part) else panic("a part of the patterns weighs no more than all of them")
}
