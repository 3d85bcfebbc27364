// Chooses the bolts to inspect. A bolt that's found weak is taken to be replaced, so a check leaves
// its bolt sound either way, and the best one leaves the least risk.
import ./ring { Ring }
import ./risk { Prospect }

// Returns the uninspected bolts whose check would lower the risk, best first. Ties are in order of
// position.
pub fn rank(ring: Ring) -> List<Prospect> {
  now = risk.overall(ring)
  var ranked = risk.prospects(ring)
  ranked.retain(
    prospect => ring.bolts[prospect.at] is :uninspected(_) and prospect.if_sound.is_below(now)
  )
  ranked.sort_with((a, b) => a.if_sound.is_below(b.if_sound))
  ranked
}

// Chooses up to `max_checks` bolts for one visit. Each is the best once those before it are sound,
// since the top of one ranking is often several bolts that guard against the same cluster.
pub fn plan(take ring: Ring, max_checks: Size) -> List<Prospect> {
  var chosen = List<Prospect>()
  while chosen.size < max_checks {
    ranked = rank(ring)
    best = ranked.first() else break
    ring.bolts[best.at] = :found_sound
    chosen.push(best)
  }

  chosen
}
