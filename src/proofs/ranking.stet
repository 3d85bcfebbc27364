// Lemmas for the claims in ranking.stet.
part of ranking

proof fn neighbors_settle_the_order(ranked: [Prospect], new: Prospect, place: Int) {
  require 0 <= place <= ranked.size
  require place == 0 or not leaves_less(new, ranked[place - 1])
  require place == ranked.size or leaves_less(new, ranked[place])
  claim every at in 0..place {
    if is_best_first(ranked) { not leaves_less(new, ranked[at]) }
  }

  claim every at in place..ranked.size {
    if is_best_first(ranked) { leaves_less(new, ranked[at]) }
  }
}

proof fn first_is_best(ring: Ring, ranked: [Prospect]) {
  require ranked.size > 0, is_best_first(ranked), has_ties_in_order(ranked)
  require every prospect in ranked { prospect.is_right(ring) }

  spec best = ranked[0].at
  claim every other in ranked {
    not is_lower(risk_left(ring, other.at), risk_left(ring, best))
      and (best <= other.at or is_lower(risk_left(ring, best), risk_left(ring, other.at)))
  }

  prove every prospect in ranked { odds_of(prospect.if_sound) == risk_left(ring, prospect.at) }
}
