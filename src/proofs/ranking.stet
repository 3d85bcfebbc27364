// Lemmas for the claims in ranking.stet.
part of ranking

proof fn neighbors_settle_the_order(ranked: [Prospect], new: Prospect, place: Int) {
  require 0 <= place <= ranked.size
  require place == 0 or not leaves_less(new, ranked[place - 1])
  require place == ranked.size or leaves_less(new, ranked[place])
  claim every at in 0..place {
    if is_best_first(ranked) { not leaves_less(new, ranked[at]) }
  }

  claim every at in place..ranked.size {
    if is_best_first(ranked) { leaves_less(new, ranked[at]) }
  }
}
