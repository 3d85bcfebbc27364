// The terms in which the passes over a diagram are proved.
part of weights

spec fn are_weights_of(weights: [Nat], level: Level) -> Bool {
  every node, weight in weights { weight.value() == level.paths(node, none) }
}

pub spec fn value_at(weights: [Nat], weak: Int) -> Int {
  if weights.get(weak) is some(weight) { weight.value() } else { 0 }
}

spec fn are_weights_by_count(weights: [List<Nat>], level: Level) -> Bool {
  every node, of_node in weights {
    every weak: Size { value_at(of_node, weak) == level.paths(node, weak) }
  }
}

pub spec fn is_blend(
  blended: [Nat],
  odds: Odds,
  if_sound: [Nat],
  if_weak: [Nat],
  weak: Int,
) -> Bool {
  value_at(blended, weak)
    == odds.no * value_at(if_sound, weak) + odds.yes * value_at(if_weak, weak - 1)
}
