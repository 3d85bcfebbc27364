// The terms in which the passes over a diagram are proved.
part of weights

spec fn are_weights_of(weights: [Nat], level: Level) -> Bool {
  every node, weight in weights { weight.value() == level.paths(node, none) }
}
