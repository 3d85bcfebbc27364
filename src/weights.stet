// Adds up the weights of a diagram's paths. A path's *weight* is the product of a factor for each
// bolt: its chance's `yes` if it's weak, and its `no` if it's sound. That's the path's probability
// times a denominator that all paths share, so whole numbers are enough.
part proofs/weights

import big { Nat }
import ./chance { Chance }
import ./diagram { Diagram, Level, Node }
import ./meaning { Odds, after_finding, chance_odds, odds_of }

// Returns the weight of all the paths. There's a chance for each layer.
pub fn total(diagram: Diagram, chances: [Chance]) -> Nat {
  require chances.size == diagram.layers.size
  claim result.value() == diagram.level(chance_odds(chances), 0).paths(0, none)

  weights_below(diagram, chances)[0][0]
}

// Returns the weight of the paths from each node to the bottom, by layer. It has one more layer
// than the diagram, for the bottom itself.
fn weights_below(diagram: Diagram, chances: [Chance]) -> List<List<Nat>> {
  require chances.size == diagram.layers.size
  claim result.size == chances.size + 1
  claim every depth, layer in result {
    are_weights_of(layer, diagram.level(chance_odds(chances), depth))
  }

  var below = List<List<Nat>>.filled(chances.size + 1, [Nat.from_u64(1)])
  for depth in reverse 0..chances.size {
    invariant every done in depth..=chances.size {
      are_weights_of(below[done], diagram.level(chance_odds(chances), done))
    }

    below[depth] = diagram.layers[depth].map(
      node => blend(
        chances[depth],
        weight_at(below[depth + 1], node.if_sound),
        weight_at(below[depth + 1], node.if_weak),
      )
    )
  }

  below
}

fn weight_at(weights: [Nat], node: Size?) -> Nat {
  if node is some(index) { weights[index] } else { Nat.zero() }
}

// Adds a bolt in front of the paths that follow if it's sound, and those that follow if it's weak.
pub fn blend(weakness: Chance, if_sound: Nat, if_weak: Nat) -> Nat {
  weakness.no.mul(if_sound).add(weakness.yes.mul(if_weak))
}

// Returns the weight of the paths that have 0 weak bolts, 1 weak bolt and so on, up to `most`. A
// list of this kind ends early if no path has a higher count.
pub fn by_count(diagram: Diagram, chances: [Chance], most: Size) -> List<Nat> {
  require chances.size == diagram.layers.size
  claim every weak: Size {
    value_at(result, weak)
      == if weak <= most { diagram.level(chance_odds(chances), 0).paths(0, weak) } else { 0 }
  }

  var below: List<List<Nat>> = [[Nat.from_u64(1)]]
  for depth in reverse 0..chances.size {
    invariant are_weights_by_count(below, diagram.level(chance_odds(chances), depth), most)

    below = diagram.layers[depth].map(
      node => blend_by_count(
        chances[depth],
        weights_at(below, node.if_sound),
        weights_at(below, node.if_weak).first_items(most),
      )
    )
  }

  below[0]
}

fn weights_at(weights: [List<Nat>], node: Size?) -> [Nat] {
  if node is some(index) { weights[index] } else { [] }
}

// Like `blend`, for weights by count. The new bolt raises the count if it's weak.
pub fn blend_by_count(weakness: Chance, if_sound: [Nat], if_weak: [Nat]) -> List<Nat> {
  claim every weak: Size { is_blend(result, odds_of(weakness), if_sound, if_weak, weak) }
  claim result.size <= max(if_sound.size, if_weak.size + 1)

  size = if if_weak.is_empty() { if_sound.size } else { max(if_sound.size, if_weak.size + 1) }
  List.filled_by(
    size,
    weak => blend(weakness, with_count(if_sound, weak), with_count(if_weak, weak - 1)),
  )
}

// Returns the weight of the paths that have this many weak bolts, which is 0 if there are none.
pub fn with_count(weights: [Nat], weak: Int) -> Nat { weights.get(weak) else Nat.zero() }

// What all the paths would weigh if one bolt's chance were replaced by a finding.
pub data Outcomes { if_sound: Nat, if_weak: Nat }

pub spec fn Outcomes.value(self, is_weak: Bool) -> Int {
  if is_weak { @if_weak.value() } else { @if_sound.value() }
}

// Returns the outcomes for each bolt. A path through a layer is a path down to one of its nodes
// followed by one from there, so a pass in each direction serves every bolt.
pub fn by_finding(diagram: Diagram, chances: [Chance]) -> List<Outcomes> {
  require chances.size == diagram.layers.size
  claim result.size == chances.size and are_outcomes_of(result, diagram, chance_odds(chances))

  spec odds = chance_odds(chances)
  below = weights_below(diagram, chances)
  var above: List<Nat> = [Nat.from_u64(1)], outcomes = List<Outcomes>()
  for depth, layer in diagram.layers {
    invariant outcomes.size == depth and are_outcomes_of(outcomes, diagram, odds)

    // This is why one pass down is enough: no finding from here on changes the weights above.
    invariant leads_down_to(above, diagram, odds, depth)

    outcomes.push(Outcomes {
      if_sound: weight_through(layer, above, below[depth + 1], false),
      if_weak: weight_through(layer, above, below[depth + 1], true),
    })

    proof outcome_passes_through(above, diagram, odds, depth, false)
    proof outcome_passes_through(above, diagram, odds, depth, true)
    spec before = above
    above = pass_down(layer, above, chances[depth], below[depth + 1].size)
    proof leads_further_down(before, above, diagram, odds, depth)
  }

  outcomes
}

// Like `blend`, for the outcomes of each later bolt. `next` is the chance of the first of those.
pub fn blend_outcomes(
  weakness: Chance,
  next: Chance,
  if_sound: [Outcomes],
  if_weak: [Outcomes],
) -> List<Outcomes> {
  require if_sound.size == if_weak.size > 0
  claim are_blended_outcomes(result, odds_of(weakness), odds_of(next), if_sound, if_weak)

  // The new bolt's outcomes are the two sides' totals, which the next bolt's outcomes give.
  own = Outcomes {
    if_sound: blend(next, if_sound[0].if_sound, if_sound[0].if_weak),
    if_weak: blend(next, if_weak[0].if_sound, if_weak[0].if_weak),
  }

  later = List.filled_by(if_sound.size, at => Outcomes {
    if_sound: blend(weakness, if_sound[at].if_sound, if_weak[at].if_sound),
    if_weak: blend(weakness, if_sound[at].if_weak, if_weak[at].if_weak),
  })

  [own] + later
}

fn weight_through(layer: [Node], above: [Nat], below: [Nat], is_weak: Bool) -> Nat {
  require above.size == layer.size
  claim every level: Level {
    if are_weights_of(below, level) {
      result.value() == via_edges(layer, above, level, is_weak, layer.size)
    }
  }

  var sum = Nat.zero()
  for index, node in layer {
    if node.next(is_weak) is some(next) { sum = sum.add(above[index].mul(below[next])) }
  }

  sum
}

// Takes the weight of the paths from the top to each node of a layer, and returns the next layer's.
fn pass_down(layer: [Node], above: [Nat], weakness: Chance, next_size: Size) -> List<Nat> {
  require above.size == layer.size
  claim is_passed_down(result, layer, above, odds_of(weakness), layer.size)

  var reached = List.filled(next_size, Nat.zero())
  for index, node in layer {
    invariant is_passed_down(reached, layer, above, odds_of(weakness), index)

    add_at(edit reached, node.if_sound, above[index].mul(weakness.no))
    add_at(edit reached, node.if_weak, above[index].mul(weakness.yes))
  }

  reached
}

fn add_at(edit weights: [Nat], node: Size?, more: Nat) {
  claim every level: Level {
    via_nodes(weights, level, weights.size)
      == via_nodes(old weights, level, weights.size) + more.value() * level.paths(node, none)
  } by {
    if node is some(index) {
      one_node_gains(old weights, weights, level, index, weights.size)
    }
  }

  if node is some(index) { weights[index] = weights[index].add(more) }
}
