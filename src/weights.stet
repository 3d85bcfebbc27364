// Adds up the weights of a diagram's paths. A path's *weight* is the product of a factor for each
// bolt: its chance's `yes` if it's weak, and its `no` if it's sound. That's the path's probability
// times a denominator that all paths share, so whole numbers are enough.
import big { Nat }
import ./chance { Chance }
import ./diagram { Diagram }

// Returns the weight of all the paths. There's a chance for each layer.
pub fn total(diagram: Diagram, chances: [Chance]) -> Nat { weights_below(diagram, chances)[0][0] }

// Returns the weight of the paths from each node to the bottom, by layer. It has one more layer
// than the diagram, for the bottom itself.
fn weights_below(diagram: Diagram, chances: [Chance]) -> List<List<Nat>> {
  var below = List<List<Nat>>.filled(chances.size + 1, [Nat.from_u64(1)])
  for depth in reverse 0..chances.size {
    below[depth] = diagram.layers[depth].map(
      node => blend(
        chances[depth],
        weight_at(below[depth + 1], node.if_sound),
        weight_at(below[depth + 1], node.if_weak),
      )
    )
  }

  below
}

fn weight_at(weights: [Nat], node: Size?) -> Nat {
  if node is some(index) { weights[index] } else { Nat.zero() }
}

// Adds a bolt in front of the paths that follow if it's sound, and those that follow if it's weak.
pub fn blend(weakness: Chance, if_sound: Nat, if_weak: Nat) -> Nat {
  weakness.no.mul(if_sound).add(weakness.yes.mul(if_weak))
}
