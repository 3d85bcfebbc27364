// The *safe* ways to finish a pattern, which are those that fit the findings and break no rule.
//
// They're kept as a diagram and a number: the safe patterns are the diagram's paths that have at
// most `spare` weak bolts. The limit on the total isn't built into the diagram, since that would
// need a node for each total as well as each list of threats, which is far slower to build.
//
// So it's the three ways of weighing, below, that make the answers right, by leaving out every path
// that's over `spare`. The fields are private, so that nothing can weigh the diagram without that.
// The building also drops an edge once every path to it is over the limit, but only to save work.
part proofs/safe_paths

import big { Nat }
import ./chance { Chance }
import ./diagram { Diagram, Node }
import ./leeway { Leeway, is_left_by, spare_after }
import ./meaning { Odds, after_finding, chance_odds, one_fewer, safe_weight }
import ./ring { Ring }
import ./threats { Threat, fits, follows, summarizes }
import ./weights { Outcomes, value_at }

pub type SafePaths { diagram: Diagram, spare: Size }

pub spec fn SafePaths.bolt_count(self) -> Int { @diagram.layers.size }

// The weight of the safe patterns that have this many weak bolts, or any number.
pub spec fn SafePaths.weight(self, odds: [Odds], weak: Int?) -> Int {
  @diagram.level(odds, 0).allowed_paths(0, weak, @spare)
}

// This and the next two give what their namesakes in weights.stet do, for just the safe patterns.
pub fn SafePaths.total(take self, chances: [Chance]) -> Nat {
  require chances.size == @diagram.layers.size
  claim result.value() == (old self).weight(chance_odds(chances), none)

  weights.total((take @diagram).within(@spare), chances)
}

pub fn SafePaths.by_finding(take self, chances: [Chance]) -> List<Outcomes> {
  require chances.size == @diagram.layers.size
  claim result.size == chances.size
  claim every at, pair in result {
    every is_weak: Bool {
      pair.value(is_weak)
        == (old self).weight(after_finding(chance_odds(chances), at, is_weak), none)
    }
  }

  weights.by_finding((take @diagram).within(@spare), chances)
}

// Weights by count already tell the totals apart, so this can just stop counting at the limit. It
// would gain nothing from `within`, whose diagram is many times as large.
pub fn SafePaths.by_count(self, chances: [Chance]) -> List<Nat> {
  require chances.size == @diagram.layers.size
  claim every weak: Size {
    value_at(result, weak) == @weight(chance_odds(chances), weak)
  }

  weights.by_count(@diagram, chances, @spare)
}

// Finds the safe paths for the bolts from `start` up, given the leeway that the earlier ones left.
pub fn SafePaths.new(ring: Ring, start: Int, left: Leeway) -> SafePaths {
  require 0 <= start <= ring.bolts.size
  claim result.bolt_count() == ring.bolts.size - start
  claim every decided: [Bool] {
    if decided.size == start and is_left_by(left, ring, decided) { result.continues(ring, decided) }
  }

  var layers = List<List<Node>>(), leeways: List<Leeway> = [left]
  spec var history: List<List<Leeway>> = [leeways]
  for at in start..ring.bolts.size {
    invariant layers.size == at - start and are_right_layers(ring, start, layers, history)
    invariant history[layers.size] == leeways and history[0] == [left]

    (layer, next_leeways) = build_layer(ring, at, leeways)
    layers.push(layer)
    leeways = next_leeways
    spec history = history + [leeways]
  }

  paths = SafePaths { diagram: Diagram { layers }, spare: left.spare }
  prove every decided: [Bool] {
    if decided.size == start and is_left_by(left, ring, decided) { paths.continues(ring, decided) }
  } by {
    right_layers_continue(ring, paths, history, decided)
  }

  paths
}

// Takes the leeway at each node of a layer. Returns the layer, and the same for the next one.
fn build_layer(ring: Ring, at: Int, leeways: [Leeway]) -> (List<Node>, List<Leeway>) {
  require 0 <= at < ring.bolts.size
  claim result.0.size == leeways.size and is_right_layer(ring, at, result.0, leeways, result.1)

  var layer = List<Node>(), next = NextLayer {}
  for left in leeways {
    if_sound = next.node_for(left.after(ring, at, false))
    if_weak = next.node_for(left.after(ring, at, true))
    layer.push(Node { if_sound, if_weak })
  }

  (layer, next.leeways)
}

// The leeway at each node so far of the layer below, and the node that has each list of threats.
type NextLayer { leeways: List<Leeway> = [], nodes: Map<List<Threat>, Size> = Map() }
  claim every threats, node in @nodes { node < @leeways.size and @leeways[node].threats == threats }

// Paths that leave the same threats share a node, which has as much to spare as the best of them.
fn NextLayer.node_for(edit self, take leeway: Leeway?) -> Size? {
  claim only_grew(old @leeways, @leeways) and serves(@leeways, result, old leeway)

  left = try leeway
  if @nodes.get(left.threats) is some(known) {
    @leeways[known].spare = max(@leeways[known].spare, left.spare)
    return known
  }

  node = @leeways.size
  @nodes[left.threats] = node
  @leeways.push(left)
  node
}
