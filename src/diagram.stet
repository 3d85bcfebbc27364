// A decision diagram of the *safe* patterns, which are those that break no rule. It has a layer for
// each bolt, and one path from top to bottom for each safe pattern that fits the findings. Patterns
// that leave the same threats share a node, so it has far fewer nodes than there are patterns.
//
// They share it whatever their totals of weak bolts, which keeps it small. So it may also have
// paths that are over the ring's limit on the total, and `within` takes those out.
part proofs/diagram, proofs/visits

import ./leeway { Leeway, is_left_by, spare_after }
import ./meaning { Odds, one_fewer, safe_weight, safe_weight_splits }
import ./ring { Ring }
import ./threats { Threat, fits, follows, summarizes }

// The node that comes next, as an index in the layer below. It's none if a rule is broken or a
// finding is contradicted.
pub data Node { if_sound: Size?, if_weak: Size? }

pub fn Node.next(self, is_weak: Bool) -> Size? {
  if is_weak { @if_weak } else { @if_sound }
}

// Every path starts at the first layer's only node, and leaves the last layer for an index of 0.
pub data Diagram { layers: List<List<Node>> }

// Builds the diagram for the bolts from `start` up, given the leeway that the earlier ones left.
pub fn Diagram.new(ring: Ring, start: Int, left: Leeway) -> Diagram {
  require 0 <= start <= ring.bolts.size
  claim result.layers.size == ring.bolts.size - start
  claim every decided: [Bool] {
    if decided.size == start and is_left_by(left, ring, decided) {
      result.continues_within(ring, decided)
    }
  }

  var layers = List<List<Node>>(), leeways: List<Leeway> = [left]
  spec var history: List<List<Leeway>> = [leeways]
  for at in start..ring.bolts.size {
    invariant layers.size == at - start and are_right_layers(ring, start, layers, history)
    invariant history[layers.size] == leeways and history[0] == [left]

    (layer, next_leeways) = build_layer(ring, at, leeways)
    layers.push(layer)
    leeways = next_leeways
    spec history = history + [leeways]
  }

  diagram = Diagram { layers }
  prove every decided: [Bool] {
    if decided.size == start and is_left_by(left, ring, decided) {
      diagram.continues_within(ring, decided)
    }
  } by {
    right_layers_continue(ring, diagram, history, decided)
  }

  diagram
}

// Takes the leeway at each node of a layer. Returns the layer, and the same for the next one.
fn build_layer(ring: Ring, at: Int, leeways: [Leeway]) -> (List<Node>, List<Leeway>) {
  require 0 <= at < ring.bolts.size
  claim result.0.size == leeways.size and is_right_layer(ring, at, result.0, leeways, result.1)

  var layer = List<Node>(), next = NextLayer {}
  for index, left in leeways {
    invariant layer.size == index and is_right_layer(ring, at, layer, leeways, next.leeways)

    if_sound = next.node_for(left.after(ring, at, false))
    if_weak = next.node_for(left.after(ring, at, true))
    layer.push(Node { if_sound, if_weak })
  }

  (layer, next.leeways)
}

// The leeway at each node so far of the layer below, and the node that has each list of threats.
type NextLayer { leeways: List<Leeway> = [], nodes: Map<List<Threat>, Size> = Map() }
  claim every threats, node in @nodes { node < @leeways.size and @leeways[node].threats == threats }

// Paths that leave the same threats share a node, which has as much to spare as the best of them.
fn NextLayer.node_for(edit self, take leeway: Leeway?) -> Size? {
  claim only_grew(old @leeways, @leeways) and serves(@leeways, result, old leeway)

  left = try leeway
  if @nodes.get(left.threats) is some(known) {
    @leeways[known].spare = max(@leeways[known].spare, left.spare)
    return known
  }

  node = @leeways.size
  @nodes[left.threats] = node
  @leeways.push(left)
  node
}

// A node, as it's reached by the paths that have one number of weak bolts to spare.
data Visit { node: Size, spare: Size }

// Returns a diagram of just the paths that have at most `spare` weak bolts, with a node for each
// visit. That's far quicker than working out the threats again for each of them.
pub fn Diagram.within(take self, spare: Size) -> Diagram {
  claim result.layers.size == (old @layers).size
  claim every odds: [Odds] {
    result.level(odds, 0).paths(0, none) == (old self).level(odds, 0).paths_within(0, spare)
  }

  if spare >= @layers.size {
    prove every odds: [Odds] {
      @level(odds, 0).paths(0, none) == @level(odds, 0).paths_within(0, spare)
    } by {
      enough_to_spare(@level(odds, 0), 0, spare)
    }

    return self
  }

  var layers = List<List<Node>>(), visits: List<Visit> = [Visit { node: 0, spare }]
  spec var history: List<List<Visit>> = [visits]
  for depth, layer in @layers {
    invariant history[depth] == visits and history[0] == [Visit { node: 0, spare }]

    (copied, next_visits) = visit_layer(layer, visits, @layers.size - depth - 1)
    layers.push(copied)
    visits = next_visits
    spec history = history + [visits]
  }

  diagram = Diagram { layers }
  prove every odds: [Odds] {
    diagram.level(odds, 0).paths(0, none) == @level(odds, 0).paths_within(0, spare)
  } by {
    copies_keep_paths(self, diagram, history, odds, 0, 0)
  }

  diagram
}

fn visit_layer(layer: [Node], visits: [Visit], bolts_left: Size) -> (List<Node>, List<Visit>) {
  claim result.0.size == visits.size
    and is_right_copy(layer, bolts_left, result.0, visits, result.1)

  var copied = List<Node>(), next = Numbering<Visit> {}
  for visit in visits {
    if_sound = next.index_of(visit.next(layer, false, bolts_left))
    if_weak = next.index_of(visit.next(layer, true, bolts_left))
    copied.push(Node { if_sound, if_weak })
  }

  (copied, next.states)
}

// Having more to spare than there are bolts left makes no difference.
fn Visit.next(self, layer: [Node], is_weak: Bool, bolts_left: Size) -> Visit? {
  spare = try Size.of(@spare - Int(is_weak))
  Visit { node: try layer[@node].next(is_weak), spare: min(spare, bolts_left) }
}

// Gives each different state an index.
type Numbering<T: Key + Copy> { states: List<T> = [], indexes: Map<T, Size> = Map() }
  claim every state, index in @indexes { index < @states.size and @states[index] == state }

fn Numbering.index_of(edit self, take state: T?) -> Size? {
  claim (old @states).is_prefix_of(@states) and stands_for(@states, result, old state)

  found = try state
  if @indexes.get(found) is some(known) { return known }
  index = @states.size
  @indexes[found] = index
  @states.push(found)
  index
}
