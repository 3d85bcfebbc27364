// A decision diagram of the *safe* patterns, which are those that break no rule. It has a layer for
// each bolt, and one path from top to bottom for each safe pattern that fits the findings. Patterns
// that leave the same threats share a node, so it has far fewer nodes than there are patterns.
part proofs/diagram

import ./meaning { Odds, one_fewer, safe_weight, safe_weight_splits }
import ./ring { Ring }
import ./threats { Threat, after_bolt, fits, follows, summarizes }

// The node that comes next, as an index in the layer below. It's none if a rule is broken or a
// finding is contradicted.
pub data Node { if_sound: Size?, if_weak: Size? }

pub fn Node.next(self, is_weak: Bool) -> Size? {
  if is_weak { @if_weak } else { @if_sound }
}

// Every path starts at the first layer's only node, and leaves the last layer for an index of 0.
pub data Diagram { layers: List<List<Node>> }

// Builds the diagram for the bolts from `start` up, given the threats that the earlier ones left.
pub fn Diagram.new(ring: Ring, start: Int, threats: [Threat]) -> Diagram {
  require 0 <= start <= ring.bolts.size
  claim result.layers.size == ring.bolts.size - start
  claim every decided: [Bool] {
    if decided.size == start and summarizes(ring, threats, decided) {
      result.continues(ring, decided)
    }
  }

  var layers = List<List<Node>>(), states: List<List<Threat>> = [threats]
  spec var history: List<List<List<Threat>>> = [states]
  for at in start..ring.bolts.size {
    invariant layers.size == at - start and are_right_layers(ring, start, layers, history)
    invariant history[layers.size] == states and history[0].size == 1 and history[0][0] == threats

    (layer, next_states) = build_layer(ring, at, states)
    layers.push(layer)
    states = next_states
    spec history = history + [states]
  }

  diagram = Diagram { layers }
  prove every decided: [Bool] {
    if decided.size == start and summarizes(ring, threats, decided) {
      diagram.continues(ring, decided)
    }
  } by {
    right_layers_continue(ring, diagram, history, decided)
  }

  diagram
}

// Takes the threats at each node of a layer. Returns the layer, and the same for the next one.
fn build_layer(ring: Ring, at: Int, states: [List<Threat>]) -> (List<Node>, List<List<Threat>>) {
  require 0 <= at < ring.bolts.size
  claim result.0.size == states.size and is_right_layer(ring, at, result.0, states, result.1)

  var layer = List<Node>(), next = Numbering {}
  for index, state in states {
    invariant layer.size == index and is_right_layer(ring, at, layer, states, next.states)

    if_sound = next.index_of(after_bolt(ring, state, at, false))
    if_weak = next.index_of(after_bolt(ring, state, at, true))
    layer.push(Node { if_sound, if_weak })
  }

  (layer, next.states)
}

// Gives each different list of threats an index.
type Numbering { states: List<List<Threat>> = [], indexes: Map<List<Threat>, Size> = Map() }
  claim every state, index in @indexes { index < @states.size and @states[index] == state }

fn Numbering.index_of(edit self, take state: List<Threat>?) -> Size? {
  claim (old @states).is_prefix_of(@states) and stands_for(@states, result, old state)

  threats = try state
  if @indexes.get(threats) is some(known) { return known }
  index = @states.size
  @indexes[threats] = index
  @states.push(threats)
  index
}
