// A decision diagram of the *safe* patterns, which are those that break no rule. It has a layer for
// each bolt, and one path from top to bottom for each safe pattern. Patterns that leave the same
// threats share a node, so it has far fewer nodes than there are patterns.
import ./ring { Ring }
import ./threats { Threat, after_bolt }

// The node that comes next, as an index in the layer below. It's none if a rule is broken.
pub data Node { if_sound: Size?, if_weak: Size? }

pub fn Node.next(self, is_weak: Bool) -> Size? {
  if is_weak { @if_weak } else { @if_sound }
}

// Every path starts at the first layer's only node, and leaves the last layer for an index of 0.
pub data Diagram { layers: List<List<Node>> }

// Builds the diagram for the bolts from `start` up, given the threats that the earlier ones left.
pub fn Diagram.new(ring: Ring, start: Int, threats: [Threat]) -> Diagram {
  var layers = List<List<Node>>(), states: List<List<Threat>> = [threats]
  for at in start..ring.bolts.size {
    (layer, next_states) = build_layer(ring, at, states)
    layers.push(layer)
    states = next_states
  }

  Diagram { layers }
}

// Takes the threats at each node of a layer. Returns the layer, and the same for the next one.
fn build_layer(ring: Ring, at: Int, states: [List<Threat>]) -> (List<Node>, List<List<Threat>>) {
  var layer = List<Node>(), next = Numbering {}
  for state in states {
    if_sound = next.index_of(after_bolt(ring, state, at, false))
    if_weak = next.index_of(after_bolt(ring, state, at, true))
    layer.push(Node { if_sound, if_weak })
  }

  (layer, next.states)
}

// Gives each different list of threats an index.
type Numbering { states: List<List<Threat>> = [], indexes: Map<List<Threat>, Size> = Map() }

fn Numbering.index_of(edit self, take state: List<Threat>?) -> Size? {
  threats = try state
  if @indexes.get(threats) is some(known) { return known }
  index = @states.size
  @indexes[threats] = index
  @states.push(threats)
  index
}
