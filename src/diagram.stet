// A decision diagram is a set of patterns. It has a layer for each bolt, and one path from top to
// bottom for each pattern. Patterns can share nodes, so there may be far fewer nodes than patterns.
// It knows nothing of rings or rules, and safe_paths.stet builds the one for a ring.
part proofs/diagram, proofs/visits

import ./meaning { Odds, one_fewer }

// The node that comes next, as an index in the layer below. It's none if no path goes that way.
pub data Node { if_sound: Size?, if_weak: Size? }

pub fn Node.next(self, is_weak: Bool) -> Size? {
  if is_weak { @if_weak } else { @if_sound }
}

// Every path starts at the first layer's only node, and leaves the last layer for an index of 0.
pub data Diagram { layers: List<List<Node>> }

// A node, as it's reached by the paths that have one number of weak bolts to spare.
data Visit { node: Size, spare: Size }

// Returns a diagram of just the paths that have at most `spare` weak bolts, with a node for each
// visit.
pub fn Diagram.within(take self, spare: Size) -> Diagram {
  claim result.layers.size == (old @layers).size
  claim every odds: [Odds] {
    result.level(odds, 0).paths(0, none) == (old self).level(odds, 0).paths_within(0, spare)
  }

  if spare >= @layers.size {
    prove every odds: [Odds] {
      @level(odds, 0).paths(0, none) == @level(odds, 0).paths_within(0, spare)
    } by {
      enough_to_spare(@level(odds, 0), 0, spare)
    }

    return self
  }

  var layers = List<List<Node>>(), visits: List<Visit> = [Visit { node: 0, spare }]
  spec var history: List<List<Visit>> = [visits]
  for depth, layer in @layers {
    invariant history[depth] == visits and history[0] == [Visit { node: 0, spare }]

    (copied, next_visits) = visit_layer(layer, visits, @layers.size - depth - 1)
    layers.push(copied)
    visits = next_visits
    spec history = history + [visits]
  }

  diagram = Diagram { layers }
  prove every odds: [Odds] {
    diagram.level(odds, 0).paths(0, none) == @level(odds, 0).paths_within(0, spare)
  } by {
    copies_keep_paths(self, diagram, history, odds, 0, 0)
  }

  diagram
}

fn visit_layer(layer: [Node], visits: [Visit], bolts_left: Size) -> (List<Node>, List<Visit>) {
  claim result.0.size == visits.size
    and is_right_copy(layer, bolts_left, result.0, visits, result.1)

  var copied = List<Node>(), next = Numbering {}
  for visit in visits {
    if_sound = next.index_of(visit.next(layer, false, bolts_left))
    if_weak = next.index_of(visit.next(layer, true, bolts_left))
    copied.push(Node { if_sound, if_weak })
  }

  (copied, next.visits)
}

// Having more to spare than there are bolts left makes no difference.
fn Visit.next(self, layer: [Node], is_weak: Bool, bolts_left: Size) -> Visit? {
  spare = try Size.of(@spare - Int(is_weak))
  Visit { node: try layer[@node].next(is_weak), spare: min(spare, bolts_left) }
}

// Gives each different visit an index.
type Numbering { visits: List<Visit> = [], indexes: Map<Visit, Size> = Map() }
  claim every visit, index in @indexes { index < @visits.size and @visits[index] == visit }

fn Numbering.index_of(edit self, visit: Visit?) -> Size? {
  claim (old @visits).is_prefix_of(@visits) and stands_for(@visits, result, visit)

  found = try visit
  if @indexes.get(found) is some(known) { return known }
  index = @visits.size
  @indexes[found] = index
  @visits.push(found)
  index
}
