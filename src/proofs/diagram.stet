// What a diagram's paths weigh.
part of diagram

// One layer of a diagram, with the odds for each layer's bolt.
pub spec data Level { layers: List<List<Node>>, odds: List<Odds>, depth: Int }

pub spec fn Diagram.level(self, odds: [Odds], depth: Int) -> Level {
  Level { layers: @layers, odds, depth }
}

// The weight of the paths from a node to the bottom that have this many weak bolts, or any number.
pub spec fn Level.paths(self, node: Size?, weak: Int?) -> Int {
  decreases @layers.size - @depth
  claim if weak is some(count) and count < 0 { result == 0 }

  index = node else return 0
  layer = @layers.get(@depth) else return Int(weak is none or weak == 0)
  here = layer.get(index) else return 0
  odds = @odds.get(@depth) else return 0
  below = Level { ..self, depth: @depth + 1 }
  odds.no * below.paths(here.if_sound, weak) + odds.yes * below.paths(here.if_weak, one_fewer(weak))
}
