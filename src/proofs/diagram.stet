// Why a diagram's paths weigh what the safe patterns do.
part of diagram

// One layer of a diagram, with the odds for each layer's bolt.
pub spec data Level { layers: List<List<Node>>, odds: List<Odds>, depth: Int }

pub spec fn Diagram.level(self, odds: [Odds], depth: Int) -> Level {
  Level { layers: @layers, odds, depth }
}

// The weight of the paths from a node to the bottom that have this many weak bolts, or any number.
pub spec fn Level.paths(self, node: Size?, weak: Int?) -> Int {
  decreases @layers.size - @depth
  claim if weak is some(count) and count < 0 { result == 0 }

  index = node else return 0
  layer = @layers.get(@depth) else return Int(weak is none or weak == 0)
  here = layer.get(index) else return 0
  odds = @odds.get(@depth) else return 0
  below = Level { ..self, depth: @depth + 1 }
  odds.no * below.paths(here.if_sound, weak) + odds.yes * below.paths(here.if_weak, one_fewer(weak))
}

// The odds give no weight to anything that a finding rules out.
pub spec fn heeds_findings(ring: Ring, odds: [Odds]) -> Bool {
  odds.size == ring.bolts.size and every at, bolt in ring.bolts {
    (bolt.may_be(true) or odds[at].yes == 0) and (bolt.may_be(false) or odds[at].no == 0)
  }
}

// For any such odds, the paths weigh what the safe patterns that start with `decided` do.
pub spec fn Diagram.continues(self, ring: Ring, decided: [Bool]) -> Bool {
  every odds: [Odds] {
    if heeds_findings(ring, odds) and fits(ring, decided) {
      @level(odds[decided.size..], 0).paths(0, none) == safe_weight(ring.rules, odds, decided, none)
    }
  }
}

// The same for the paths that are within the limit on the total, all together and by count.
pub spec fn Diagram.continues_within(self, ring: Ring, decided: [Bool]) -> Bool {
  every odds: [Odds] {
    every weak: Int? {
      if heeds_findings(ring, odds) and fits(ring, decided) {
        @level(odds[decided.size..], 0).allowed_paths(0, weak, spare_after(ring, decided))
          == safe_weight(ring.rules, odds, decided, weak)
      }
    }
  }
}

// Like `paths`, without those that have more than `spare` weak bolts.
pub spec fn Level.allowed_paths(self, node: Size?, weak: Int?, spare: Int) -> Int {
  count = weak else return @paths_within(node, spare)
  if count <= spare { @paths(node, count) } else { 0 }
}

// `node` is the index of `state` among `states`, or they're both none.
spec fn stands_for<T: Exact>(states: [T], node: Size?, state: T?) -> Bool {
  if node is some(index) { index < states.size and state == states[index] } else { state is none }
}

// No node has gone, changed its threats or come to have less to spare.
spec fn only_grew(before: [Leeway], after: [Leeway]) -> Bool {
  before.size <= after.size and every node, left in before {
    after[node].threats == left.threats and after[node].spare >= left.spare
  }
}

// The node has this leeway's threats, and at least as much to spare. Or else they're both none.
spec fn serves(leeways: [Leeway], node: Size?, leeway: Leeway?) -> Bool {
  index = node else return leeway is none
  leeway is some(left)
    and index < leeways.size
    and leeways[index].threats == left.threats
    and leeways[index].spare >= left.spare
}

// Like `Leeway.leads_to`, but the node may have more to spare than this edge leaves.
spec fn is_right_edge(
  ring: Ring,
  at: Int,
  left: Leeway,
  is_weak: Bool,
  next: [Leeway],
  node: Size?,
) -> Bool {
  index = node else return left.leads_to(ring, at, is_weak, none)
  index < next.size
    and follows(ring, left.threats, at, is_weak, next[index].threats)
    and next[index].spare >= left.spare - Int(is_weak)
}

spec fn is_right_layer(
  ring: Ring,
  at: Int,
  layer: [Node],
  leeways: [Leeway],
  next: [Leeway],
) -> Bool {
  layer.size <= leeways.size and every index, node in layer {
    is_right_edge(ring, at, leeways[index], false, next, node.if_sound)
      and is_right_edge(ring, at, leeways[index], true, next, node.if_weak)
  }
}

// `history` has the leeway at each node, by layer.
spec fn are_right_layers(
  ring: Ring,
  start: Int,
  layers: [List<Node>],
  history: [List<Leeway>],
) -> Bool {
  history.size == layers.size + 1 and every depth, layer in layers {
    layer.size == history[depth].size
      and is_right_layer(ring, start + depth, layer, history[depth], history[depth + 1])
  }
}

proof fn right_layers_continue(
  ring: Ring,
  diagram: Diagram,
  history: [List<Leeway>],
  decided: [Bool],
) {
  require diagram.layers.size == ring.bolts.size - decided.size,
    are_right_layers(ring, decided.size, diagram.layers, history)
  require history[0].size == 1, is_left_by(history[0][0], ring, decided)
  claim diagram.continues_within(ring, decided)

  prove every odds: [Odds] {
    every weak: Int? {
      if heeds_findings(ring, odds) and fits(ring, decided) {
        diagram.level(odds[decided.size..], 0).allowed_paths(0, weak, spare_after(ring, decided))
          == safe_weight(ring.rules, odds, decided, weak)
      }
    }
  } by {
    paths_are_safe_patterns(ring, diagram, history, odds, decided.size, decided, 0, weak)
  }
}

proof fn paths_are_safe_patterns(
  ring: Ring,
  diagram: Diagram,
  history: [List<Leeway>],
  odds: [Odds],
  start: Int,
  decided: [Bool],
  node: Size?,
  weak: Int?,
) {
  require heeds_findings(ring, odds), fits(ring, decided), 0 <= start <= decided.size
  require diagram.layers.size == odds.size - start,
    are_right_layers(ring, start, diagram.layers, history)
  require if node is some(index) {
    history[decided.size - start].get(index) is some(left)
      and summarizes(ring, left.threats, decided)
      and left.spare >= spare_after(ring, decided)
  } else {
    summarizes(ring, none, decided)
  }

  decreases odds.size - decided.size
  claim diagram.level(odds[start..], decided.size - start)
      .allowed_paths(node, weak, spare_after(ring, decided))
    == safe_weight(ring.rules, odds, decided, weak)

  depth = decided.size - start
  if spare_after(ring, decided) < 0 {
    nothing_safe_follows(ring, odds, decided, weak)
  } else if node is some(index) {
    if decided.size < odds.size {
      here = diagram.layers[depth][index]
      if ring.bolts[decided.size].may_be(false) {
        paths_are_safe_patterns(
          ring,
          diagram,
          history,
          odds,
          start,
          decided + [false],
          here.if_sound,
          weak,
        )
      }

      if ring.bolts[decided.size].may_be(true) {
        paths_are_safe_patterns(
          ring,
          diagram,
          history,
          odds,
          start,
          decided + [true],
          here.if_weak,
          one_fewer(weak),
        )
      }
    }
  }
}

pub proof fn nothing_safe_follows(ring: Ring, odds: [Odds], decided: [Bool], weak: Int?) {
  require summarizes(ring, none, decided), heeds_findings(ring, odds), fits(ring, decided)
  decreases odds.size - decided.size
  claim safe_weight(ring.rules, odds, decided, weak) == 0

  if ring.bolts.get(decided.size) is some(next) {
    if next.may_be(false) { nothing_safe_follows(ring, odds, decided + [false], weak) }
    if next.may_be(true) {
      nothing_safe_follows(ring, odds, decided + [true], one_fewer(weak))
    }
  }
}
