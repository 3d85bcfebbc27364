// Why the paths that are within the limit weigh what the safe patterns do.
part of safe_paths

// The odds give no weight to anything that a finding rules out.
pub spec fn heeds_findings(ring: Ring, odds: [Odds]) -> Bool {
  odds.size == ring.bolts.size and every at, bolt in ring.bolts {
    (bolt.may_be(true) or odds[at].yes == 0) and (bolt.may_be(false) or odds[at].no == 0)
  }
}

// For any such odds, the paths weigh what the safe patterns that start with `decided` do, all
// together and by count.
pub spec fn SafePaths.continues(self, ring: Ring, decided: [Bool]) -> Bool {
  every odds: [Odds] {
    every weak: Int? {
      if heeds_findings(ring, odds) and fits(ring, decided) {
        @weight(odds[decided.size..], weak) == safe_weight(ring.rules, odds, decided, weak)
      }
    }
  }
}

// No node has gone, changed its threats or come to have less to spare.
spec fn only_grew(before: [Leeway], after: [Leeway]) -> Bool {
  before.size <= after.size and every node, left in before {
    after[node].threats == left.threats and after[node].spare >= left.spare
  }
}

// The node has this leeway's threats, and at least as much to spare. Or else they're both none.
spec fn serves(leeways: [Leeway], node: Size?, leeway: Leeway?) -> Bool {
  index = node else return leeway is none
  leeway is some(left)
    and index < leeways.size
    and leeways[index].threats == left.threats
    and leeways[index].spare >= left.spare
}

// Like `Leeway.leads_to`, but the node may have more to spare than this edge leaves.
spec fn is_right_edge(
  ring: Ring,
  at: Int,
  left: Leeway,
  is_weak: Bool,
  next: [Leeway],
  node: Size?,
) -> Bool {
  index = node else return left.leads_to(ring, at, is_weak, none)
  index < next.size
    and follows(ring, left.threats, at, is_weak, next[index].threats)
    and next[index].spare >= left.spare - Int(is_weak)
}

spec fn is_right_layer(
  ring: Ring,
  at: Int,
  layer: [Node],
  leeways: [Leeway],
  next: [Leeway],
) -> Bool {
  layer.size <= leeways.size and every index, node in layer {
    is_right_edge(ring, at, leeways[index], false, next, node.if_sound)
      and is_right_edge(ring, at, leeways[index], true, next, node.if_weak)
  }
}

// `history` has the leeway at each node, by layer.
spec fn are_right_layers(
  ring: Ring,
  start: Int,
  layers: [List<Node>],
  history: [List<Leeway>],
) -> Bool {
  history.size == layers.size + 1 and every depth, layer in layers {
    layer.size == history[depth].size
      and is_right_layer(ring, start + depth, layer, history[depth], history[depth + 1])
  }
}

proof fn right_layers_continue(
  ring: Ring,
  paths: SafePaths,
  history: [List<Leeway>],
  decided: [Bool],
) {
  require paths.bolt_count() == ring.bolts.size - decided.size,
    are_right_layers(ring, decided.size, paths.diagram.layers, history)
  require history[0].size == 1, is_left_by(history[0][0], ring, decided)
  require paths.spare == spare_after(ring, decided)
  claim paths.continues(ring, decided)

  prove every odds: [Odds] {
    every weak: Int? {
      if heeds_findings(ring, odds) and fits(ring, decided) {
        paths.weight(odds[decided.size..], weak) == safe_weight(ring.rules, odds, decided, weak)
      }
    }
  } by {
    paths_are_safe_patterns(ring, paths.diagram, history, odds, decided.size, decided, 0, weak)
  }
}

proof fn paths_are_safe_patterns(
  ring: Ring,
  diagram: Diagram,
  history: [List<Leeway>],
  odds: [Odds],
  start: Int,
  decided: [Bool],
  node: Size?,
  weak: Int?,
) {
  require heeds_findings(ring, odds), fits(ring, decided), 0 <= start <= decided.size
  require diagram.layers.size == odds.size - start,
    are_right_layers(ring, start, diagram.layers, history)
  require if node is some(index) {
    history[decided.size - start].get(index) is some(left)
      and summarizes(ring, left.threats, decided)
      and left.spare >= spare_after(ring, decided)
  } else {
    summarizes(ring, none, decided)
  }

  decreases odds.size - decided.size
  claim diagram.level(odds[start..], decided.size - start)
      .allowed_paths(node, weak, spare_after(ring, decided))
    == safe_weight(ring.rules, odds, decided, weak)

  depth = decided.size - start
  if spare_after(ring, decided) < 0 {
    nothing_safe_follows(ring, odds, decided, weak)
  } else if node is some(index) {
    if decided.size < odds.size {
      here = diagram.layers[depth][index]
      if ring.bolts[decided.size].may_be(false) {
        paths_are_safe_patterns(
          ring,
          diagram,
          history,
          odds,
          start,
          decided + [false],
          here.if_sound,
          weak,
        )
      }

      if ring.bolts[decided.size].may_be(true) {
        paths_are_safe_patterns(
          ring,
          diagram,
          history,
          odds,
          start,
          decided + [true],
          here.if_weak,
          one_fewer(weak),
        )
      }
    }
  }
}

pub proof fn nothing_safe_follows(ring: Ring, odds: [Odds], decided: [Bool], weak: Int?) {
  require summarizes(ring, none, decided), heeds_findings(ring, odds), fits(ring, decided)
  decreases odds.size - decided.size
  claim safe_weight(ring.rules, odds, decided, weak) == 0

  if ring.bolts.get(decided.size) is some(next) {
    if next.may_be(false) { nothing_safe_follows(ring, odds, decided + [false], weak) }
    if next.may_be(true) {
      nothing_safe_follows(ring, odds, decided + [true], one_fewer(weak))
    }
  }
}
