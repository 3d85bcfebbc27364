// Why a diagram's paths weigh what the safe patterns do.
part of diagram

// One layer of a diagram, with the odds for each layer's bolt.
pub spec data Level { layers: List<List<Node>>, odds: List<Odds>, depth: Int }

pub spec fn Diagram.level(self, odds: [Odds], depth: Int) -> Level {
  Level { layers: @layers, odds, depth }
}

// The weight of the paths from a node to the bottom that have this many weak bolts, or any number.
pub spec fn Level.paths(self, node: Size?, weak: Int?) -> Int {
  decreases @layers.size - @depth
  claim if weak is some(count) and count < 0 { result == 0 }

  index = node else return 0
  layer = @layers.get(@depth) else return Int(weak is none or weak == 0)
  here = layer.get(index) else return 0
  odds = @odds.get(@depth) else return 0
  below = Level { ..self, depth: @depth + 1 }
  odds.no * below.paths(here.if_sound, weak) + odds.yes * below.paths(here.if_weak, one_fewer(weak))
}

// The odds give no weight to anything that a finding rules out.
pub spec fn heeds_findings(ring: Ring, odds: [Odds]) -> Bool {
  odds.size == ring.bolts.size and every at, bolt in ring.bolts {
    (bolt.may_be(true) or odds[at].yes == 0) and (bolt.may_be(false) or odds[at].no == 0)
  }
}

// For any such odds, the paths weigh what the safe patterns that start with `decided` do.
pub spec fn Diagram.continues(self, ring: Ring, decided: [Bool]) -> Bool {
  every odds: [Odds] {
    if heeds_findings(ring, odds) and fits(ring, decided) {
      @level(odds[decided.size..], 0).paths(0, none) == safe_weight(ring.rules, odds, decided, none)
    }
  }
}

// The same for the paths that are within the limit on the total, all together and by count.
pub spec fn Diagram.continues_within(self, ring: Ring, decided: [Bool]) -> Bool {
  every odds: [Odds] {
    every weak: Int? {
      if heeds_findings(ring, odds) and fits(ring, decided) {
        @level(odds[decided.size..], 0).allowed_paths(0, weak, spare_after(ring, decided))
          == safe_weight(ring.rules, odds, decided, weak)
      }
    }
  }
}

pub spec fn spare_after(ring: Ring, decided: [Bool]) -> Int {
  ring.allowed_total() - decided.count_of(true)
}

// Like `paths`, without those that have more than `spare` weak bolts.
pub spec fn Level.allowed_paths(self, node: Size?, weak: Int?, spare: Int) -> Int {
  count = weak else return @paths_within(node, spare)
  if count <= spare { @paths(node, count) } else { 0 }
}

// `node` is the index of `state` among `states`, or they're both none.
spec fn stands_for<T: Exact>(states: [T], node: Size?, state: T?) -> Bool {
  if node is some(index) { index < states.size and state == states[index] } else { state is none }
}

spec fn is_right_edge(
  ring: Ring,
  at: Int,
  state: List<Threat>,
  is_weak: Bool,
  next: [List<Threat>],
  node: Size?,
) -> Bool {
  if node is some(index) {
    index < next.size and follows(ring, state, at, is_weak, next[index])
  } else {
    follows(ring, state, at, is_weak, none)
  }
}

spec fn is_right_layer(
  ring: Ring,
  at: Int,
  layer: [Node],
  states: [List<Threat>],
  spares: [Int],
  next: [List<Threat>],
) -> Bool {
  layer.size <= states.size and spares.size == states.size and every index, node in layer {
    is_right_edge(ring, at, states[index], false, next, node.if_sound)
      and if spares[index] > 0 {
        is_right_edge(ring, at, states[index], true, next, node.if_weak)
      } else {
        node.if_weak is none
      }
  }
}

// No edge leads to a node that has less to spare than its own paths do.
spec fn passes_spares(layer: [Node], spares: [Int], below: [Int]) -> Bool {
  layer.size <= spares.size and every index, node in layer {
    (if node.if_sound is some(next) {
      next < below.size and below[next] >= spares[index]
    } else {
      true
    })
      and if node.if_weak is some(next) {
        next < below.size and below[next] >= spares[index] - 1
      } else {
        true
      }
  }
}

// What's known of each node of a layer as it's built.
spec data Front { states: List<List<Threat>>, spares: List<Int> }

spec fn are_right_layers(ring: Ring, start: Int, layers: [List<Node>], history: [Front]) -> Bool {
  history.size == layers.size + 1 and every depth, layer in layers {
    layer.size == history[depth].states.size
      and is_right_layer(
        ring,
        start + depth,
        layer,
        history[depth].states,
        history[depth].spares,
        history[depth + 1].states,
      )
      and passes_spares(layer, history[depth].spares, history[depth + 1].spares)
  }
}

proof fn right_layers_continue(ring: Ring, diagram: Diagram, history: [Front], decided: [Bool]) {
  require diagram.layers.size == ring.bolts.size - decided.size,
    are_right_layers(ring, decided.size, diagram.layers, history)
  require history[0].states.size == 1, summarizes(ring, history[0].states[0], decided)
  require history[0].spares == [spare_after(ring, decided)]
  claim diagram.continues_within(ring, decided)

  prove every odds: [Odds] {
    every weak: Int? {
      if heeds_findings(ring, odds) and fits(ring, decided) {
        diagram.level(odds[decided.size..], 0).allowed_paths(0, weak, spare_after(ring, decided))
          == safe_weight(ring.rules, odds, decided, weak)
      }
    }
  } by {
    paths_are_safe_patterns(ring, diagram, history, odds, decided.size, decided, 0, weak)
  }
}

proof fn paths_are_safe_patterns(
  ring: Ring,
  diagram: Diagram,
  history: [Front],
  odds: [Odds],
  start: Int,
  decided: [Bool],
  node: Size?,
  weak: Int?,
) {
  require heeds_findings(ring, odds), fits(ring, decided), 0 <= start <= decided.size
  require diagram.layers.size == odds.size - start,
    are_right_layers(ring, start, diagram.layers, history)
  require if node is some(index) {
    history[decided.size - start].states.get(index) is some(threats)
      and summarizes(ring, threats, decided)
      and history[decided.size - start].spares.get(index) is some(spare)
      and spare >= spare_after(ring, decided)
  } else {
    summarizes(ring, none, decided)
  }

  decreases odds.size - decided.size
  claim diagram.level(odds[start..], decided.size - start)
      .allowed_paths(node, weak, spare_after(ring, decided))
    == safe_weight(ring.rules, odds, decided, weak)

  depth = decided.size - start
  if spare_after(ring, decided) < 0 {
    nothing_safe_follows(ring, odds, decided, weak)
  } else if node is some(index) {
    if decided.size < odds.size {
      here = diagram.layers[depth][index]
      if ring.bolts[decided.size].may_be(false) {
        paths_are_safe_patterns(
          ring,
          diagram,
          history,
          odds,
          start,
          decided + [false],
          here.if_sound,
          weak,
        )
      }

      if ring.bolts[decided.size].may_be(true) {
        paths_are_safe_patterns(
          ring,
          diagram,
          history,
          odds,
          start,
          decided + [true],
          here.if_weak,
          one_fewer(weak),
        )
      }
    }
  }
}

pub proof fn nothing_safe_follows(ring: Ring, odds: [Odds], decided: [Bool], weak: Int?) {
  require summarizes(ring, none, decided), heeds_findings(ring, odds), fits(ring, decided)
  decreases odds.size - decided.size
  claim safe_weight(ring.rules, odds, decided, weak) == 0

  if ring.bolts.get(decided.size) is some(next) {
    if next.may_be(false) { nothing_safe_follows(ring, odds, decided + [false], weak) }
    if next.may_be(true) {
      nothing_safe_follows(ring, odds, decided + [true], one_fewer(weak))
    }
  }
}
