// The terms in which the passes over a diagram are proved.
part of weights

spec fn are_weights_of(weights: [Nat], level: Level) -> Bool {
  every node, weight in weights { weight.value() == level.paths(node, none) }
}

pub spec fn value_at(weights: [Nat], weak: Int) -> Int {
  if weights.get(weak) is some(weight) { weight.value() } else { 0 }
}

spec fn are_weights_by_count(weights: [List<Nat>], level: Level, most: Int) -> Bool {
  every node, of_node in weights {
    of_node.size <= most + 1
      and every weak in 0..=most { value_at(of_node, weak) == level.paths(node, weak) }
  }
}

pub spec fn is_blend(
  blended: [Nat],
  odds: Odds,
  if_sound: [Nat],
  if_weak: [Nat],
  weak: Int,
) -> Bool {
  value_at(blended, weak)
    == odds.no * value_at(if_sound, weak) + odds.yes * value_at(if_weak, weak - 1)
}

pub spec fn outcome(diagram: Diagram, odds: [Odds], at: Int, is_weak: Bool) -> Int {
  diagram.level(after_finding(odds, at, is_weak), 0).paths(0, none)
}

pub spec fn are_outcomes_of(outcomes: [Outcomes], diagram: Diagram, odds: [Odds]) -> Bool {
  every at, pair in outcomes {
    pair.value(false) == outcome(diagram, odds, at, false)
      and pair.value(true) == outcome(diagram, odds, at, true)
  }
}

pub spec fn are_blended_outcomes(
  blended: [Outcomes],
  odds: Odds,
  next: Odds,
  if_sound: [Outcomes],
  if_weak: [Outcomes],
) -> Bool {
  blended.size == if_sound.size + 1
    and if_sound.size == if_weak.size > 0
    and blended[0].value(false)
      == next.no * if_sound[0].value(false) + next.yes * if_sound[0].value(true)
    and blended[0].value(true)
      == next.no * if_weak[0].value(false) + next.yes * if_weak[0].value(true)
    and every at in 1..blended.size {
      every is_weak: Bool {
        blended[at].value(is_weak)
          == odds.no * if_sound[at - 1].value(is_weak) + odds.yes * if_weak[at - 1].value(is_weak)
      }
    }
}

// The weight of the paths through a level's first `count` nodes, given the weight above each.
spec fn via_nodes(above: [Nat], level: Level, count: Size) -> Int {
  claim if (every weight in above { weight.value() == 0 }) { result == 0 }

  if count == 0 { return 0 }
  via_nodes(above, level, count - 1) + value_at(above, count - 1) * level.paths(count - 1, none)
}

// The same for the paths that leave those nodes by one kind of edge, without that edge's factor.
spec fn via_edges(layer: [Node], above: [Nat], below: Level, is_weak: Bool, count: Size) -> Int {
  last = layer.get(count - 1) else return 0
  via_edges(layer, above, below, is_weak, count - 1)
    + value_at(above, count - 1) * below.paths(last.next(is_weak), none)
}

// `above` serves for a finding about any bolt from `depth` on, since it only covers earlier ones.
spec fn leads_down_to(above: [Nat], diagram: Diagram, odds: [Odds], depth: Int) -> Bool {
  every at in depth..odds.size {
    every is_weak: Bool {
      outcome(diagram, odds, at, is_weak)
        == via_nodes(above, diagram.level(after_finding(odds, at, is_weak), depth), above.size)
    }
  }
}

spec fn is_passed_down(
  reached: [Nat],
  layer: [Node],
  above: [Nat],
  odds: Odds,
  count: Size,
) -> Bool {
  every below: Level {
    via_nodes(reached, below, reached.size)
      == odds.no * via_edges(layer, above, below, false, count)
        + odds.yes * via_edges(layer, above, below, true, count)
  }
}

proof fn one_node_gains(before: [Nat], after: [Nat], level: Level, node: Size, count: Size) {
  require before.size == after.size,
    every other in 0..after.size { other == node or after[other] == before[other] }

  spec gain = if node < count { value_at(after, node) - value_at(before, node) } else { 0 }
  claim via_nodes(after, level, count)
    == via_nodes(before, level, count) + gain * level.paths(node, none)

  if count > 0 { one_node_gains(before, after, level, node, count - 1) }
}

proof fn nodes_lead_to_edges(
  above: [Nat],
  diagram: Diagram,
  odds: [Odds],
  depth: Size,
  count: Size,
) {
  require odds.size == diagram.layers.size, depth < odds.size, count <= diagram.layers[depth].size

  spec below = diagram.level(odds, depth + 1)
  claim via_nodes(above, diagram.level(odds, depth), count)
    == odds[depth].no * via_edges(diagram.layers[depth], above, below, false, count)
      + odds[depth].yes * via_edges(diagram.layers[depth], above, below, true, count)

  if count > 0 { nodes_lead_to_edges(above, diagram, odds, depth, count - 1) }
}

proof fn odds_above_are_ignored(
  diagram: Diagram,
  odds: [Odds],
  at: Int,
  is_weak: Bool,
  depth: Int,
  node: Size?,
) {
  require at < depth
  decreases diagram.layers.size - depth
  claim diagram.level(after_finding(odds, at, is_weak), depth).paths(node, none)
    == diagram.level(odds, depth).paths(node, none)

  if node is some(index)
      and diagram.layers.get(depth) is some(layer)
      and layer.get(index) is some(here) {
    odds_above_are_ignored(diagram, odds, at, is_weak, depth + 1, here.if_sound)
    odds_above_are_ignored(diagram, odds, at, is_weak, depth + 1, here.if_weak)
  }
}

proof fn a_finding_picks_edges(
  above: [Nat],
  diagram: Diagram,
  odds: [Odds],
  depth: Size,
  is_weak: Bool,
  count: Size,
) {
  require odds.size == diagram.layers.size, depth < odds.size, count <= diagram.layers[depth].size
  claim via_nodes(above, diagram.level(after_finding(odds, depth, is_weak), depth), count)
    == via_edges(diagram.layers[depth], above, diagram.level(odds, depth + 1), is_weak, count)

  if count > 0 {
    a_finding_picks_edges(above, diagram, odds, depth, is_weak, count - 1)
    odds_above_are_ignored(
      diagram,
      odds,
      depth,
      is_weak,
      depth + 1,
      diagram.layers[depth][count - 1].next(is_weak),
    )
  }
}

proof fn outcome_passes_through(
  above: [Nat],
  diagram: Diagram,
  odds: [Odds],
  depth: Size,
  is_weak: Bool,
) {
  require odds.size == diagram.layers.size,
    depth < odds.size,
    above.size == diagram.layers[depth].size
  require leads_down_to(above, diagram, odds, depth)
  claim outcome(diagram, odds, depth, is_weak)
    == via_edges(diagram.layers[depth], above, diagram.level(odds, depth + 1), is_weak, above.size)

  a_finding_picks_edges(above, diagram, odds, depth, is_weak, above.size)
}

proof fn leads_further_down(
  above: [Nat],
  reached: [Nat],
  diagram: Diagram,
  odds: [Odds],
  depth: Size,
) {
  require odds.size == diagram.layers.size,
    depth < odds.size,
    above.size == diagram.layers[depth].size
  require leads_down_to(above, diagram, odds, depth)
  require is_passed_down(reached, diagram.layers[depth], above, odds[depth], above.size)
  claim leads_down_to(reached, diagram, odds, depth + 1)

  prove every at in depth + 1..odds.size {
    every is_weak: Bool {
      outcome(diagram, odds, at, is_weak) == via_nodes(
        reached,
        diagram.level(after_finding(odds, at, is_weak), depth + 1),
        reached.size,
      )
    }
  } by {
    nodes_lead_to_edges(above, diagram, after_finding(odds, at, is_weak), depth, above.size)
  }
}
