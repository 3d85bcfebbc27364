// Why `within` keeps just the paths that have few enough weak bolts.
part of diagram

// The weight of the paths from a node to the bottom that have at most `spare` weak bolts.
pub spec fn Level.paths_within(self, node: Size?, spare: Int) -> Int {
  decreases @layers.size - @depth

  index = node else return 0
  if spare < 0 { return 0 }
  layer = @layers.get(@depth) else return 1
  here = layer.get(index) else return 0
  odds = @odds.get(@depth) else return 0
  below = Level { ..self, depth: @depth + 1 }
  odds.no * below.paths_within(here.if_sound, spare)
    + odds.yes * below.paths_within(here.if_weak, spare - 1)
}

// Like `paths`, without those that have more than `spare` weak bolts.
pub spec fn Level.allowed_paths(self, node: Size?, weak: Int?, spare: Int) -> Int {
  count = weak else return @paths_within(node, spare)
  if count <= spare { @paths(node, count) } else { 0 }
}

proof fn enough_to_spare(level: Level, node: Size?, spare: Int) {
  require 0 <= level.layers.size - level.depth <= spare
  decreases level.layers.size - level.depth
  claim level.paths_within(node, spare) == level.paths(node, none)

  if node is some(index)
      and level.layers.get(level.depth) is some(layer)
      and layer.get(index) is some(here) {
    below = Level { ..level, depth: level.depth + 1 }
    enough_to_spare(below, here.if_sound, spare)
    enough_to_spare(below, here.if_weak, spare - 1)
  }
}

// `node` is the index of `visit` among `visits`, or they're both none.
spec fn stands_for(visits: [Visit], node: Size?, visit: Visit?) -> Bool {
  if node is some(index) { index < visits.size and visit == visits[index] } else { visit is none }
}

// `edge` is the index among `next` of the visit that follows this one, or none if there isn't one.
spec fn Visit.leads_to(
  self,
  layer: [Node],
  is_weak: Bool,
  bolts_left: Int,
  next: [Visit],
  edge: Size?,
) -> Bool {
  here = layer.get(@node) else return false
  node = here.next(is_weak) else return edge is none
  spare = @spare - Int(is_weak)
  if spare < 0 { return edge is none }
  edge is some(index)
    and index < next.size
    and next[index].node == node
    and next[index].spare == min(spare, bolts_left)
}

spec fn is_right_copy(
  layer: [Node],
  bolts_left: Int,
  copied: [Node],
  visits: [Visit],
  next: [Visit],
) -> Bool {
  copied.size <= visits.size and every index, node in copied {
    visits[index].leads_to(layer, false, bolts_left, next, node.if_sound)
      and visits[index].leads_to(layer, true, bolts_left, next, node.if_weak)
  }
}

// `history` has the visit at each node of the copies, by layer.
spec fn are_right_copies(
  layers: [List<Node>],
  copies: [List<Node>],
  history: [List<Visit>],
) -> Bool {
  copies.size <= layers.size and history.size == copies.size + 1 and every depth, copied in copies {
    copied.size == history[depth].size
      and is_right_copy(
        layers[depth],
        layers.size - depth - 1,
        copied,
        history[depth],
        history[depth + 1],
      )
  }
}

proof fn copies_keep_paths(
  original: Diagram,
  kept: Diagram,
  history: [List<Visit>],
  odds: [Odds],
  depth: Size,
  index: Size,
) {
  require kept.layers.size == original.layers.size,
    are_right_copies(original.layers, kept.layers, history)
  require depth <= kept.layers.size, index < history[depth].size
  decreases kept.layers.size - depth

  spec visit = history[depth][index]
  claim kept.level(odds, depth).paths(index, none)
    == original.level(odds, depth).paths_within(visit.node, visit.spare)

  if depth < kept.layers.size {
    copied = kept.layers[depth][index]
    here = original.layers[depth][visit.node]
    below = original.level(odds, depth + 1)

    // Each edge leads to a visit whose spare was cut to the bolts that are left, which is harmless.
    if copied.if_sound is some(next) {
      copies_keep_paths(original, kept, history, odds, depth + 1, next)
      spare_beyond_the_end(below, here.if_sound, visit.spare)
    }

    if copied.if_weak is some(next) {
      copies_keep_paths(original, kept, history, odds, depth + 1, next)
      spare_beyond_the_end(below, here.if_weak, visit.spare - 1)
    }
  }
}

proof fn spare_beyond_the_end(level: Level, node: Size?, spare: Int) {
  require level.depth <= level.layers.size

  spec bolts_left = level.layers.size - level.depth
  claim level.paths_within(node, min(spare, bolts_left)) == level.paths_within(node, spare)

  // Both sides then count every path.
  if spare > bolts_left {
    enough_to_spare(level, node, spare)
    enough_to_spare(level, node, bolts_left)
  }
}
