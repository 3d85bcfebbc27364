import ./model { Sketch }
import ./ring { Rule }

fn Diagram.has_path(self, pattern: [Bool]) -> Bool {
  var node = 0
  for at, is_weak in pattern { node = @layers[at][node].next(is_weak) else return false }
  expect node == 0
  true
}

fn safe_diagram(ring: Ring) -> Diagram {
  paths = SafePaths(ring, 0, leeway.at_first(ring))
  paths.diagram.within(paths.spare)
}

fn expect_a_path_for_each_safe_pattern(size: Int, rules: [Rule]) {
  diagram = safe_diagram(model.even_ring(size, rules))
  for pattern in model.all_patterns(size) {
    expect diagram.has_path(pattern) == not model.has_cluster(rules, pattern)
  }
}

test "the paths are the safe patterns, for every rule on every small ring" {
  for size in 1..=model.max_bolts {
    for rule in model.all_rules(size) { expect_a_path_for_each_safe_pattern(size, [rule]) }
  }
}

test "the paths are the safe patterns, for every pair of rules on seven bolts" {
  rules = model.all_rules(7)
  for index, first in rules {
    for second in rules[..=index] { expect_a_path_for_each_safe_pattern(7, [first, second]) }
  }
}

test "no path is spent on a pattern that the findings rule out" (sketch: Sketch) {
  ring = sketch.ring()
  diagram = safe_diagram(ring)
  safe = Set.of(model.fitting_patterns(ring).filter(fit => not model.has_cluster(ring.rules, fit)))
  for pattern in model.all_patterns(ring.bolts.size) {
    expect diagram.has_path(pattern) == safe.has(pattern)
  }
}

test "a longer ring's layers are no wider" {
  diagram = safe_diagram(model.even_ring(each(24, 100), [Rule { weak: 3, width: 7 }]))
  expect diagram.layers.map(layer => layer.size).max() == 21 * 21
}

// Whichever bolts are weak, no eight in a row can have five.
test "no node is spent on a window that the findings ahead keep from being filled" {
  ring = model.even_ring(24, [Rule { weak: 5, width: 8 }])
  bolts = List.filled_by(24, at => if at % 2 == 0 { ring.bolts[at] } else { :found_sound })
  expect safe_diagram(Ring { ..ring, bolts }).layers.all(layer => layer.size == 1)
}

test "no node is spent on a window that the findings ahead are sure to fill" {
  ring = model.even_ring(24, [Rule { weak: 3, width: 8 }])
  bolts = ring.bolts[..21] + List.filled(3, :found_weak)
  expect safe_diagram(Ring { ..ring, bolts }).layers[1..].all(layer => layer.is_empty())
}

fn widths(ring: Ring) -> List<Int> {
  SafePaths(ring, 0, leeway.at_first(ring)).diagram.layers.map(layer => layer.size)
}

test "a limit on the total makes no layer wider" (sketch: Sketch, pick: u8) {
  ring = sketch.ring()
  size = ring.bolts.size
  total = Rule { weak: Int(pick) % size + 1, width: size }
  without_limit = widths(ring)
  for depth, width in widths(Ring { ..ring, rules: ring.rules + [total] }) {
    expect width <= without_limit[depth]
  }
}

// Without the limit, its layers would have millions of nodes.
test "a low limit on the total saves work on the other rules" {
  rules = [Rule { weak: 6, width: 16 }, Rule { weak: 3, width: 48 }]
  expect widths(model.even_ring(48, rules)).all(width => width < 1000)
}
