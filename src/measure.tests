import ./outlines { column, id, pane, row, tabs }

fn smallest(root: Node, folded: [Str] = []) -> (Int, Int) {
  folds = Set.of(folded.map(name => id(name)))
  (screen_needed(root, :width, folds), screen_needed(root, :height, folds))
}

fn pair() -> List<Node> { [pane("a", 10, 3), pane("b", 20, 5)] }

test "a pane needs its minimum and a border all round" {
  expect smallest(pane("a", 10, 3)) == (12, 5)
}

test "the parts of a split share the border between them" {
  expect smallest(row("R", pair())) == (33, 7)
  expect smallest(column("C", pair())) == (22, 11)
}

test "tabs, and a folded split, need as much as their largest pane" {
  expect smallest(tabs("T", pair())) == (22, 7)
  expect smallest(row("R", pair()), ["R"]) == (22, 7)
  expect smallest(column("C", pair()), ["C"]) == (22, 7)
}

test "tabs above a split take a line, until it folds" {
  root = tabs("T", [row("R", pair()), pane("c", 1, 1)])
  expect smallest(root) == (33, 8)
  expect smallest(root, ["R"]) == (22, 7)
}
