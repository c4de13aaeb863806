import ./outlines { column, id, pane, row }

fn nested() -> Node {
  row("R", [pane("a", 1, 1, 2), column("C", [pane("b", 1, 1, 7), pane("c", 1, 1, 3)])])
}

test "a group is as important as its most important pane" { expect nested().importance() == 7 }

test "a node holds itself and all that's inside it" {
  expect nested().holds(id(each("R", "a", "C", "c")))
  expect not nested().holds(id("z"))
}

test "rows go from top to bottom, and so does the numbering" {
  var root = nested(), next = 10
  root.renumber(edit next)
  expect root.rows().map(line => "{line.node.id} {line.node.name} {line.depth}")
    == ["10 R 0", "11 a 1", "12 C 1", "13 b 2", "14 c 2"]
}
