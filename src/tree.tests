import ./outlines { column, id, pane, row }

fn nested() -> Node {
  row("R", [pane("a", 1, 1, 2), column("C", [pane("b", 1, 1, 7), pane("c", 1, 1, 3)])])
}

test "a group is as important as its most important pane" { expect nested().importance() == 7 }

test "a node holds itself and all that's inside it" {
  expect nested().holds(id(each("R", "a", "C", "c")))
  expect not nested().holds(id("z"))
}
