import ./outlines { Recipe, column, pane, row }
import ./sample

test "the report names each change, from wide to narrow" {
  expect text(sample.dashboard(), 36) == """
    Breakpoints of "Dashboard" at a height of 36

    111 and up    Nothing is folded.
    98 to 110     Row "Hosts" folds: CPU, Memory, Disk
    71 to 97      Row "Charts" folds: Traffic, Latency
    42 to 70      Row "Dashboard" folds: Main, Side
    1 to 41       Too small. The panes need at least 42×14.

    """
}

test "it includes what folds for height, and says if no width will do" {
  root = column("C", [pane("a", 3, 3), pane("b", 3, 3)])
  expect text(root, 5).contains("5 and up      Column \"C\" folds: a, b\n1 to 4 ")
  expect text(root, 4).ends_with("\n\nAny width     Too small. The panes need at least 5×5.\n")
}

test "it says when a split opens again" {
  root = row("R", [row("A", [pane("a", 1, 1), pane("b", 1, 1)]), pane("c", 9, 1, 5)])
  expect text(root, 9)
    .contains("11 to 12      Row \"R\" folds: A, c\n              Row \"A\" opens again.")
}

test "the bands match the preview at every width" (recipe: Recipe, rows: u8) {
  root = recipe.build()
  height = 4 + rows % 16
  found = bands(root, height)
  for width in 1..120 {
    expected = folding.folds_for(root, Screen { width, height })
    expect found.first_where(band => band.from <= width)?.folds == expected
  }

  for at in 1..found.size {
    expect found[at].from < found[at - 1].from and found[at].folds != found[at - 1].folds
  }
}
