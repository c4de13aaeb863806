import ./outlines { Recipe }

test "the bands match the preview at every width" (recipe: Recipe, rows: u8) {
  root = recipe.build()
  height = 4 + rows % 16
  found = bands(root, height)
  for width in 1..120 {
    expected = folding.folds_for(root, Extent { width, height })
    expect found.first_where(band => band.from <= width)?.folds == expected
  }

  for at in 1..found.size {
    expect found[at].from < found[at - 1].from and found[at].folds != found[at - 1].folds
  }
}
