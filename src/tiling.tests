import ./outlines { Recipe, all_nodes, all_panes, column, id, pane, row, tabs }

// Describes each tile by its name, corner and size, and then its tabs.
fn tiles(root: Node, width: Int, height: Int, selected: Str = "") -> List<Text> {
  layout = arrange(root, Extent { width, height }, id(selected)) else return []
  layout.tiles.map(tile => {
    Rect { left, top, width: columns, height: rows } = tile.rect
    "{tile.name} {left},{top} {columns}x{rows}" + tile.tabs.map(tab => " {tab.name}").join("")
  })
}

test "each part gets its minimum, and then its share of the rest" {
  root = row("R", [pane("a", 9, 1, share: 0), pane("b", 4, 1, share: 1), pane("c", 4, 1, share: 3)])
  expect tiles(root, 21, 5) == ["a 0,0 10x4", "b 10,0 5x4", "c 15,0 5x4"]
  expect tiles(root, 61, 5) == ["a 0,0 10x4", "b 10,0 15x4", "c 25,0 35x4"]
}

test "shares that are all 0 count as equal" {
  root = column("C", [pane("a", 1, 1, share: 0), pane("b", 1, 3, share: 0)])
  expect tiles(root, 5, 11) == ["a 0,0 4x4", "b 0,4 4x6"]
}

test "each extra is within a cell of its exact share" (spare: u16, shares: List<Weight>) {
  whole = shares.sum()
  if whole == 0 { return }
  for at, extra in share_out(spare, shares) {
    expect (extra * whole - Int(spare) * shares[at]).abs() < whole
  }
}

test "the tab in front is the selected one, or the most important, or the first" {
  root = tabs("T", [pane("a", 1, 1, 1), pane("b", 1, 1, 5), pane("c", 1, 1, 5)])
  expect tiles(root, 9, 9) == ["b 0,0 8x8 a b c"]
  expect tiles(root, 9, 9, "a") == ["a 0,0 8x8 a b c"]
}

test "a folded split's parts become tabs, and a split among them gets a line above it" {
  root = row("R", [column("C", [pane("a", 8, 1), pane("b", 8, 1)]), pane("c", 8, 1)])
  expect tiles(root, 11, 8) == ["C 0,0 10x1 C c", "a 0,1 10x3", "b 0,4 10x3"]
  expect tiles(root, 11, 8, "c") == ["c 0,0 10x7 C c"]
  expect tiles(root, 11, 5, "b") == ["b 0,0 10x4 a b c"]
}

test "each pane can be reached, and the tiles cover the screen once" (
  recipe: Recipe,
  width: u8,
  height: u8,
) {
  root = recipe.build()
  screen = Extent { width: 10 + width % 40, height: 6 + height % 14 }
  for node in all_panes(root) {
    layout = arrange(root, screen, node.id) else panic("every pane fits")
    expect layout.tiles.count(tile => tile.id == node.id) == 1

    var covered = List.filled(screen.width * screen.height, 0)
    for tile in layout.tiles {
      Rect { left, top, width: columns, height: rows } = tile.rect
      if tile.pane is some(shown) { expect columns > shown.min_width and rows > shown.min_height }
      for y in top..top + rows {
        for x in left..left + columns { covered[y * screen.width + x] += 1 }
      }
    }

    for at, count in covered {
      is_last = at % screen.width == screen.width - 1 or at / screen.width == screen.height - 1
      expect count == if is_last { 0 } else { 1 }
    }
  }
}

test "the tabs on show lead to every pane that isn't" (recipe: Recipe, width: u8, height: u8) {
  root = recipe.build()
  screen = Extent { width: 10 + width % 40, height: 6 + height % 14 }
  var reached: List<Id> = [root.id], at = 0
  while at < reached.size {
    layout = arrange(root, screen, reached[at]) else panic("every pane fits")
    for tile in layout.tiles {
      reached.push_unique(tile.id)
      for tab in tile.tabs { reached.push_unique(tab.id) }
    }

    at += 1
  }

  expect all_panes(root).all(node => reached.has(node.id))
}

// Returns the rectangle that a node's tiles fill, along an axis, as its start and its size.
fn extent(node: Node, axis: Axis, layout: Layout) -> (Int, Int) {
  rects = layout.tiles.filter(tile => node.holds(tile.id)).map(tile => tile.rect)
  starts = rects.map(rect => if axis is :width { rect.left } else { rect.top })
  ends =
    rects.map(rect => if axis is :width { rect.left + rect.width } else { rect.top + rect.height })
  start = starts.min() else panic("the node is on show")
  (start, (ends.max() else start) - start)
}

test "the parts of an open split are in order, and each has its minimum and its share" (
  recipe: Recipe,
  width: u8,
  height: u8,
  choice: u8,
) {
  root = recipe.build()
  nodes = all_nodes(root)
  screen = Extent { width: 10 + width % 80, height: 6 + height % 40 }
  layout = arrange(root, screen, nodes[choice % nodes.size].id) else panic("every pane fits")
  for split in nodes.filter(node => layout.tiles.any(tile => node.holds(tile.id))) {
    :group(_, parts) = split.content else continue
    axis = open_axis(split, layout.folds) else continue
    extents = parts.map(part => extent(part, axis, layout))
    extras = List.filled_by(parts.size, at => {
      extents[at].1 - needed(parts[at], axis, layout.folds, false)
    })

    shares = parts.map(part => if parts.all(each => each.share == 0) { 1 } else { Int(part.share) })
    for at in 0..parts.size {
      expect at == 0 or extents[at].0 == extents[at - 1].0 + extents[at - 1].1
      expect (extras[at] * shares.sum() - extras.sum() * shares[at]).abs() < shares.sum()
    }
  }
}
