import ./outlines { Recipe, all_nodes, column, id, pane, row, tabs }

fn picture(root: Node, width: Int, height: Int, selected: Str = "") -> Text {
  layout = tiling.arrange(root, Screen { width, height }, id(selected)) else panic("it fits")
  var frame = Frame.new((width, height))
  paint(edit frame, layout, :scaled, root)
  frame.text().trim_end()
}

fn small_dashboard() -> Node {
  row("R", [column("C", [pane("a", 9, 2), pane("b", 9, 1)]), pane("c", 9, 2)])
}

test "neighbors share a border, and each pane shows its size" {
  expect picture(small_dashboard(), 21, 6) == """
    ┌ a ──────┬ c ──────┐
    │   9×2   │         │
    │ min 9×2 │   9×4   │
    ├ b ──────┤ min 9×2 │
    │   9×1   │         │
    └─────────┴─────────┘
    """
}

test "a folded split shows its tabs" {
  expect picture(small_dashboard(), 11, 7) == """
    ┌[C] c ───┐
    ├ a ──────┤
    │   9×2   │
    │ min 9×2 │
    ├ b ──────┤
    │   9×1   │
    └─────────┘
    """
}

test "a screen that's larger than the frame is scaled or cropped, and shows its true sizes" {
  root = small_dashboard()
  layout = tiling.arrange(root, Screen { width: 41, height: 9 }, root.id) else panic("it fits")
  var scaled = Frame.new((21, 5)), cropped = Frame.new((21, 4))
  paint(edit scaled, layout, :scaled, root)
  expect scaled.text().trim_end() == """
    ┌ a ──────┬ c ──────┐
    │  19×3   │  19×7   │
    ├ b ──────┤ min 9×2 │
    │  19×3   │         │
    └─────────┴─────────┘
    """
  paint(edit cropped, layout, :actual(10, 4), root)
  expect cropped.text().lines()[0] == " b ───────┤"
}

test "tabs that don't fit are counted, and the one in front always shows" {
  root = tabs("T", [pane("one", 1, 1), pane("two", 1, 1), pane("six", 1, 1), pane("ten", 1, 1)])
  expect picture(root, 22, 3).starts_with("┌[one] two  six  ten ┐")
  expect picture(root, 14, 3).starts_with("┌[one] two +2┐")
  expect picture(root, 14, 3, "ten").starts_with("┌ six [ten]+2┐")
  expect picture(root, 8, 3, "six").starts_with("┌[si…+3┐")
}

test "a long or wide name stays inside its border" {
  expect picture(row("R", [pane("日本語", 4, 1), pane("seventy", 4, 1)]), 11, 3)
    .starts_with("┌日…─┬sev…┐")
}

test "each painted cell is a border or is inside one pane" (recipe: Recipe, width: u8, height: u8) {
  root = recipe.build()
  screen = Screen { width: 10 + width % 40, height: 6 + height % 14 }
  layout = tiling.arrange(root, screen, root.id) else panic("every pane fits")

  var frame = Frame.new((screen.width, screen.height))
  paint(edit frame, layout, :scaled, root)
  for y, line in frame.text().lines() {
    cells = line.char_list()
    expect cells.size == screen.width
    for x, cell in cells {
      owners = layout.tiles.count(tile => {
        rect = tile.rect
        rect.left < x < rect.left + rect.width and rect.top < y < rect.top + rect.height
      })

      is_title = layout.tiles.any(tile => {
        y == tile.rect.top and tile.rect.left < x < tile.rect.left + tile.rect.width
      })

      is_line = cell is '─'..='┼'
      expect if owners == 0 { is_line or is_title } else { owners == 1 and not is_line }
    }
  }
}
