import ./camera { Camera }
import ./measure { Extent }
import ./outlines { Recipe, all_nodes, column, id, pane, row, tabs }
import ./tiling { Layout }
import ./titles

pub fn paint_layout(edit frame: Frame, layout: Layout, lens: Camera, selected: Node) {
  picture = lens.picture(layout, Extent { width: frame.columns, height: frame.rows }, selected)
  paint(edit frame, picture, selected)
}

fn drawing(root: Node, width: Int, height: Int, selected: Str = "") -> Text {
  layout = tiling.arrange(root, Extent { width, height }, id(selected)) else panic("it fits")
  var frame = Frame.new((width, height))
  paint_layout(edit frame, layout, :scaled, root)
  frame.text().trim_end()
}

fn small_dashboard() -> Node {
  row("R", [column("C", [pane("a", 9, 2), pane("b", 9, 1)]), pane("c", 9, 2)])
}

test "neighbors share a border, and each pane shows its size" {
  expect drawing(small_dashboard(), 21, 6) == """
    ┌ a ──────┬ c ──────┐
    │   9×2   │         │
    │ min 9×2 │   9×4   │
    ├ b ──────┤ min 9×2 │
    │   9×1   │         │
    └─────────┴─────────┘
    """
}

test "a folded split shows its tabs" {
  expect drawing(small_dashboard(), 11, 7) == """
    ┌[C] c ───┐
    ├ a ──────┤
    │   9×2   │
    │ min 9×2 │
    ├ b ──────┤
    │   9×1   │
    └─────────┘
    """
}

test "a screen that's larger than the frame is scaled or cropped, and shows its true sizes" {
  root = small_dashboard()
  layout = tiling.arrange(root, Extent { width: 41, height: 9 }, root.id) else panic("it fits")
  var scaled = Frame.new((21, 5)), cropped = Frame.new((21, 4))
  paint_layout(edit scaled, layout, :scaled, root)
  expect scaled.text().trim_end() == """
    ┌ a ──────┬ c ──────┐
    │  19×3   │  19×7   │
    ├ b ──────┤ min 9×2 │
    │  19×3   │         │
    └─────────┴─────────┘
    """
  paint_layout(edit cropped, layout, :actual(10, 4), root)
  expect cropped.text().lines()[0] == " b ───────┤"
}

test "tabs that don't fit are counted, and the one in front always shows" {
  root = tabs("T", [pane("one", 1, 1), pane("two", 1, 1), pane("six", 1, 1), pane("ten", 1, 1)])
  expect drawing(root, 22, 3).starts_with("┌[one] two  six  ten ┐")
  expect drawing(root, 14, 3).starts_with("┌[one] two +2┐")
  expect drawing(root, 14, 3, "ten").starts_with("┌ six [ten]+2┐")
  expect drawing(root, 8, 3, "six").starts_with("┌[si…+3┐")
}

test "a long or wide name stays inside its border" {
  expect drawing(row("R", [pane("日本語", 4, 1), pane("seventy", 4, 1)]), 11, 3)
    .starts_with("┌日…─┬sev…┐")
}

test "each painted cell is a border or is inside one pane" (recipe: Recipe, width: u8, height: u8) {
  root = recipe.build()
  screen = Extent { width: 10 + width % 40, height: 6 + height % 14 }
  layout = tiling.arrange(root, screen, root.id) else panic("every pane fits")

  var frame = Frame.new((screen.width, screen.height))
  paint_layout(edit frame, layout, :scaled, root)
  for y, line in frame.text().lines() {
    cells = line.char_list()
    expect cells.size == screen.width
    for x, cell in cells {
      owners = layout.tiles.count(tile => {
        rect = tile.rect
        rect.left < x < rect.left + rect.width and rect.top < y < rect.top + rect.height
      })

      is_title = layout.tiles.any(tile => {
        y == tile.rect.top and tile.rect.left < x < tile.rect.left + tile.rect.width
      })

      is_line = cell is '─'..='┼'
      expect if owners == 0 { is_line or is_title } else { owners == 1 and not is_line }
    }
  }
}

test "the selection's borders are lit, and the tabs of a fold have their own color" {
  root = tabs("T", [row("R", [pane("a", 9, 1), pane("b", 9, 1)]), pane("c", 9, 1)])
  layout = tiling.arrange(root, Extent { width: 11, height: 3 }, id("b")) else panic("it fits")
  var frame = Frame.new((11, 3))
  paint_layout(edit frame, layout, :scaled, pane("b", 9, 1))
  expect frame.runs()[0].map(run => (run.text, run.style.color, run.style.reverse)) == [
    ("┌", selection_color, false),
    (" a ", titles.fold_color, false),
    ("[b]", titles.fold_color, true),
    (" c ", :usual, false),
    ("┐", selection_color, false),
  ]
}

// What follows works out each cell from the tiles alone, for any selection and any view of them.

data Cell { char: Char, style: Style }

fn cells_of(frame: Frame) -> List<List<Cell>> {
  frame.runs().map(runs => {
    var cells =
      runs.flat_map(run => run.text.char_list().map(char => Cell { char, style: run.style }))
    cells.grow_to(frame.columns, Cell { char: ' ', style: Style {} })
    cells
  })
}

// A tile owns its pane, and the borders above it and to its left.
fn owner(layout: Layout, x: Int, y: Int) -> Size? {
  layout.tiles.find_where(tile => {
    rect = tile.rect
    rect.left <= x < rect.left + rect.width and rect.top <= y < rect.top + rect.height
  })
}

// Returns whether a line leaves a character upward, downward, to the left and to the right.
fn arms(char: Char) -> List<Bool> {
  ["│└┘├┤┴┼", "│┌┐├┤┬┼", "─┐┘┤┬┴┼", "─┌└├┬┴┼"].map(lines => lines.char_list().has(char))
}

fn check_cell(cell: Cell, x: Int, y: Int, layout: Layout, selected: Node) {
  (here, left) = (owner(layout, x, y), owner(layout, x - 1, y))
  (above, above_left) = (owner(layout, x, y - 1), owner(layout, x - 1, y - 1))

  // A line runs wherever two owners meet.
  lines: List<Bool> = [above != above_left, here != left, left != above_left, here != above]
  is_top_border = here is not none and here == left and here != above
  if is_top_border and not arms(cell.char).has(true) { return }  // It's part of a title.
  expect arms(cell.char) == lines

  if lines.has(true) {
    is_lit = [here, left, above, above_left].any(tile => {
      tile is some(at) and selected.holds(layout.tiles[at].id)
    })

    expect (cell.style.color == selection_color) == is_lit
  } else if here is none {
    expect cell.char == ' '
  }
}

// Checks the words on the part of a tile that's in the frame, whose corner is at `left` and `top`.
fn check_labels(tile: Tile, cells: [List<Cell>], left: Int, top: Int) {
  rect = tile.rect
  (from, to) = (max(rect.left + 1 - left, 0), min(rect.left + rect.width - left, cells[0].size))
  if from >= to { return }
  lines = cells.map(line => line[from..to].map(cell => "{cell.char}").join(""))
  if lines.get(rect.top - top) is some(title) {
    words = if tile.tabs.is_empty() {
      " {tile.name} "
    } else {
      tile.tabs.map(tab => if tab.id == tile.id { "[{tab.name}]" } else { " {tab.name} " }).join("")
    }

    if words.size <= to - from {
      rest = title.strip_prefix(words) else panic("{title} isn't {words}")
      expect rest.chars.all(char => arms(char).has(true))
    } else if tile.name.size + "[]+99".size <= to - from {
      expect title.contains("[{tile.name}]")
    }
  }

  pane = tile.pane else return
  (first, end) = (max(rect.top + 1 - top, 0), min(rect.top + rect.height - top, lines.size))
  if first >= end { return }
  labels: List<Text> = [
    "{rect.width - 1}×{rect.height - 1}",
    "min {pane.min_width}×{pane.min_height}",
  ]
  fitting = labels.find_where(label => label.char_count() > to - from) else labels.size
  expect lines[first..end].filter(line => not line.is_blank()).map(line => line.trim())
    == labels.first_items(min(fitting, end - first)).map(label => label[..])
}

test "any part of the preview is painted as its tiles say, whatever is selected" (
  recipe: Recipe,
  choice: u8,
  size: (u8, u8),
  room: (u8, u8),
  corner: (u8, u8),
) {
  root = recipe.build()
  nodes = all_nodes(root)
  selected = nodes[choice % nodes.size]
  screen = Extent { width: 10 + size.0 % 50, height: 6 + size.1 % 14 }
  layout = tiling.arrange(root, screen, selected.id) else panic("every pane fits")

  (left, top) = (Int(corner.0) % screen.width, Int(corner.1) % screen.height)
  var frame = Frame.new((60 - room.0 % 60, 20 - room.1 % 20))
  paint_layout(edit frame, layout, :actual(left, top), selected)
  cells = cells_of(frame)
  for y, line in cells {
    for x, cell in line { check_cell(cell, x + left, y + top, layout, selected) }
  }

  for tile in layout.tiles { check_labels(tile, cells, left, top) }
}
