// Paints a layout: its borders, its titles and tabs, and each pane's size.
import extra/tui { Frame, Run, Style }
import ./borders { Borders, Edges }
import ./camera { Picture }
import ./tiling { Tile }
import ./tree { Node, Pane }
import ./titles

pub const selection_color: tui.Color = :cyan

// Paints the picture, and lights the borders of what's selected.
pub fn paint(edit frame: Frame, picture: Picture, selected: Node) {
  var lines = Borders(frame)
  for placed in picture.tiles { lines.add(placed.box, selected.holds(placed.tile.id)) }
  lines.draw(edit frame, Style { color: selection_color, bold: true })
  for placed in picture.tiles {
    if placed.is_left_out { continue }
    label(edit frame, placed.tile, placed.box, selected.holds(placed.tile.id))
  }
}

// Labels the part of a tile that's inside the frame.
fn label(edit frame: Frame, tile: Tile, box: Edges, is_selected: Bool) {
  seen = Edges {
    left: max(box.left, -1),
    top: max(box.top, -1),
    right: min(box.right, frame.columns),
    bottom: min(box.bottom, frame.rows),
  }

  room = Size.of(seen.right - seen.left - 1) else return
  if tile.tabs.is_empty() {
    style = Style { bold: true, color: if is_selected { selection_color } else { :usual } }
    frame.put(seen.left + 1, box.top, titles.title(tile.name, room), style)
  } else {
    // `put_row` would drop the space after the last tab.
    var column = seen.left + 1
    for run in titles.tab_line(tile, room) {
      frame.put(column, box.top, run.text, run.style)
      column += tui.display_width(run.text)
    }
  }

  if tile.pane is some(pane) { label_sizes(edit frame, tile, pane, seen) }
}

fn label_sizes(edit frame: Frame, tile: Tile, pane: Pane, box: Edges) {
  (columns, rows) = (box.right - box.left - 1, box.bottom - box.top - 1)
  lines = [
    Run { text: "{tile.rect.width - 1}×{tile.rect.height - 1}" },
    Run { text: "min {pane.min_width}×{pane.min_height}", style: Style { dim: true } },
  ]
  for at, line in lines {
    width = tui.display_width(line.text)
    if at >= rows or width > columns { return }
    top = box.top + 1 + (rows - min(rows, lines.size)) / 2
    frame.put(box.left + 1 + (columns - width) / 2, top + at, line.text, line.style)
  }
}
