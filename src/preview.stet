// Paints a layout: its borders, its titles and tabs, and each pane's size.
import extra/tui { Frame, Run, Style }
import ./borders { Borders, Edges }
import ./camera { Camera }
import ./measure { Screen }
import ./tiling { Layout, Tab, Tile }
import ./tree { Node, Pane }

pub const selection_color: tui.Color = :cyan
pub const fold_color: tui.Color = :yellow

// Paints the layout, and lights the borders of what's selected.
pub fn paint(edit frame: Frame, layout: Layout, camera: Camera, selected: Node) {
  boxes = camera.boxes(layout, Screen { width: frame.columns, height: frame.rows })
  var lines = Borders(frame)
  for at, tile in layout.tiles { lines.add(boxes[at], selected.holds(tile.id)) }
  lines.draw(edit frame, Style { color: selection_color, bold: true })
  for at, tile in layout.tiles { label(edit frame, tile, boxes[at], selected.holds(tile.id)) }
}

// Labels the part of a tile that's inside the frame.
fn label(edit frame: Frame, tile: Tile, box: Edges, is_selected: Bool) {
  seen = Edges {
    left: max(box.left, -1),
    top: max(box.top, -1),
    right: min(box.right, frame.columns),
    bottom: min(box.bottom, frame.rows),
  }

  room = Size.of(seen.right - seen.left - 1) else return
  if tile.tabs.is_empty() {
    style = Style { bold: true, color: if is_selected { selection_color } else { :usual } }
    frame.put(seen.left + 1, box.top, title(tile.name, room), style)
  } else {
    // `put_row` would drop the space after the last tab.
    var column = seen.left + 1
    for run in tab_line(tile, room) {
      frame.put(column, box.top, run.text, run.style)
      column += tui.display_width(run.text)
    }
  }

  if tile.pane is some(pane) { label_sizes(edit frame, tile, pane, seen) }
}

fn title(name: Str, room: Size) -> Text {
  if tui.display_width(name) + 2 <= room { " {name} " } else { tui.truncate(name, room) }
}

fn label_sizes(edit frame: Frame, tile: Tile, pane: Pane, box: Edges) {
  (columns, rows) = (box.right - box.left - 1, box.bottom - box.top - 1)
  lines = [
    Run { text: "{tile.rect.width - 1}×{tile.rect.height - 1}" },
    Run { text: "min {pane.min_width}×{pane.min_height}", style: Style { dim: true } },
  ]
  for at, line in lines {
    width = tui.display_width(line.text)
    if at >= rows or width > columns { return }
    top = box.top + 1 + (rows - min(rows, lines.size)) / 2
    frame.put(box.left + 1 + (columns - width) / 2, top + at, line.text, line.style)
  }
}

// Returns the tab in front and as many of its neighbors as fit, and then a count of the rest.
fn tab_line(tile: Tile, room: Size) -> List<Run> {
  front = tile.tabs.find_where(tab => tab.id == tile.id) else panic("a tab is in front")
  widths = tile.tabs.map(tab => tui.display_width(tab.name) + 2)
  if widths.sum() <= room { return tile.tabs.map(tab => tab_run(tab, tab.id == tile.id)) }

  room_for_tabs = max(room - "+{tile.tabs.size - 1}".size, 0)
  var first = front, end = front + 1
  while end < widths.size and widths[first..end + 1].sum() <= room_for_tabs { end += 1 }
  while first > 0 and widths[first - 1..end].sum() <= room_for_tabs { first -= 1 }

  var runs = tile.tabs[first..end].map(tab => tab_run(tab, tab.id == tile.id))
  hidden = tile.tabs.size - runs.size
  count = if hidden > 0 { tui.truncate("+{hidden}", room) } else { "" }
  runs[0].text = tui.truncate(runs[0].text, room - tui.display_width(count))
  runs + [Run { text: count, style: Style { bold: true } }]
}

fn tab_run(tab: Tab, is_front: Bool) -> Run {
  style = Style { color: if tab.is_from_fold { fold_color } else { :usual }, reverse: is_front }
  Run { text: if is_front { "[{tab.name}]" } else { " {tab.name} " }, style }
}
