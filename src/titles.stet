// The words on a tile's top border: its pane's name, or its tabs.
import extra/tui { Run, Style }
import ./tiling { Tab, Tile }

pub const fold_color: tui.Color = :yellow

// Returns the fewest columns in which a tile shows the first letter of its name.
pub fn room_for_initial(tile: Tile) -> Size {
  (text, too_short) = if tile.tabs.is_empty() {
    ("{tile.name}", "…")
  } else {
    ("[{tile.name}]", "[…")
  }

  var room = tui.display_width(too_short)
  while room < tui.display_width(text) and tui.truncate(text, room) == too_short { room += 1 }
  room + room_for_count(tile)
}

// Returns the fewest columns in which it shows the whole name.
pub fn room_for_name(tile: Tile) -> Size {
  tui.display_width(tile.name) + if tile.tabs.is_empty() { 0 } else { 2 + room_for_count(tile) }
}

fn room_for_count(tile: Tile) -> Size {
  if tile.tabs.size > 1 { "+{tile.tabs.size - 1}".size } else { 0 }
}

pub fn title(name: Str, room: Size) -> Text {
  if tui.display_width(name) + 2 <= room { " {name} " } else { tui.truncate(name, room) }
}

// Returns the tab in front and as many of its neighbors as fit, and then a count of the rest.
pub fn tab_line(tile: Tile, room: Size) -> List<Run> {
  front = tile.tabs.find_where(tab => tab.id == tile.id) else panic("a tab is in front")
  widths = tile.tabs.map(tab => tui.display_width(tab.name) + 2)
  if widths.sum() <= room { return tile.tabs.map(tab => tab_run(tab, tab.id == tile.id)) }

  room_for_tabs = max(room - "+{tile.tabs.size - 1}".size, 0)
  var first = front, end = front + 1
  while end < widths.size and widths[first..end + 1].sum() <= room_for_tabs { end += 1 }
  while first > 0 and widths[first - 1..end].sum() <= room_for_tabs { first -= 1 }

  var runs = tile.tabs[first..end].map(tab => tab_run(tab, tab.id == tile.id))
  hidden = tile.tabs.size - runs.size
  count = if hidden > 0 { tui.truncate("+{hidden}", room) } else { "" }
  runs[0].text = tui.truncate(runs[0].text, room - tui.display_width(count))
  runs + [Run { text: count, style: Style { bold: true } }]
}

fn tab_run(tab: Tab, is_front: Bool) -> Run {
  style = Style { color: if tab.is_from_fold { fold_color } else { :usual }, reverse: is_front }
  Run { text: if is_front { "[{tab.name}]" } else { " {tab.name} " }, style }
}
