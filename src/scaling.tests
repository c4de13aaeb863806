import ./app { App }
import ./camera { Camera }
import ./document { Document }
import ./outlines { Recipe, all_nodes, column, pane, row, tabs }
import ./tree { Node }
import ./typing { Editor, editor_of, titles_in }

with typing

fn sized(width: Int, height: Int) -> Extent { Extent { width, height } }

// `choice` picks the selection, counting down the outline.
fn scaled_boxes(root: Node, screen: Extent, frame: Extent, choice: u8 = 0) -> List<Edges> {
  nodes = all_nodes(root)
  selected = nodes[choice % nodes.size]
  layout = tiling.arrange(root, screen, selected.id) else panic("it fits")
  Camera.scaled.picture(layout, frame, selected).tiles.map(placed => placed.box)
}

test "a screen is scaled down by its tighter axis, and never up" {
  expect percent(sized(201, 41), sized(101, 41)) == 50
  expect percent(sized(201, 41), sized(201, 11)) == 25
  expect percent(sized(20, 10), sized(200, 100)) == 100
}

test "a line of tabs survives scaling" {
  root = tabs("T", [row("R", [pane("a", 1, 1), pane("b", 1, 1)])])
  expect scaled_boxes(root, sized(201, 101), sized(21, 11)) == [
    Edges { left: 0, top: 0, right: 20, bottom: 1 },
    Edges { left: 0, top: 1, right: 10, bottom: 10 },
    Edges { left: 10, top: 1, right: 20, bottom: 10 },
  ]
}

test "scaled boxes stay in the frame, and still leave no gap" (
  recipe: Recipe,
  columns: u8,
  rows: u8,
  extra: u16,
  choice: u8,
) {
  frame = sized(1 + columns % 60, 1 + rows % 30)
  boxes = scaled_boxes(recipe.build(), sized(10 + Int(extra), 6 + extra / 7), frame, choice)
  right = boxes.map(box => box.right).max() else 0
  bottom = boxes.map(box => box.bottom).max() else 0
  expect right < frame.width and bottom < frame.height
  for y in 0..bottom {
    for x in 0..right {
      expect boxes.count(box => box.left <= x < box.right and box.top <= y < box.bottom) == 1
    }
  }
}

// What follows reads the titles and the notice from the program's screen.

test "a scaled preview of a long column shows the selected pane, and says if it leaves any out" {
  count = each(21, 22, 90)
  names = List.filled_by(count, at => if at % 2 == 0 { "Pane {at + 1}" } else { "P{at + 1}" })
  var editor = editor_of(column("All", names.map(name => pane(name, 20, 2))))
  _ = editor.press(if count == 90 { "g320x300\r" } else { "4" })
  for name in names {
    shown = editor.press("n")
    titles = titles_in(shown)
    expect titles.has(name) and titles.all(title => names.has(title))
    expect shown.contains("Not all panes are shown") == (titles != names)
    if count == 21 { expect titles == names }
  }
}

// Scales a row of Apane, Bpane and so on, with the last selected.
fn long_row(count: Int) -> Text {
  panes = List.filled_by(count, at => pane("{Char(u8(0x41 + at))}pane", 10, 5))
  var editor = editor_of(row("All", panes))
  editor.press("4p")
}

test "a scaled row of 15 panes names them all, and one of 16 says that it doesn't" {
  (whole, part) = (long_row(15), long_row(16))
  expect not whole.contains("Not all panes are shown.")
  expect titles_in(whole).join(" ") == "A… B… C… D… E… F… G… H… I… J… K… L… M… N… Op…"
  expect part.contains("Not all panes are shown.")
  expect titles_in(part).join(" ") == "C… D… E… F… G… H… I… J… K… L… M… N… O… Ppane"
}

// Gives each node a first letter of its own, which may be wide, and a name that may be long.
fn give_initials(edit node: Node, edit count: Int) {
  initial =
    Char.of(u32(count + if count % 3 == 2 { 0x4e00 } else { 0x41 })) else panic("it's a letter")
  node.name = "{initial}" + ["ab", "", "bcdefghijk", "a"][count % 4]
  count += 1
  if edit node.content is :group(_, children) {
    for edit child in children { give_initials(edit child, edit count) }
  }
}

// Returns whether these words are a tile's name, or its line of tabs, with at least the first
// letter of the one in front.
fn is_title_of(words: Str, tile: Tile) -> Bool {
  whole = if tile.tabs.is_empty() { tile.name } else { "[{tile.name}]" }
  parts = words.cut('+').0.words().list()
  own = parts.filter(part => not tile.tabs.any(tab => tab.name == part))
  [name] = own else return false
  name == whole
    or (name.strip_suffix("…") is some(start)
      and whole.starts_with(start)
      and start.trim_prefix("[") != "")
}

test "a scaled preview names every pane and line of tabs, or says not, and shows the selection" (
  recipe: Recipe,
  size: (u8, u8),
  terminal: (u8, u8),
) {
  var root = recipe.build(), count = 0
  give_initials(edit root, edit count)
  screen = Extent { width: 50 + Int(size.0), height: 6 + Int(size.1) }
  columns = 22 + terminal.0 % 40
  var editor = Editor(columns, 5 + terminal.1 % 12)
  editor.app = App.new(Document.new(root))
  editor.app.resize_to(screen)
  for node in all_nodes(root) {
    editor.app.select(node.id)
    shown = editor.press("")
    titles = titles_in(shown, columns)
    layout = tiling.arrange(root, screen, node.id) else panic("every pane fits")
    named = layout.tiles.filter(tile => titles.any(words => is_title_of(words, tile)))
    expect titles.size == named.size
    expect named.any(tile => node.holds(tile.id))
    expect shown.contains("Not all") == (named.size < layout.tiles.size)
  }
}
