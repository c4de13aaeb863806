import ./document { Document }
import ./tiling
import ./outlines { Recipe, all_nodes, column, names_where, pane, row }
import ./typing { Editor, add_screen, click, down, left, right, run, screen_after, up }

with typing

test "the outline is beside the preview" {
  lines = screen_after("").lines()
  expect lines[0].starts_with("Name") and lines[0].contains("120×36 · 0 folded · scaled to 48%")
  expect lines[1].starts_with("Dashboard") and lines[1].contains("┌ Traffic ─")
}

test "the preview follows the chosen size" {
  expect screen_after("{left}{left}{right}--+").contains("119×35 · 0 folded")
  expect screen_after(",").contains("110×36 · 1 folded")
  expect screen_after(",").contains("[CPU] Memory  Disk")
  expect screen_after("4.").contains("330×90")
}

test "the outline says which splits are folded" {
  lines = screen_after(",").lines()[1..].filter(line => line.contains("folded"))
  expect lines.map(line => line.words().first()) == ["Hosts"]
}

test "the outline shows which splits are kept open, at any depth and with any name, on 80×24" {
  var editor = Editor(80, 24)
  screens = each("", add_screen("Wall", "240x67"))
  expect not editor.press(screens).contains("◆")
  _ = editor.press("jj\r{"!".repeat(each(0, 40))}\r")
  depth = each(0, 15)
  shown = editor.press("cj".repeat(depth) + "o").lines()
  expect shown.count(line => line.contains("◆")) == 1
  expect shown[depth + if screens == "" { 3 } else { 4 }].contains("◆ row")
  expect not editor.press("o").contains("◆")
}

test "a screen that no fold can fit says what's needed" {
  screen = screen_after("1,,,,,,,,,,")
  expect screen.contains("1×24 · too small") and screen.contains("42×14")
}

test "selecting a pane brings its tab to the front" {
  expect screen_after(",{down}{down}{down}jjjjjk").contains(" CPU [Memory] Disk")
}

test "n and p go round all the panes on the smallest screen" {
  var editor = Editor(140, 30)
  editor.app.resize_to(Extent { width: 42, height: 14 })
  for name in [
    "Traffic", "Latency", "CPU", "Memory", "Disk", "Logs", "Deploys", "Alerts", "On call",
  ] {
    expect editor.press("n").contains("[{name}]")
  }

  expect editor.press("n").contains("[Traffic]") and editor.press("p").contains("[On call]")
}

test "at actual size, the preview can be panned, and follows the selection" {
  var editor = Editor()
  expect editor.press("z").contains("actual size from 0,0")
  expect editor.press("\x1b[1;2C\x1b[1;2B").contains("actual size from 10,5")
  expect editor.press("p").contains("actual size from 61,8")
  expect editor.press("z").contains("scaled")
}

test "at actual size, an arrow or a click brings a hidden pane to the front" {
  var editor = Editor(80, 24)
  shown = editor.press("z" + each(down.repeat(11), click(11), "j".repeat(12) + up))
  expect shown.contains(" Logs [Deploys]") and shown.contains("86×9")
  _ = editor.press("x")
  expect names_where(editor.app.document.root, node => node.name is "Logs" | "Deploys") == ["Logs"]
}

test "at actual size, an arrow brings forward a pane in a split that has folded" {
  var editor = Editor(80, 24)
  expect editor.press("[z" + down.repeat(7)).contains(" CPU [Memory] Disk")
  expect editor.app.selection().name == "Memory"
}

test "selecting a hidden pane at actual size reports no bug, then or on quitting" {
  expect run(["z", down.repeat(11), "q"]) == 0 and Stdout.out.contains("[Deploys]")
  expect not Stdout.out.contains("A bug") and Log.lines.is_empty()
}

test "a click anywhere on the selected line brings its pane back after panning" {
  var editor = Editor(80, 24)
  expect editor.press("zn\x1b[1;2C\x1b[1;2B").contains("actual size from 10,5")
  expect editor.press(click(3, each(0..31))).contains("actual size from 0,0")
}

// The keys are Shift and an arrow.
table Pan | keys: Str   | columns: Int | rows: Int {
  up      | "\x1b[1;2A" | 0            | -5
  down    | "\x1b[1;2B" | 0            | 5
  right   | "\x1b[1;2C" | 10           | 0
  left    | "\x1b[1;2D" | -10          | 0
}

type Move = pan(Pan) | select(u8)
type Moves = List<Move> where it.size <= 8

test "whatever is selected or panned to, that's the part of the preview on the screen" (
  recipe: Recipe,
  moves: Moves,
  width: u8,
  height: u8,
) {
  root = recipe.build()
  nodes = all_nodes(root)
  screen = Extent { width: 40 + width % 40, height: 9 + height % 20 }

  // This terminal leaves the preview 35 columns from the 25th, and 8 rows from the first.
  var editor = Editor(60, 10), x = 0, y = 0
  editor.app = App.new(Document.new(root))
  editor.app.resize_to(screen)
  _ = editor.press("z")
  for move in moves {
    before = editor.app.selected
    if move is :select(choice) { editor.app.select(nodes[choice % nodes.size].id) }
    shown = editor.press(if move is :pan(pan) { pan.keys } else { "" }).lines()

    selection = editor.app.selection()
    layout = tiling.arrange(root, screen, selection.id) else panic("every pane fits")
    if move is :pan(pan) {
      (x, y) = (x + pan.columns, y + pan.rows)
    } else if selection.id != before {
      tiles = layout.tiles.filter(tile => selection.holds(tile.id))
      x = tiles.map(tile => tile.rect.left).min() else panic("the selection is on show")
      y = tiles.map(tile => tile.rect.top).min() else panic("the selection is on show")
    }

    (x, y) = (x.clamp(0, screen.width - 35), y.clamp(0, screen.height - 8))
    var frame = tui.Frame.new((35, 8))
    preview.paint_layout(edit frame, layout, :actual(x, y), selection)
    for row, line in frame.text().lines() {
      expect shown[row + 1].pad_end(60).char_list()[25..] == line.pad_end(35).char_list()
    }
  }
}

// Each key that can change the selection, and the wheel.
table Selector  | keys: Str {
  arrow_down    | down
  arrow_up      | up
  home          | "\x1b[H"
  end           | "\x1b[F"
  page_down     | "\x1b[6~"
  page_up       | "\x1b[5~"
  wheel_down    | "\x1b[<65;5;5M"
  wheel_up      | "\x1b[<64;5;5M"
  next_line     | "j"
  previous_line | "k"
  next_pane     | "n"
  previous_pane | "p"
  remove        | "x"
  undo          | "u"
  redo          | "U"
}

type Gesture = key(Selector) | click(line: u8, column: u8) | pan(Pan) | zoom
type Gestures = List<Gesture> where it.size <= 12

// Returns whether the preview has this pane's title lit, or its tab in front.
fn shows_as_selected(frame: tui.Frame, name: Str) -> Bool {
  frame.runs().any(runs => runs.any(run => {
    run.text == "[{name}]"
      or (run.style.color == preview.selection_color and run.text.contains(" {name} "))
  }))
}

test "however a pane is selected, the preview shows it, scaled or not" (
  gestures: Gestures,
  width: u8,
  height: u8,
) {
  var editor = Editor(80, 24)
  editor.app.resize_to(Extent { width: 42 + width % 80, height: 14 + height % 23 })
  _ = editor.press(each("", "z"))
  for gesture in gestures {
    before = editor.app.selected
    nodes = all_nodes(editor.app.document.root)
    _ = editor.press(match gesture {
      :key(selector) => selector.keys
      :click(line, column) => click(line % nodes.size, column % 31)  // A line is this wide.
      :pan(pan) => pan.keys.repeat(3)
      :zoom => "z"
    })

    if gesture is :click(line, _) { expect editor.app.selected == nodes[line % nodes.size].id }
    selection = copy editor.app.selection()
    if (selection.id != before or gesture is :click(_, _)) and selection.content is :pane(_) {
      expect shows_as_selected(editor.frame(), selection.name)
    }
  }
}

test "any terminal size can be drawn" {
  var editor = Editor(each(1, 2, 5, 30), each(1, 2, 3, 10))
  _ = editor.press("n")
  _ = editor.press("z")
  expect editor.app.selection().name == "Traffic" and editor.app.zoom is :following
}
