// Keeping a split open, tested by pressing keys. folding.tests has the finer rules.
import ./outlines { column, kept, names_where, pane, row }
import ./typing { Editor, add_screen, clear, editor_of, escape, file }

with typing

fn with_kept(name: Str) -> Editor {
  var editor = Editor(80, 24)
  _ = editor.press_on(name, "o")
  editor
}

// Previews a size, and returns the names of the splits that are folded.
fn Editor.folded_at(edit self, size: Str) -> Text {
  _ = @press("g{size}\r")
  layout = @app.layout() else return "too small"
  names_where(@app.document.root, node => layout.folds.has(node.id)).join(" ")
}

// Lists the panes in the preview, each with its inside size.
fn Editor.panes_shown(self) -> Text {
  layout = @app.layout() else panic("it fits")
  panes = layout.tiles.filter(tile => tile.pane is not none)
  panes.map(tile => "{tile.name} {tile.rect.width - 1}×{tile.rect.height - 1}").join(", ")
}

test "with Charts kept open, a laptop loses the side column instead" {
  var editor = with_kept("Charts")
  expect editor.folded_at("94x36") == "Dashboard Hosts"
  expect editor.panes_shown() == "Traffic 52×14, Latency 39×14, CPU 92×8, Logs 92×9"
  editor.select("Alerts")
  expect editor.press("").contains("[Side]") and editor.panes_shown().starts_with("Alerts ")
  expect editor.folded_at("98x36") == "Hosts"
}

test "keeping a split open changes a screen's verdict at once, and its block in the report" {
  var editor = Editor(80, 24)
  _ = editor.press(add_screen("Laptop", "94x36"))
  _ = editor.press_on("Charts", "m")
  expect editor.verdicts() == "1✗ Laptop"
  expect editor.press("o").starts_with("1✓ Laptop\n")
  expect editor.saved_report() == """
    Breakpoints of "Dashboard" at a height of 36

    111 and up    Nothing is folded.
    98 to 110     Row "Hosts" folds: CPU, Memory, Disk
    69 to 97      Row "Dashboard" folds: Main, Side
    42 to 68      Row "Charts" folds: Traffic, Latency
    1 to 41       Too small. The panes need at least 42×14.

    Screen "Laptop" (94×36) passes.
      In view: Traffic 52×14, Latency 39×14, CPU 92×8, Logs 92×9
      Behind tabs: Memory, Disk, Deploys, Alerts, On call

    """
  _ = editor.press_on("Alerts", "m")
  expect editor.verdicts() == "1✗ Laptop"
  expect editor.saved_report().ends_with("  It would pass at a width of 98.\n")
}

test "with Hosts kept open, only Dashboard folds" {
  var editor = with_kept("Hosts")
  expect editor.press("[").contains("110×36 · 1 folded")
  expect editor.panes_shown().contains("CPU 35×8, Memory 35×8, Disk 36×8")
  expect editor.folded_at(each("110x36", "90x36")) == "Dashboard"
}

test "with Dashboard kept open, the splits inside it fold as usual" {
  var editor = with_kept("Dashboard")
  expect editor.folded_at("94x36") == "Charts Hosts"
}

test "a column that's kept open is passed over for a more important one" {
  top = column("Top", [pane("A", 20, 5, 1), pane("B", 20, 5, 1)])
  bottom = column("Bottom", [pane("C", 20, 5, 5), pane("D", 20, 5, 5)])
  var editor = editor_of(column("All", [top, bottom]))
  expect editor.folded_at("40x19") == "Top" and editor.panes_shown() == "A 38×5, C 38×5, D 38×5"
  _ = editor.press_on("Top", "o")
  expect editor.folded_at("40x19") == "Bottom" and editor.panes_shown() == "A 38×5, B 38×5, C 38×5"
}

// Returns the outline's lines that have a ◆, each up to its share.
fn Editor.kept_lines_after(edit self, keys: Str) -> Text {
  lines = @press(keys).lines().filter(line => line.contains("◆"))
  lines.map(line => line.words().list()[..4].join(" ")).join("; ")
}

test "keeping open follows a split and not its name, through saving, Space and undo" {
  var editor = with_kept("Charts")
  _ = editor.press("\r{clear}Hosts\rJrsq")
  expect editor.session.has_quit()

  // The other Hosts has a share of 1.
  editor = Editor(80, 24)
  expect editor.kept_lines_after("jjjjjjj") == "Hosts ◆ row 2"
  expect editor.kept_lines_after(" ") == "Hosts ◆ column 2"
  expect editor.kept_lines_after("  ") == ""
  expect editor.app.selection().content is :group(:row, _)
  expect editor.kept_lines_after("uu") == "Hosts ◆ column 2"
}

test "o on a pane or on tabs says why it can't, and leaves nothing to save" {
  var editor = with_kept("Traffic")
  expect editor.press("").contains("A pane never folds, so only a row or a column can")
  _ = editor.press_on("History", "o")
  expect editor.press("").contains("Tabs show one part at a time, so only a row or a column")
  _ = editor.press("q")
  expect editor.session.has_quit()
}

test "keeping a split open is an unsaved edit, and once it's released the files are as they were" {
  var untouched = Editor(80, 24)
  _ = untouched.press("s")
  files = copy Fs.files
  expect not file("layout.json").contains("kept")
  Fs.files.clear()

  var editor = with_kept("Charts")
  expect editor.press("q").contains("Save your edits?")
  _ = editor.press("{escape}os")
  expect Fs.files == files
}

test "a split that can't stay open folds and keeps its ◆, so the preview doesn't give up" {
  var editor = with_kept("Charts")
  expect editor.folded_at("69x36") == "Dashboard Hosts"
  expect editor.folded_at(each("68x36", "42x36")) == "Dashboard Charts Hosts"
  expect editor.kept_lines_after("") == "Charts ◆ folded 2"
  expect editor.folded_at("41x36") == "too small"
}

test "where Hosts folds though it's kept open, the layout is as if it weren't" {
  var editor = with_kept("Hosts")
  for width in [110, 81, 70] { expect editor.press("[").contains("{width}×36 · ") }
  for width in [71, 82, 111] { expect editor.press("]").contains("{width}×36 · ") }
  expect editor.folded_at("82x36") == "Dashboard" and editor.folded_at("81x36") == "Charts Hosts"
  expect editor.panes_shown() == "Traffic 47×14, CPU 47×9, Logs 47×9, Alerts 31×22, On call 31×11"
  expect editor.kept_lines_after("") == "Hosts ◆ folded 1"
  expect editor.saved_report() == """
    Breakpoints of "Dashboard" at a height of 36

    111 and up    Nothing is folded.
    82 to 110     Row "Dashboard" folds: Main, Side
    71 to 81      Row "Dashboard" opens again.
                  Row "Charts" folds: Traffic, Latency
                  Row "Hosts" folds: CPU, Memory, Disk
    42 to 70      Row "Dashboard" folds: Main, Side
    1 to 41       Too small. The panes need at least 42×14.

    """
}

test "where Hosts counts as released, a screen's verdict and its advice count it so too" {
  var editor = with_kept("Hosts")
  _ = editor.press(add_screen("Small", "81x36") + add_screen("Smaller", "60x36"))
  _ = editor.press_on("Alerts", "m1m")
  expect editor.verdicts() == "1✓ Small  2✗ Smaller"
  expect editor.saved_report().ends_with("  It would pass at a width of 71.\n")
}

test "a kept split that can stay open does, beside one that can't, and both are saved as kept" {
  var editor = with_kept("Hosts")
  _ = editor.press_on("Charts", "o")
  expect editor.folded_at("81x36") == "Dashboard Hosts"
  expect editor.panes_shown() == "Traffic 44×14, Latency 34×14, CPU 79×8, Logs 79×9"
  _ = editor.press("s")
  expect file("layout.json").count(`"kept_open": true`) == 2
}

test "with a split kept open, screens that differ only in height are told different widths" {
  pair = kept(row("Pair", [pane("A", 20, 5, 1), pane("B", 20, 5, 5)]))
  var editor = editor_of(row("All", [pair, pane("C", 30, 5, 1)]))
  _ = editor.press(add_screen("Short", "50x7") + add_screen("Tall", "50x8"))
  _ = editor.press_on("C", "m1m")
  expect editor.verdicts() == "1✗ Short  2✗ Tall"
  [_, short, tall] = editor.saved_report().split_text("\n\nScreen ") else panic("there are two")
  expect short.ends_with("  It would pass at a width of 53.")
  expect tall.ends_with("  It would pass at a width of 74.\n")
}
