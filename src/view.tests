import ./typing { Editor, down, left, right, screen_after }

test "the outline is beside the preview" {
  lines = screen_after("").lines()
  expect lines[0].starts_with("Name") and lines[0].contains("120×36 · 0 folded · scaled to 48%")
  expect lines[1].starts_with("Dashboard") and lines[1].contains("┌ Traffic ─")
}

test "the preview follows the chosen size" {
  expect screen_after("{left}{left}{right}--+").contains("119×35 · 0 folded")
  expect screen_after(",").contains("110×36 · 1 folded")
  expect screen_after(",").contains("[CPU] Memory  Disk")
  expect screen_after("4.").contains("330×90")
}

test "a screen that no fold can fit says what's needed" {
  screen = screen_after("1,,,,,,,,,,")
  expect screen.contains("1×24 · too small") and screen.contains("42×14")
}

test "selecting a pane brings its tab to the front" {
  expect screen_after(",{down}{down}{down}jjjjjk").contains(" CPU [Memory] Disk")
}

test "n and p go round all the panes on the smallest screen" {
  var editor = Editor(140, 30)
  editor.app.screen = Screen { width: 42, height: 14 }
  for name in [
    "Traffic", "Latency", "CPU", "Memory", "Disk", "Logs", "Deploys", "Alerts", "On call",
  ] {
    expect editor.press("n").contains("[{name}]")
  }

  expect editor.press("n").contains("[Traffic]") and editor.press("p").contains("[On call]")
}

test "at actual size, the preview can be panned, and follows the selection" {
  var editor = Editor()
  expect editor.press("z").contains("actual size from 0,0")
  expect editor.press("\x1b[1;2C\x1b[1;2B").contains("actual size from 10,5")
  expect editor.press("p").contains("actual size from 61,8")
  expect editor.press("z").contains("scaled")
}

test "any terminal size can be drawn" {
  var editor = Editor(each(1, 2, 5, 30), each(1, 2, 3, 10))
  _ = editor.press("n")
  _ = editor.press("z")
  expect editor.app.selection().name == "Traffic" and editor.app.zoom is :following
}
