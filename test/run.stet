// Types into the built program, PROGRAM, on a terminal of its own, and checks what it draws.
//
// This covers a save to a real disk, and large inputs. Whole screens are tested with a ui.Session.
import exec
import io
import net
import settings
import tasks
import extra/tui

// Plays the program's output on `screen`, which is a terminal emulator, until that shows `text`.
fn wait_for(terminal: net.Conn, edit screen: tui.Pane, text: Str) {
  while not screen.frame(0).text().contains(text) {
    output = tasks.limit_waits(60s, () => terminal.next()) catch _ { none }
    _ = screen.push(output else panic("it didn't show {text}, but {screen.frame(0).text()}"))
  }
}

// Starts the program on layout.json.
fn start() -> exec.Child {
  program = settings.program("PROGRAM") else panic("PROGRAM isn't set")
  options = exec.Start {
    input: :terminal,
    output: :terminal,
    error: :terminal,
    rows: 24,
    columns: 80,
    input_permit: exec.any_input(),
  }

  :started(child) =
    exec.start("{program} layout.json report.txt", options) else panic("it didn't start")
  child
}

// Each step types some keys, and waits for some text.
fn play(terminal: net.Conn, steps: [(Str, Str)]) {
  var screen = tui.Pane.new(80, 24, 0)
  wait_for(terminal, edit screen, "120×36")
  for (keys, text) in steps {
    terminal.add(keys.bytes)
    wait_for(terminal, edit screen, text)
  }
}

// The program can't end while the terminal's buffer is full.
fn read_to_end(terminal: net.Conn) -> List<u8> {
  var output = List<u8>()
  while tasks.limit_waits(10s, () => terminal.next()) is some(piece) { output.extend(piece) }
  output
}

fn edit_layout(steps: [(Str, Str)]) {
  child = start()
  terminal = Exec.stream(child, :input) else panic("it has no terminal")
  play(terminal, steps)
  terminal.add("q".bytes)
  _ = read_to_end(terminal)
  if not exec.wait_for_end(child) is :exited(0) { panic("it didn't end cleanly") }
}

// Adds a pane to a layout whose report takes longer than a signal allows. Presses a key, and sends
// SIGTERM.
fn expect_clean_stop(layout: Str, key: Str) {
  io.save("layout.json", layout)
  child = start()
  terminal = Exec.stream(child, :input) else panic("it has no terminal")
  play(terminal, [("a", "unsaved"), (key, "")])
  _ = tasks.sleep(500ms)
  if Exec.signal(child, :term, false) is not :done { panic("it wasn't running") }
  output = read_to_end(terminal)
  _ = exec.wait_for_end(child)
  if output.contains("grace period") { panic("it had to be killed after {key}") }

  added = `"name": "Pane 1"`
  if not output.contains(added) and not io.read("layout.json").contains(added) {
    panic("the edit was lost after {key}")
  }
}

// Returns rows and columns of three, this many levels deep. `number` varies the panes.
fn grid(levels: Int, number: Int) -> Text {
  if levels == 0 {
    return `{"type":"pane","name":"Pane","share":1,"min_height":3,`
      + "\"min_width\":{5 + number % 23},\"importance\":{number % 37}}"
  }

  kind = if levels % 2 == 0 { "column" } else { "row" }
  children = [0, 1, 2].map(at => grid(levels - 1, number * 3 + at)).join(",")
  "\{\"type\":\"{kind}\",\"name\":\"Grid\",\"share\":1,\"children\":[{children}]}"
}

// Gives a layout nine screens, the first of them 120×36, which each require all its panes.
fn with_nine_screens(layout: Str) -> Text {
  names = List.filled_by(9, at => "\"S{at + 1}\"")
  screens = List.filled_by(
    9,
    at => "\{\"name\":{names[at]},\"width\":{120 - at * 10},\"height\":{36 + at * 6}}",
  )
  required = layout.replace(`"pane",`, "\"pane\",\"required_on\":[{names.join(",")}],")
  "\{\"screens\":[{screens.join(",")}]," + required[1..]
}

fn expect_report(text: Str) {
  report = io.read_text("report.txt")
  if not report.contains(text) { panic("the report doesn't say {text}, but {report}") }
}

fn main() {
  saved = "Saved the layout, and the report"
  edit_layout([("+", "120×37"), ("s", saved)])
  expect_report("98 to 110")

  // The deepest nesting that's allowed, opened again after it's saved.
  edit_layout([("r".repeat(125), "nested any deeper"), ("s", saved)])
  edit_layout([("r", "nested any deeper")])

  // 243 panes, on the largest screen and then on a laptop's.
  io.save("layout.json", grid(5, 0))
  edit_layout([
    ("g65535x65535\r", "65535×65535 · 0 folded"),
    ("p", "Not all panes are shown"),
    ("z", "actual size"),
    ("2s", saved),
  ])
  expect_report("at least 29×5")

  // The same with every row kept open, and then a column. It fits as small a screen.
  io.save("layout.json", grid(5, 0).replace(`"row",`, `"row","kept_open":true,`))
  edit_layout([("", "◆ "), ("jos", saved)])
  expect_report("at least 29×5")

  // An Alt key is told from Esc by timing, which has to hold when each key takes a while.
  edit_layout([("n\r by\x1bf\x1bb\x1bd region", "Pane by region"), ("\rs", saved)])

  // 324 panes and nine screens that fail, of which one then passes, and is saved that way.
  quarters = List.filled_by(4, at => grid(4, at)).join(",")
  io.save(
    "layout.json",
    with_nine_screens(`{"type":"row","name":"Top","share":1,"children":[` + quarters + "]}"),
  )
  edit_layout([
    ("nW".repeat(10) + "9", "S9 fails"),
    ("s", saved),
    ("u".repeat(10) + "5", "S5 fails"),
    ("\x1b[Hm", "5✓"),
    ("s", saved),
  ])
  expect_report("Screen \"S5\" (80×60) passes.")
  expect_report("It would pass at a width of")
  edit_layout([("", "4✗ S4  5✓ S5  6✗ S6")])

  // These are all the keys that work out a report, here on 729 panes.
  for key in ["s", "[", "]", "b"] { expect_clean_stop(grid(6, 0), key) }
  for key in ["s", "b"] { expect_clean_stop(with_nine_screens(grid(6, 0)), key) }
}
