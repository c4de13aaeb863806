import ./typing { Editor, add_screen, left }

with typing

// Returns each mark in the outline, with the first word of the name beside it.
fn outline_marks(shown: Str) -> Text {
  marked = shown.lines().filter(line => ["✓", "✗", "·"].any(mark => line.starts_with(mark)))
  marked.map(line => line.words().list()[..2].join("")).join(" ")
}

test "the outline marks what the current screen requires, and what isn't in view on it" {
  var editor = Editor()
  _ = editor.press(add_screen("Wall", "240x67") + add_screen("Laptop", "94x36"))
  laptop = "✓Traffic ✗Latency ·Memory ·Disk ·Deploys"
  expect outline_marks(editor.press_on("Charts", "m")) == laptop

  // Selecting Latency brings its tab forward in the preview, and nowhere else.
  shown = editor.press("jj")
  expect shown.contains("[Latency]") and shown.contains("Laptop fails")
  expect outline_marks(shown) == laptop and shown.starts_with("1✓ Wall  2✗ Laptop\n")

  expect outline_marks(editor.press("1")) == "·Deploys" and editor.press("").contains("Wall passes")
  expect outline_marks(editor.press(left)) == ""
  expect editor.press("m").contains("No screen is current. Choose") and editor.app.past.size == 3
}

test "on a screen that's too small, nothing is in view" {
  var editor = Editor()
  expect editor.press(add_screen("Phone", "40x36")).contains("Phone fails")
  expect outline_marks(editor.press_on("Alerts", "m"))
    == "·Traffic ·Latency ·CPU ·Memory ·Disk ·Logs ·Deploys ✗Alerts ·On"
}

test "nine verdicts stay on show on a small terminal, whatever their names and whatever is open" {
  var editor = Editor(80, 24)
  name = each("", "Screen ", "会議室の壁".repeat(20))
  for number in 1..=9 {
    _ = editor.press(add_screen("{name}{number}", "{number * 10}x36"))
  }

  shown = editor.press(each("", "?", "S", "Sa", "S\r", "b", "g", "\r", "q", "x", "0"))
  entries = shown.lines()[0].words().filter(word => word.contains("✓") or word.contains("✗"))
  expect entries.join(" ") == "1✗ 2✗ 3✗ 4✗ 5✓ 6✓ 7✓ 8✓ 9✓"
}

test "only the names that are too long are shortened" {
  var editor = Editor(34, 10)
  _ = editor.press(add_screen("The wall in the lobby", "240x67") + add_screen("Phone", "40x36"))
  expect editor.press("").starts_with("1✓ The wall in the lo…  2✗ Phone\n")
  editor.session.resize((6, 10))
  expect editor.press("").starts_with("1✓ 2✗\n")
}
