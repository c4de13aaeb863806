// Which files are refused, and which a save replaces.
import ./sample
import ./tree
import ./typing { Editor, add_screen, clear, file, run, saved_names }

with typing

test "a file whose screens break a rule is left alone" {
  expect run([add_screen("A", "9x9"), add_screen("B", "9x9"), "sq"]) == 0
  damaged = file("layout.json").replace(`"B"`, `"A"`)
  Fs.files["layout.json"] = copy damaged.bytes
  expect run(["sq"]) == 1 and file("layout.json") == damaged
  expect Log.lines.any(line => line.contains("isn't a layout") and line.contains("has that name"))
}

test "a file that keeps tabs open is left alone" {
  expect run(["jjosq"]) == 0
  damaged = file("layout.json").replace(`"row"`, `"tabs"`)
  Fs.files["layout.json"] = copy damaged.bytes
  expect run(["sq"]) == 1 and file("layout.json") == damaged
  expect Log.lines.any(line => line.contains("isn't a layout") and line.contains("kept_open"))
}

test "a file that isn't a layout, or isn't a report, is left alone" {
  name = each("layout.json", "report.txt")
  Fs.files[name] = copy "shopping list".bytes
  expect run(["sq"]) == 1 and Fs.files[name] == "shopping list"
  expect Log.lines.any(line => line.contains("{name} isn't a"))
}

test "a device isn't read as a report, but the report can be thrown away" {
  Env.arguments = ["layout.json", "/dev/null"]
  expect run(["s", "q"]) == 0 and Stdout.out.contains("Saved the layout, and the report")
  Fs.files["/dev/tty"] = []
  Env.arguments = ["layout.json", "/dev/tty"]
  expect run(["sq"]) == 1 and Log.lines.any(line => line.contains("/dev/tty isn't a report"))
}

test "the report doesn't replace the layout if they have one name" {
  Env.arguments = ["layout.json", "layout.json"]
  expect run(["s", "q"]) == 0 and saved_names().has("Traffic")
  expect Stdout.out.contains("Saved the layout, but not the report")
}

test "another program's change is replaced only by a second save" {
  var files = Files.open("layout.json", "report.txt")
  Fs.files["layout.json"] = copy "theirs".bytes
  expect files.save_layout(Document.new(sample.dashboard())) fails Failure { .. }
  expect Fs.files["layout.json"] == "theirs"
  files.save_layout(Document.new(sample.dashboard()))
  expect saved_names().has("Traffic")
}

test "a layout's file that's removed while it's open is written only by a second save" {
  var editor = Editor(80, 24)
  _ = editor.press("s")
  _ = Fs.files.swap_remove("layout.json")
  expect editor.press("as").contains("something else has changed layout.json")
  expect not Fs.files.has("layout.json")
  expect editor.press("s").contains("Saved the layout") and saved_names().has("Pane 1")
}

const by_hand = "Breakpoints of the old site, measured by hand: 600, 900\n"

test "a file that only begins like a report is refused, at the start and on saving" {
  theirs = each(by_hand, `Breakpoints of "Old" at a height of 36, by hand`, "Notes")
  var editor = Editor(80, 24)
  Fs.files["report.txt"] = copy theirs.bytes
  expect editor.press("s").contains("but not the report: report.txt isn't a report")
  expect file("report.txt") == theirs
  expect run(["sq"]) == 1 and file("report.txt") == theirs
  expect Log.lines.any(line => line.contains("report.txt isn't a report"))
}

test "a report is replaced though the dashboard's name has quotes" {
  expect run(["\r{clear}My \"big\" board\rsq"]) == 0 and run(["-sq"]) == 0
  expect file("report.txt").starts_with(`Breakpoints of "My "big" board" at a height of 35`)
}

// Saves a report over a file that holds this, and returns whether that replaced it.
fn is_replaced(contents: [u8]) -> Bool {
  Fs.files.clear()
  files = Files.open("layout.json", "report.txt")
  Fs.files["report.txt"] = copy contents
  files.save_report("new") catch _ {}
  Fs.files["report.txt"] != contents
}

test "any report is replaced, but not once its first line has lost or gained a part" (
  name: tree.Name,
  height: tree.Length,
  rest: List<u8>,
  extra: Text,
) {
  parts: List<Text> = ["Breakpoints", " of ", "\"", name, "\" at a height of ", "{height}"]
  ending = each(List<u8>(), concat(["\n", rest]), concat(["\r\n", rest]))
  expect is_replaced(concat([parts.join(""), ending]))

  // A name can hold quotes, so with more of those a changed line may be another report's.
  if (name + extra).contains("\"") { return }
  for at in 0..parts.size {
    expect not is_replaced(concat([(parts[..at] + parts[at + 1..]).join(""), ending]))
  }

  for at in [0, 1, 2, 5, 6] {
    line = parts[..at].join("") + ",{extra}" + parts[at..].join("")
    expect not is_replaced(concat([line, ending]))
  }
}

test "an empty file is replaced, and a blank one or one with a height that can't be isn't" {
  expect is_replaced("") and not is_replaced("\n")
  height = each("0", "65536", "036", "+36", "-36", "36 ", "3.6", "99999999999999999999")
  expect not is_replaced("Breakpoints of \"Old\" at a height of {height}\n")
}
