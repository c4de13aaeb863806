// The user's screens, their requirements and their verdicts, tested by pressing keys.
import json
import ./app { App }
import ./document { Document }
import ./layout_file
import ./outlines { pane }
import ./sample
import ./typing {
  Editor, add_screen, clear, down, editor_of, escape, file, left, right, screen_after, up,
}

with typing

fn with_two_screens(columns: Int = 100, rows: Int = 30) -> Editor {
  var editor = Editor(columns, rows)
  _ = editor.press(add_screen("Wall", "240x67") + add_screen("Laptop", "94x36"))
  editor
}

fn Editor.screens(self) -> Text {
  @app.document.screens.map(screen => "{screen.name} {screen.size}").join(", ")
}

// Returns the current screen's name, and the preview's size.
fn Editor.current(self) -> Text {
  name = if @app.current_screen() is some(at) { @app.document.screens[at].name } else { "none" }
  "{name} {@app.preview_size}"
}

test "a screen is added at the preview's size, and then renamed, resized and removed" {
  var editor = Editor()
  expect editor.press(",S\rx").contains("There are none yet.")
  expect editor.press("a").contains("110×36")
  _ = editor.press(" Desk q \r")
  expect editor.screens() == "Desk q 110×36" and editor.current() == "Desk q 110×36"
  _ = editor.press("aWall\r{up}\r{clear}Tablet\r")
  expect editor.screens() == "Tablet 110×36, Wall 110×36" and editor.current() == "Tablet 110×36"
  _ = editor.press("{down}\r\t{clear}240x67\r{up}\r\t{clear}60\r")
  expect editor.screens() == "Tablet 60×36, Wall 240×67" and editor.current() == "Tablet 60×36"
  _ = editor.press("{down}x")
  expect editor.screens() == "Tablet 60×36"
  expect editor.press("x").contains("There are none yet.") and editor.app.past.size == 7
}

test "a screen's bad name or size is refused with a reason, and changes nothing" {
  var editor = with_two_screens()
  before = copy editor.app.document
  (typed, reason) = each(
    ("Wall ", "Another screen has that name."),
    (" ", "A name can't be blank"),
    ("Phone\t{clear}0x36", "numbers from 1 to 65535"),
    ("Phone\t{clear}40x65536", "numbers from 1 to 65535"),
  )
  expect editor.press("1S{down}" + each("a", "\r") + "{clear}{typed}\r").contains(reason)
  expect editor.app.dialog is some(:screen_details(_))
  expect not editor.press(escape).contains(reason) and editor.app.dialog is some(:screens(_))
  expect editor.app.document == before and editor.app.past.size == 2
  expect editor.current() == "Wall 240×67"
}

test "Esc in a screen's dialog goes back to that screen in the list, and changes nothing" {
  var editor = Editor(80, 24)
  _ = editor.press(add_screen("A", "120x36") + add_screen("B", "120x36"))
  expect editor.press("S{up}\r!").contains("A!")
  expect not editor.press(escape).contains("A!") and editor.app.dialog is some(:screens(0))
  expect editor.screens() == "A 120×36, B 120×36" and editor.current() == "B 120×36"
  _ = editor.press("\r")
  expect editor.app.dialog is some(:screen_details(form)) and form.name == "A"
}

test "a number previews a screen, which is named above the preview" {
  var editor = with_two_screens()
  shown = editor.press("1").lines()
  at = shown.find_where(line => line.contains("240×67 · 0 folded")) else panic("it's previewed")
  expect shown[at - 1].contains("Wall")
  expect editor.press("3").contains("There's no screen 3.") and editor.current() == "Wall 240×67"
  expect editor.press("2").contains("94×36 · 2 folded") and editor.current() == "Laptop 94×36"
}

test "with no screens, 1 to 4 are the presets" {
  for at, size in ["80×24", "120×36", "180×50", "320×90"] {
    expect screen_after("-{at + 1}").contains("{size} · ")
  }

  expect screen_after("5").contains("There's no screen 5.")
}

test "any other change of the preview's size leaves no screen current, and isn't an edit" {
  var editor = with_two_screens()
  keys = each(left, right, ",", ".", "-", "+", "[", "]", "g50\r", "{left}{right}")
  expect editor.press(keys).contains("No screen is current.")
  expect editor.screens() == "Wall 240×67, Laptop 94×36" and editor.app.past.size == 2
}

test "a key that leaves the size as it was leaves the screen current" {
  var editor = with_two_screens()
  _ = editor.press("1" + each("]", "g240x67\r", "g0\r{escape}", "z", "a", "S{down}{escape}"))
  expect editor.current() == "Wall 240×67"
}

test "the current screen stays current as others come and go, and until it goes" {
  var editor = with_two_screens()
  _ = editor.press("S{up}x{escape}")
  expect editor.screens() == "Laptop 94×36" and editor.current() == "Laptop 94×36"
  _ = editor.press("u")
  expect editor.screens() == "Wall 240×67, Laptop 94×36" and editor.current() == "Laptop 94×36"
  _ = editor.press(each("u", "Sx{escape}"))
  expect editor.screens() == "Wall 240×67" and editor.current() == "none 94×36"
}

test "the preview follows the current screen through undo and redo" {
  var editor = with_two_screens()
  _ = editor.press("S\r!\t{clear}50x20\r{escape}u")
  expect editor.current() == "Laptop 94×36"
  _ = editor.press("U")
  expect editor.current() == "Laptop! 50×20"
  _ = editor.press("1u")
  expect editor.current() == "Wall 240×67"
}

test "a change to the screens is an unsaved edit, until it's undone" {
  var editor = with_two_screens()
  expect editor.press("q").contains("Save your edits?")
  _ = editor.press("{escape}uu")
  expect editor.app.document == Document.new(sample.dashboard())
  expect not editor.app.has_unsaved_edits()
}

test "whatever is pressed in and around the list, undo restores the layout" (choices: List<u8>) {
  keys: List<Text> = ["S", "a", "x", "m", "u", "U", "1", "3", "\r", "\t", up, down, escape, clear]
  var editor = with_two_screens()
  _ = editor.press("S")
  for choice in choices.first_items(40) { _ = editor.press(keys[choice % keys.size]) }
  _ = editor.press(escape + escape + "u".repeat(editor.app.past.size))
  expect editor.app.document == Document.new(sample.dashboard())
}

test "a layout opens on its first screen" {
  var editor = with_two_screens()
  editor.app = App.new(editor.app.document)
  expect editor.current() == "Wall 240×67" and not editor.app.has_unsaved_edits()
}

// Lists the panes that a screen requires, each with the group that it's in.
fn Editor.required_on(self, at: Size) -> Text {
  required = @app.document.screens[at].required
  names = @app.document.root.rows().flat_map(row => {
    :group(_, parts) = row.node.content else return List<Text>()
    parts.filter(part => required.has(part.id)).map(part => "{row.node.name}/{part.name}")
  })

  expect names.size == required.size
  names.join(" ")
}

// Both screens require Traffic, Latency and Alerts.
fn with_requirements() -> Editor {
  var editor = with_two_screens(80, 24)
  for number in ["1", "2"] {
    _ = editor.press_on("Charts", "{number}m")
    _ = editor.press_on("Alerts", "m")
  }

  editor
}

test "a laptop fails for a pane behind a tab, even while that's selected" {
  var editor = with_requirements()
  expect editor.verdicts() == "1✓ Wall  2✗ Laptop"
  editor.select("Latency")
  expect editor.press("").contains("[Latency]") and editor.verdicts() == "1✓ Wall  2✗ Laptop"
  expect editor.saved_report() == """
    Breakpoints of "Dashboard" at a height of 36

    111 and up    Nothing is folded.
    98 to 110     Row "Hosts" folds: CPU, Memory, Disk
    71 to 97      Row "Charts" folds: Traffic, Latency
    42 to 70      Row "Dashboard" folds: Main, Side
    1 to 41       Too small. The panes need at least 42×14.

    Screen "Wall" (240×67) passes.
      In view: Traffic 108×30, Latency 67×30, CPU 58×16, Memory 58×16, Disk 58×16, Logs 176×17, Alerts 61×43, On call 61×21
      Behind tabs: Deploys

    Screen "Laptop" (94×36) fails.
      In view: Traffic 57×14, CPU 57×9, Logs 57×9, Alerts 34×22, On call 34×11
      Behind tabs: Latency (required), Memory, Disk, Deploys
      It would pass at a width of 98.

    """
}

test "a verdict follows each edit while another screen is previewed" {
  var editor = with_requirements()
  _ = editor.press_on("Latency", "1www")
  expect editor.verdicts() == "1✓ Wall  2✗ Laptop"
  expect editor.saved_report().ends_with("  It would pass at a width of 95.\n")
  expect editor.press("w").contains("240×67 · ") and editor.verdicts() == "1✓ Wall  2✓ Laptop"
  expect editor.press("u").contains("240×67 · ") and editor.verdicts() == "1✓ Wall  2✗ Laptop"
}

test "a requirement follows its pane and not its name, through saving, removing and undo" {
  var editor = with_requirements()
  _ = editor.press_on("Memory", "\r{clear}Latency\r")
  _ = editor.press_on("Latency", "tsq")
  expect editor.session.has_quit()

  editor = Editor(80, 24)
  shown = editor.press("")
  expect shown.contains("Wall passes") and shown.contains("240×67 · ")
  at = each(0, 1)
  expect editor.required_on(at) == "Charts/Traffic Tabs 1/Latency Side/Alerts"
  _ = editor.press_on("Latency", "x")
  expect editor.verdicts() == "1✓ Wall  2✓ Laptop"
  _ = editor.press("u")
  expect editor.required_on(at) == "Charts/Traffic Tabs 1/Latency Side/Alerts"
  _ = editor.press("xa")
  expect editor.required_on(at) == "Charts/Traffic Side/Alerts"
}

test "two tabs of one group can't both be in view at any width" {
  var editor = Editor(80, 24)
  _ = editor.press(add_screen("Wall", "240x67"))
  _ = editor.press_on("Logs", "m")
  _ = editor.press_on("History", "m")
  expect editor.required_on(0) == "History/Logs History/Deploys"
  expect editor.saved_report()
    .ends_with("  Behind tabs: Deploys (required)\n  No wider screen would pass.\n")
  _ = editor.press("m")
  expect editor.required_on(0) == "" and editor.verdicts() == "1✓ Wall"
}

test "a screen that's too small fails, though it requires nothing" {
  var editor = Editor(80, 24)
  _ = editor.press(add_screen("Phone", "40x36"))
  too_small = "fails.\n  Too small. The panes need at least 42×14.\n"
  expect editor.saved_report()
    .ends_with("\n\nScreen \"Phone\" (40×36) {too_small}  It would pass at a width of 42.\n")
  _ = editor.press_on("Alerts", "m")
  expect editor.saved_report().ends_with("{too_small}  It would pass at a width of 71.\n")
  _ = editor.press("S\r\t{clear}120x13\r{escape}")
  expect editor.saved_report().ends_with("(120×13) {too_small}  No wider screen would pass.\n")
}

test "refusals and resizing the preview leave nothing to save, but a requirement does" {
  var editor = Editor(80, 24)
  _ = editor.press(add_screen("Wall", "240x67") + "s")
  expect editor.press("SaWall\r").contains("Another screen has that name.")
  expect editor.press("{clear}\r").contains("A name can't be blank")
  expect editor.press("New\t{clear}0x67\r").contains("numbers from 1 to 65535")
  expect editor.press("{escape}{escape}2").contains("There's no screen 2.")
  expect editor.press(left).contains("239×67 · ")
  expect editor.press("m").contains("No screen is current. Choose")
  expect editor.press("S").contains("240×67")

  requires = each(false, true)
  _ = editor.press(escape + if requires { "1mq" } else { "q" })
  expect editor.session.has_quit() == not requires
  expect (editor.app.dialog is some(:unsaved)) == requires
}

test "nine screens fit, and removing one moves the rest up with their requirements" {
  var editor = Editor(80, 24)
  for at, name in [
    "Deploys", "Traffic", "Latency", "CPU", "Memory", "Disk", "Logs", "Alerts", "On call",
  ] {
    _ = editor.press(add_screen("S{at + 1}", "94x36"))
    _ = editor.press_on(name, "m")
  }

  nine = "1✗ S1  2✓ S2  3✗ S3  4✓ S4  5✗ S5  6✗ S6  7✓ S7  8✓ S8  9✓ S9"
  expect editor.press("Sa").contains("more than nine screens") and editor.verdicts() == nine
  _ = editor.press("{up.repeat(8)}x{escape}")
  expect editor.verdicts() == "1✓ S2  2✗ S3  3✓ S4  4✗ S5  5✗ S6  6✓ S7  7✓ S8  8✓ S9"
  expect editor.press("1").contains("S2 passes") and editor.required_on(0) == "Charts/Traffic"
  _ = editor.press("u")
  expect editor.verdicts() == nine and editor.required_on(0) == "History/Deploys"
  for number in 1..=9 {
    expect editor.press("{number}")
      .contains(" S{number} {if nine.contains("{number}✓") { "passes" } else { "fails" }}")
  }
}

test "once the last screen has gone, both files are as if there had been none" {
  var untouched = Editor(80, 24)
  _ = untouched.press("s")
  files = copy Fs.files
  expect not file("layout.json").contains("screens")
    and not file("layout.json").contains("required")
  Fs.files.clear()

  var editor = Editor(80, 24)
  _ = editor.press(add_screen("Wall", "240x67"))
  _ = editor.press_on("Traffic", "mSx{escape}")
  expect editor.press("1").contains("80×24 · ")
  _ = editor.press("2s")
  expect Fs.files == files
}

test "when a lone pane gains a neighbor, the screens move to the new top and it stays required" {
  var editor = editor_of(pane("Solo", 20, 5))
  _ = editor.press(add_screen("Desk", "120x36") + "ma")
  expect editor.saved_report().ends_with("  In view: Solo 58×34, Pane 1 59×34\n")
  :row(top) = json.decode<layout_file.Entry>(file("layout.json")) else panic("the top is a row")
  [:pane(solo), :pane(added)] = top.children else panic("it has two panes")
  expect top.name == "Row 1" and top.screens.map(screen => screen.name) == ["Desk"]
  expect file("layout.json").count(`"screens"`) == 1
  expect solo.name == "Solo" and solo.required_on == ["Desk"] and added.required_on.is_empty()
}
