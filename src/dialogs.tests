import ./layout_file
import ./outlines { pane }
import ./tree { Node }
import ./typing { Editor, clear, down, escape, left, run, screen_after, up }

with typing

test "a pane's details are typed, and undone in one step" {
  var editor = Editor()
  _ = editor.press("n\r{clear}Requests q{down}{clear}50\t{clear}10{down}{clear}0{down}{clear}3\r")
  expect editor.app.selection() == Node { ..pane("Requests q", 50, 10, 3, 0), id: 3 }
  expect editor.app.dialog is none and editor.app.past.size == 1
}

test "a bad number keeps the dialog open, and Esc changes nothing" {
  var editor = Editor()
  screen = editor.press("n\r!{down}x\r")
  expect screen.contains("Min width must be a whole number") and screen.contains("Traffic!")
  expect not editor.press("\x1b").contains("Traffic!") and editor.app.past.is_empty()
}

test "single keys adjust the numbers" {
  var editor = Editor()
  _ = editor.press("nWWwHHHhFFFFfIii")
  expect editor.app.selection() == Node { ..pane("Traffic", 37, 11, 8, 5), id: 3 }
}

test "any size can be typed" {
  expect screen_after("g65535x65535\r").contains("65535×65535 · 0 folded")
  expect screen_after("g0x9\r").contains("Type a size such as")
}

test "Esc closes any dialog, and changes nothing" {
  var editor = Editor()
  _ = editor.press(each("g30", "S", "b", "?", "\rname"))
  expect editor.app.dialog is not none
  _ = editor.press("\x1b")
  expect editor.app.dialog is none and editor.app.preview_size.width == 120
  expect not editor.app.has_unsaved_edits()
}

test "accepting the details as they are isn't an edit" {
  var editor = Editor()
  _ = editor.press("n\r\r")
  expect editor.app.dialog is none and editor.app.past.is_empty()
}

test "a group's name and share are typed, and it keeps what it holds" {
  var editor = Editor()
  before = editor.app.document.root.content
  _ = editor.press("\r{clear}Wall{down}{clear}7\r")
  expect editor.app.document.root == Node { id: 0, name: "Wall", share: 7, content: before }
}

fn alt(key: Str) -> Text { escape + key }

test "Alt keys leave a name as it was typed, and don't edit the layout" {
  expect run(["n\r by region", alt("f"), alt("b"), alt("d"), "\r", "sq", "\x03"]) == 0
  traffic = layout_file.decode(Fs.files["layout.json"]).root.rows()[3].node
  expect traffic.name == "Traffic by region" and traffic.share == 2
}

test "Alt-D leaves each dialog that's typed into as it was, and Esc by itself cancels it" {
  var editor = Editor(80, 24)
  (keys, typed) = each(("\r by region", "Charts by region"), ("g99x", "99x"), ("SaWall", "Wall"))
  before = editor.press("jj" + keys)
  expect before.contains(typed) and editor.press(alt("d")) == before
  after = editor.press(escape)
  expect not after.contains("Esc cancels") and not after.contains(typed)
  expect not editor.app.has_unsaved_edits()
}

// A terminal sends Alt as Esc before the key, or for some keys as a number in their sequence.
type AltKey = byte(Ascii) | char(Typed) | after_escape(Arrow) | numbered(Arrow) | delete

// No key sends a C1 control, and the terminal's parser doesn't read one as a key.
type Typed = Char where not '\u{80}' <= it <= '\u{9f}'
type Arrow = Char where 'A' <= it <= 'D'

fn AltKey.bytes(self) -> Text {
  match self {
    :byte(byte) => "{escape}{Char(byte)}"
    :char(char) => "{escape}{char}"
    :after_escape(arrow) => "{escape}\x1b[{arrow}"
    :numbered(arrow) => "\x1b[1;3{arrow}"
    :delete => "\x1b[3;3~"
  }
}

test "no Alt key does anything, in any field of any dialog" (keys: List<AltKey>, tabs: u8) {
  set_time_limit(120s)
  var pressed = Editor(80, 24), plain = Editor(80, 24)
  opening = each("n\r", "jj\r", "g", "Sa", "SaWall\r\r")
  typing = "\t".repeat(tabs % 5) + "12 34{left}"
  before = plain.press(opening + typing)
  _ = pressed.press(opening + typing)

  // Esc twice is two keys.
  for key in keys.first_items(8).filter(each => each.bytes() != escape + escape) {
    expect pressed.press(key.bytes()) == before
  }

  // The focus and the cursor haven't moved, and the next key isn't lost.
  expect pressed.press("5") == plain.press("5") and pressed.app.dialog == plain.app.dialog
  expect pressed.app.document == plain.app.document
}

test "where nothing is typed, Esc and a quick key are still two keys" {
  var quick = Editor(80, 24), slow = Editor(80, 24)
  (opening, key) = (each("n", "nS", "nb", "n?", "naq"), each("f", "\r", up, escape))
  _ = slow.press(opening + escape)
  expect quick.press(opening + escape + key) == slow.press(key)
}
