import ./outlines { pane }
import ./tree { Node }
import ./typing { Editor, clear, down, screen_after }

test "a pane's details are typed, and undone in one step" {
  var editor = Editor()
  _ = editor.press("n\r{clear}Requests q{down}{clear}50\t{clear}10{down}{clear}0{down}{clear}3\r")
  expect editor.app.selection() == Node { ..pane("Requests q", 50, 10, 3, 0), id: 3 }
  expect editor.app.dialog is none and editor.app.past.size == 1
}

test "a bad number keeps the dialog open, and Esc changes nothing" {
  var editor = Editor()
  screen = editor.press("n\r!{down}x\r")
  expect screen.contains("Min width must be a whole number") and screen.contains("Traffic!")
  expect not editor.press("\x1b").contains("Traffic!") and editor.app.past.is_empty()
}

test "single keys adjust the numbers" {
  var editor = Editor()
  _ = editor.press("nWWwHHHhFFFFfIii")
  expect editor.app.selection() == Node { ..pane("Traffic", 37, 11, 8, 5), id: 3 }
}

test "any size can be typed" {
  expect screen_after("g65535x65535\r").contains("65535×65535 · 0 folded")
  expect screen_after("g0x9\r").contains("Type a size such as")
}

test "Esc closes any dialog, and changes nothing" {
  var editor = Editor()
  _ = editor.press(each("g30", "S", "b", "?", "\rname"))
  expect editor.app.dialog is not none
  _ = editor.press("\x1b")
  expect editor.app.dialog is none and editor.app.screen.width == 120
  expect not editor.app.has_unsaved_edits()
}

test "accepting the details as they are isn't an edit" {
  var editor = Editor()
  _ = editor.press("n\r\r")
  expect editor.app.dialog is none and editor.app.past.is_empty()
}

test "a group's name and share are typed, and it keeps what it holds" {
  var editor = Editor()
  before = editor.app.document.root.content
  _ = editor.press("\r{clear}Wall{down}{clear}7\r")
  expect editor.app.document.root == Node { id: 0, name: "Wall", share: 7, content: before }
}
