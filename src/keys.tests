import ./document { Document }
import ./editing { Edit }
import ./outlines { pane, row }
import ./sample
import ./typing { Editor, add_screen, editor_of, screen_after }

with typing

test "no two actions share a key" {
  expect Action.all.all(action => Action.all.count(other => other.key == action.key) == 1)
}

test "an edit shows in the outline and the preview at once" {
  screen = screen_after("4jjjta")
  expect screen.contains("Tabs 1") and screen.contains("[Pane 1]")
}

table EditKey    | key: Str | change: Edit {
  add_pane       | "a"      | :add_pane
  wrap_in_row    | "r"      | :wrap(:row)
  wrap_in_column | "c"      | :wrap(:column)
  wrap_in_tabs   | "t"      | :wrap(:tabs)
  next_kind      | " "      | :next_kind
  keep_open      | "o"      | :toggle_kept_open
  dissolve       | "d"      | :dissolve
  remove         | "x"      | :remove
  move_down      | "J"      | :move_down
  move_up        | "K"      | :move_up
  move_out       | "<"      | :move_out
  move_in        | ">"      | :move_in
}

test "each key makes the edit that the help gives for it" {
  var editor = Editor()
  _ = editor.press("jjjjj")  // Hosts can be edited in every way, each with a different result.
  expected = each(EditKey.all)
  edited = editing.apply(editor.app.document.root, editor.app.selected, expected.change)
  _ = editor.press(expected.key)
  expect (editor.app.document.root, editor.app.selected) == edited
}

test "no key but s makes an edit count as saved" {
  var editor = Editor()
  _ = editor.press("a")
  editor.session.send_event(
    :key(each(Action.all.filter(action => action is not :save)).key, :plain)
  )
  _ = editor.press("")
  expect editor.app.saved == Document.new(sample.dashboard())
}

test "a refused edit says why, until the next key" {
  expect screen_after("x").contains("A layout needs at least one pane.")
  expect not screen_after("xj").contains("A layout needs")
}

test "undo goes back through the edits, and redo forward until there's a new one" {
  var editor = Editor()
  _ = editor.press("jjxac")
  edited = copy editor.app.document.root
  _ = editor.press("uuu")
  expect editor.app.document.root == sample.dashboard() and editor.app.selection().name == "Charts"
  expect editor.press("u").contains("nothing to undo")
  _ = editor.press("UUU")
  expect editor.app.document.root == edited
  expect editor.press("uaU").contains("nothing to redo")
}

test "whatever keys are pressed, undo restores the outline" (actions: List<Action>) {
  var editor = Editor(60, 12)
  for action in actions.first_items(25).filter(each => each is not :quit) {
    editor.session.send_event(:key(action.key, :plain))
    _ = editor.press("")
    editor.app.dialog = none
    _ = editor.press("")
  }

  _ = editor.press("u".repeat(editor.app.past.size))
  expect editor.app.document.root == sample.dashboard()
}

test "the help fits a small terminal, and takes the keys while it's open" {
  var editor = Editor(80, 24)
  screen = editor.press("?")
  expect Action.all.all(action => screen.contains(action.help))
  expect screen.contains("◆ kept open")
  expect not editor.press("a\x1b").contains("Keys") and editor.app.past.is_empty()
}

test "[ and ] step through the widths where the layout changes" {
  var editor = Editor()
  for width in [110, 97, 70, 41] { expect editor.press("[").contains("{width}×36 · ") }
  expect editor.press("[").contains("Nothing changes on a narrower screen.")
  for width in [42, 71, 98, 111] { expect editor.press("]").contains("{width}×36 · ") }
  expect editor.press("]").contains("Nothing changes on a wider screen.")
}

test "[ and ] follow the height that's chosen" {
  expect screen_after("g120x13\r[").contains("Nothing changes on a narrower screen.")
  expect screen_after("g50x13\r]").contains("Nothing changes on a wider screen.")
}

test "] stops at the widest screen, though the report goes on beyond it" {
  var editor = editor_of(row("R", [pane("A", 65_000, 1), pane("B", 533, 1)]))
  expect editor.press("]").contains("65002×36 · ")
  expect editor.press("]").contains("Nothing changes on a wider screen.")
  expect editor.saved_report() == """
    Breakpoints of "R" at a height of 36

    65536 and up  Nothing is folded.
    65002 to 65535  Row "R" folds: A, B
    1 to 65001    Too small. The panes need at least 65002×3.

    """
}

test "b shows the report for the outline as it is now" {
  expect screen_after("nWb").contains("99 to 110     Row \"Hosts\" folds")
}

test "b goes on to each screen's block, which paging brings into view" {
  var editor = Editor(80, 24)
  for number in 1..=9 { _ = editor.press(add_screen("S{number}", "94x36")) }
  first = editor.press("b")
  expect first.contains("Screen \"S1\" (94×36) passes.") and not first.contains("Screen \"S9\"")
  last = editor.press("\x1b[6~".repeat(3))
  expect last.contains("Screen \"S9\" (94×36) passes.") and last.starts_with("1✓ S1  2✓ S2")
}
