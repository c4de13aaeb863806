import ./sample
import ./typing { Editor, screen_after }

test "no two actions share a key" {
  expect Action.all.all(action => Action.all.count(other => other.key == action.key) == 1)
}

test "an edit shows in the outline and the preview at once" {
  screen = screen_after("4jjjta")
  expect screen.contains("Tabs 1") and screen.contains("[Pane 1]")
}

test "a refused edit says why, until the next key" {
  expect screen_after("x").contains("A layout needs at least one pane.")
  expect not screen_after("xj").contains("A layout needs")
}

test "undo goes back through the edits, and redo forward until there's a new one" {
  var editor = Editor()
  _ = editor.press("jjxac")
  edited = copy editor.app.root
  _ = editor.press("uuu")
  expect editor.app.root == sample.dashboard() and editor.app.selection().name == "Charts"
  expect editor.press("u").contains("nothing to undo")
  _ = editor.press("UUU")
  expect editor.app.root == edited
  expect editor.press("uaU").contains("nothing to redo")
}

test "whatever keys are pressed, undo restores the outline" (actions: List<Action>) {
  var editor = Editor(60, 12)
  for action in actions.first_items(25).filter(each => each is not :quit) {
    editor.session.send_event(:key(action.key, :plain))
    _ = editor.press("")
    editor.app.dialog = none
    _ = editor.press("")
  }

  _ = editor.press("u".repeat(editor.app.past.size))
  expect editor.app.root == sample.dashboard()
}

test "the help fits a small terminal, and takes the keys while it's open" {
  var editor = Editor(80, 24)
  screen = editor.press("?")
  expect Action.all.all(action => screen.contains(action.help))
  expect not editor.press("a\x1b").contains("Keys") and editor.app.past.is_empty()
}

test "[ and ] step through the widths where the layout changes" {
  var editor = Editor()
  for width in [110, 97, 70, 41] { expect editor.press("[").contains("{width}×36 · ") }
  expect editor.press("[").contains("Nothing changes on a narrower screen.")
  for width in [42, 71, 98, 111] { expect editor.press("]").contains("{width}×36 · ") }
  expect editor.press("]").contains("Nothing changes on a wider screen.")
}

test "b shows the report for the outline as it is now" {
  expect screen_after("nWb").contains("99 to 110     Row \"Hosts\" folds")
}
