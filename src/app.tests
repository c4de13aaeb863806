// The user's screens, tested by pressing keys.
import ./layout_file
import ./outlines { all_nodes }
import ./sample
import ./typing { Editor, add_screen, clear, down, escape, left, right, screen_after, up }

with typing

fn with_two_screens() -> Editor {
  var editor = Editor()
  _ = editor.press(add_screen("Wall", "240x67") + add_screen("Laptop", "94x36"))
  editor
}

fn Editor.screens(self) -> Text {
  @app.document.screens.map(screen => "{screen.name} {screen.size}").join(", ")
}

// Returns the current screen's name, and the preview's size.
fn Editor.previewed(self) -> Text {
  name = if @app.current_screen() is some(at) { @app.document.screens[at].name } else { "none" }
  "{name} {@app.screen}"
}

test "a screen is added at the preview's size, and then renamed, resized and removed" {
  var editor = Editor()
  expect editor.press(",S\rx").contains("There are none yet.")
  expect editor.press("a").contains("110×36")
  _ = editor.press(" Desk q \r")
  expect editor.screens() == "Desk q 110×36" and editor.previewed() == "Desk q 110×36"
  _ = editor.press("aWall\r{up}\r{clear}Tablet\r")
  expect editor.screens() == "Tablet 110×36, Wall 110×36" and editor.previewed() == "Tablet 110×36"
  _ = editor.press("{down}\r\t{clear}240x67\r{up}\r\t{clear}60\r")
  expect editor.screens() == "Tablet 60×36, Wall 240×67" and editor.previewed() == "Tablet 60×36"
  _ = editor.press("{down}x")
  expect editor.screens() == "Tablet 60×36"
  expect editor.press("x").contains("There are none yet.") and editor.app.past.size == 7
}

test "a refusal says why, and changes nothing" {
  var editor = with_two_screens()
  before = copy editor.app.document
  (typed, reason) = each(
    ("Wall ", "Another screen has that name."),
    (" ", "A name can't be blank"),
    ("Phone\t{clear}0x36", "numbers from 1 to 65535"),
    ("Phone\t{clear}40x65536", "numbers from 1 to 65535"),
  )
  expect editor.press("1S{down}" + each("a", "\r") + "{clear}{typed}\r").contains(reason)
  expect editor.app.dialog is some(:screen_details(_))
  expect not editor.press(escape).contains(reason) and editor.app.dialog is some(:screens(_))
  expect editor.app.document == before and editor.app.past.size == 2
  expect editor.previewed() == "Wall 240×67"
}

test "a number previews a screen, which is named above the preview" {
  var editor = with_two_screens()
  shown = editor.press("1").lines()
  at = shown.find_where(line => line.contains("240×67 · 0 folded")) else panic("it's previewed")
  expect shown[at - 1].contains("Wall")
  expect editor.press("3").contains("There's no screen 3.") and editor.previewed() == "Wall 240×67"
  expect editor.press("2").contains("94×36 · 2 folded") and editor.previewed() == "Laptop 94×36"
}

test "with no screens, 1 to 4 are the presets" {
  for at, size in ["80×24", "120×36", "180×50", "320×90"] {
    expect screen_after("-{at + 1}").contains("{size} · ")
  }

  expect screen_after("5").contains("There's no screen 5.")
}

test "any other change of the preview's size leaves no screen current, and isn't an edit" {
  var editor = with_two_screens()
  keys = each(left, right, ",", ".", "-", "+", "[", "]", "g50\r", "{left}{right}")
  expect editor.press(keys).contains("No screen is current.")
  expect editor.screens() == "Wall 240×67, Laptop 94×36" and editor.app.past.size == 2
}

test "a key that leaves the size as it was leaves the screen current" {
  var editor = with_two_screens()
  _ = editor.press("1" + each("]", "g240x67\r", "g0\r{escape}", "z", "a", "S{down}{escape}"))
  expect editor.previewed() == "Wall 240×67"
}

test "the current screen stays current as others come and go, and until it goes" {
  var editor = with_two_screens()
  _ = editor.press("S{up}x{escape}")
  expect editor.screens() == "Laptop 94×36" and editor.previewed() == "Laptop 94×36"
  _ = editor.press("u")
  expect editor.screens() == "Wall 240×67, Laptop 94×36" and editor.previewed() == "Laptop 94×36"
  _ = editor.press(each("u", "Sx{escape}"))
  expect editor.screens() == "Wall 240×67" and editor.previewed() == "none 94×36"
}

test "the preview follows the current screen through undo and redo" {
  var editor = with_two_screens()
  _ = editor.press("S\r!\t{clear}50x20\r{escape}u")
  expect editor.previewed() == "Laptop 94×36"
  _ = editor.press("U")
  expect editor.previewed() == "Laptop! 50×20"
  _ = editor.press("1u")
  expect editor.previewed() == "Wall 240×67"
}

test "a change to the screens is an unsaved edit, until it's undone" {
  var editor = with_two_screens()
  expect editor.press("q").contains("Save your edits?")
  _ = editor.press("{escape}uu")
  expect editor.app.document == Document.new(sample.dashboard())
  expect not editor.app.has_unsaved_edits()
}

test "whatever is pressed in and around the list, undo restores the layout" (choices: List<u8>) {
  keys: List<Text> = ["S", "a", "x", "m", "u", "U", "1", "3", "\r", "\t", up, down, escape, clear]
  var editor = with_two_screens()
  _ = editor.press("S")
  for choice in choices.first_items(40) { _ = editor.press(keys[choice % keys.size]) }
  _ = editor.press(escape + escape + "u".repeat(editor.app.past.size))
  expect editor.app.document == Document.new(sample.dashboard())
}

test "a layout opens on its first screen" {
  var editor = with_two_screens()
  editor.app = App.new(editor.app.document)
  expect editor.previewed() == "Wall 240×67" and not editor.app.has_unsaved_edits()
}

// What follows makes any run of edits, and compares the requirements with a model that knows
// nothing of ids. It goes by names, which these moves keep unique.

type Move =
  | edit_outline(Edit)
  | toggle
  | rename
  | widen_pane
  | add_screen(u8)
  | change_screen(u8)
  | remove_screen
  | undo
  | redo
  | reopen

// Before its move, a step chooses a line of the outline and a screen.
data Step { line: u8, screen: u8, move: Move }
type Steps = List<Step> where it.size <= 30

// The names of the panes that each screen requires.
type Model = List<Set<Text>>

fn pane_names(node: Node) -> Set<Text> {
  Set.of(all_nodes(node).filter(each => each.content is :pane(_)).map(each => each.name))
}

fn requirements(app: App) -> Model {
  app.document.screens.map(screen => {
    nodes = all_nodes(app.document.root).filter(node => screen.required.has(node.id))
    expect nodes.size == screen.required.size
    Set.of(nodes.map(node => node.name))
  })
}

fn toggle(edit app: App, edit model: Model) {
  names = pane_names(app.selection())
  app.toggle_required()
  edit required = model[app.current_screen() else return]
  required = if required.has_all(names) {
    required.difference(names)
  } else {
    required.union(names)
  }
}

// Makes a move that's at most one edit. `name` hasn't been used yet.
fn make_edit(edit app: App, edit model: Model, move: Move, name: Str) {
  at = app.current_screen()
  match move {
    :edit_outline(change) => app.apply(change)
    :toggle => toggle(edit app, edit model)
    :rename => {
      form = Form(app.selection())
      app.submit_details(Form { ..form, name })
      for edit required in model {
        if required.swap_remove(form.name) { required.add(name) }
      }
    }
    :widen_pane => app.adjust(:min_width, 20)
    :add_screen(width) => {
      app.submit_screen(ScreenForm { at: none, name, size: "{30 + width % 100}x30" })
      if model.size < 9 { model.push(Set()) }
    }
    :change_screen(height) => if at is not none {
      app.submit_screen(ScreenForm { at, name, size: "100x{10 + height % 30}" })
    }
    :remove_screen => if at is some(place) {
      app.remove_screen(place)
      _ = model.remove(place)
    }
    :undo | :redo | :reopen => panic("that isn't an edit")
  }

  remaining = pane_names(app.document.root)
  for edit required in model { required.retain_all(remaining) }
}

// Makes the moves, and after each compares the requirements with the model's and calls `check`.
fn play(steps: Steps, check: fn(App)) {
  var start = Document.new(sample.dashboard())
  for at, name in ["Wall", "Laptop"] {
    start.add_screen(name, Screen { width: 240 - at * 146, height: 36 })
    start.toggle_required(at, all_nodes(start.root)[1 - at])
  }

  var app = App.new(start), model = requirements(app), past = List<Model>(), undone = List<Model>()
  for count, step in steps {
    app.select_row(step.line % app.document.root.rows().size)
    app.choose_number(1 + step.screen % max(model.size, 1))
    match step.move {
      :undo => {
        app.undo()
        if past.pop() is some(earlier) { undone.push(replace(edit model, earlier)) }
      }
      :redo => {
        app.redo()
        if undone.pop() is some(later) { past.push(replace(edit model, later)) }
      }
      :reopen => {
        app = App.new(layout_file.decode(layout_file.encode(app.document)))
        (past, undone) = ([], [])
      }
      else => {
        before = copy model
        make_edit(edit app, edit model, step.move, "n{count}")
        if app.past.size > past.size { (past, undone) = (past + [before], []) }
      }
    }

    expect requirements(app) == model
    check(app)
  }
}

test "no run of edits drops or moves a requirement" (steps: Steps) {
  play(steps, _ => {})
}

test "after every edit, the verdicts on show are the report's" (steps: Steps) {
  play(steps, app => {
    written = app.report() else panic("nothing stops it")
    headings = written.lines().filter(line => line.starts_with("Screen "))
    expect headings.map(line => line.ends_with("passes.")) == app.verdicts.map(each => each.passes)
  })
}

// What follows does the same for the splits that are kept open, with a model of their names.

type OutlineMove = edit_outline(Edit) | keep_open | rename | undo | redo | reopen

// Before its move, a step chooses a line of the outline.
type OutlineSteps = List<(u8, OutlineMove)> where it.size <= 30

fn names_where(root: Node, is_wanted: fn(Node) -> Bool) -> Set<Text> {
  Set.of(all_nodes(root).filter(node => is_wanted(node)).map(node => node.name))
}

// Makes a move that's at most one edit. `name` hasn't been used yet.
fn edit_with_marks(edit app: App, edit kept: Set<Text>, move: OutlineMove, name: Str) {
  form = Form(app.selection())
  match move {
    :keep_open | :edit_outline(:toggle_kept_open) => {
      app.apply(:toggle_kept_open)
      if not kept.swap_remove(form.name) { kept.add(form.name) }
    }
    :edit_outline(change) => app.apply(change)
    :rename => {
      app.submit_details(Form { ..form, name })
      if kept.swap_remove(form.name) { kept.add(name) }
    }
    :undo | :redo | :reopen => panic("that isn't an edit")
  }

  kept.retain_all(names_where(app.document.root, node => node.content is :group(:row | :column, _)))
}

test "no run of edits drops a split's mark, or moves it to another group" (steps: OutlineSteps) {
  var start = Document.new(sample.dashboard())
  var kept = Set<Text>(), past = List<Set<Text>>(), undone = List<Set<Text>>()
  for split in all_nodes(start.root).filter(node => node.name is "Main" | "Hosts") {
    _ = start.apply(split.id, :toggle_kept_open)
    kept.add(split.name)
  }

  var app = App.new(start)
  for count, (line, move) in steps {
    app.select_row(line % app.document.root.rows().size)
    match move {
      :undo => {
        app.undo()
        if past.pop() is some(earlier) { undone.push(replace(edit kept, earlier)) }
      }
      :redo => {
        app.redo()
        if undone.pop() is some(later) { past.push(replace(edit kept, later)) }
      }
      :reopen => {
        app = App.new(layout_file.decode(layout_file.encode(app.document)))
        (past, undone) = ([], [])
      }
      else => {
        before = copy kept
        edit_with_marks(edit app, edit kept, move, "n{count}")
        if app.past.size > past.size { (past, undone) = (past + [before], []) }
      }
    }

    expect names_where(app.document.root, node => node.is_kept_open) == kept
  }
}
