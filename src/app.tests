// Generated runs of edits, undo, redo and reopening, compared with models that go by names.
import ./layout_file
import ./outlines { all_nodes, all_panes, names_where }
import ./sample

// What follows makes any run of edits, and compares the requirements with a model that knows
// nothing of ids. It goes by names, which these moves keep unique.

type Move =
  | edit_outline(Edit)
  | toggle
  | rename
  | widen_pane
  | add_screen(u8)
  | change_screen(u8)
  | remove_screen
  | undo
  | redo
  | reopen

// Before its move, a step chooses a line of the outline and a screen.
data Step { line: u8, screen: u8, move: Move }
type Steps = List<Step> where it.size <= 30

// The names of the panes that each screen requires.
type Model = List<Set<Text>>

fn pane_names(node: Node) -> Set<Text> { Set.of(all_panes(node).map(each => each.name)) }

fn requirements(app: App) -> Model {
  app.document.screens.map(screen => {
    nodes = all_nodes(app.document.root).filter(node => screen.required.has(node.id))
    expect nodes.size == screen.required.size
    Set.of(nodes.map(node => node.name))
  })
}

fn toggle(edit app: App, edit model: Model) {
  names = pane_names(app.selection())
  app.toggle_required()
  edit required = model[app.current_screen() else return]
  required = if required.has_all(names) {
    required.difference(names)
  } else {
    required.union(names)
  }
}

// Makes a move that's at most one edit. `name` hasn't been used yet.
fn make_edit(edit app: App, edit model: Model, move: Move, name: Str) {
  at = app.current_screen()
  match move {
    :edit_outline(change) => app.apply(change)
    :toggle => toggle(edit app, edit model)
    :rename => {
      form = Form(app.selection())
      app.submit_details(Form { ..form, name })
      for edit required in model {
        if required.swap_remove(form.name) { required.add(name) }
      }
    }
    :widen_pane => app.adjust(:min_width, 20)
    :add_screen(width) => {
      app.submit_screen(ScreenForm { at: none, name, size: "{30 + width % 100}x30" })
      if model.size < 9 { model.push(Set()) }
    }
    :change_screen(height) => if at is not none {
      app.submit_screen(ScreenForm { at, name, size: "100x{10 + height % 30}" })
    }
    :remove_screen => if at is some(place) {
      app.remove_screen(place)
      _ = model.remove(place)
    }
    :undo | :redo | :reopen => panic("that isn't an edit")
  }

  remaining = pane_names(app.document.root)
  for edit required in model { required.retain_all(remaining) }
}

// Makes the moves, and after each compares the requirements with the model's and calls `check`.
fn play(steps: Steps, check: fn(App)) {
  var start = Document.new(sample.dashboard())
  for at, name in ["Wall", "Laptop"] {
    start.add_screen(name, Screen { width: 240 - at * 146, height: 36 })
    start.toggle_required(at, all_nodes(start.root)[1 - at])
  }

  var app = App.new(start), model = requirements(app), past = List<Model>(), undone = List<Model>()
  for count, step in steps {
    app.select_row(step.line % app.document.root.rows().size)
    app.choose_number(1 + step.screen % max(model.size, 1))
    match step.move {
      :undo => {
        app.undo()
        if past.pop() is some(earlier) { undone.push(replace(edit model, earlier)) }
      }
      :redo => {
        app.redo()
        if undone.pop() is some(later) { past.push(replace(edit model, later)) }
      }
      :reopen => {
        app = App.new(layout_file.decode(layout_file.encode(app.document)))
        (past, undone) = ([], [])
      }
      else => {
        before = copy model
        make_edit(edit app, edit model, step.move, "n{count}")
        if app.past.size > past.size { (past, undone) = (past + [before], []) }
      }
    }

    expect requirements(app) == model
    check(app)
  }
}

test "no run of edits drops or moves a requirement" (steps: Steps) {
  play(steps, _ => {})
}

test "after every edit, the verdicts on show are the report's" (steps: Steps) {
  play(steps, app => {
    written = app.report() else panic("nothing stops it")
    headings = written.lines().filter(line => line.starts_with("Screen "))
    expect headings.map(line => line.ends_with("passes.")) == app.verdicts.map(each => each.passes)
  })
}

// What follows does the same for the splits that are kept open, with a model of their names.

type OutlineMove = edit_outline(Edit) | keep_open | rename | undo | redo | reopen

// Before its move, a step chooses a line of the outline.
type OutlineSteps = List<(u8, OutlineMove)> where it.size <= 30

// Makes a move that's at most one edit. `name` hasn't been used yet.
fn edit_with_marks(edit app: App, edit kept: Set<Text>, move: OutlineMove, name: Str) {
  form = Form(app.selection())
  match move {
    :keep_open | :edit_outline(:toggle_kept_open) => {
      app.apply(:toggle_kept_open)
      if not kept.swap_remove(form.name) { kept.add(form.name) }
    }
    :edit_outline(change) => app.apply(change)
    :rename => {
      app.submit_details(Form { ..form, name })
      if kept.swap_remove(form.name) { kept.add(name) }
    }
    :undo | :redo | :reopen => panic("that isn't an edit")
  }

  splits = names_where(app.document.root, node => node.content is :group(:row | :column, _))
  kept.retain_all(Set.of(splits))
}

test "no run of edits drops a split's mark, or moves it to another group" (steps: OutlineSteps) {
  var start = Document.new(sample.dashboard())
  var kept = Set<Text>(), past = List<Set<Text>>(), undone = List<Set<Text>>()
  for split in all_nodes(start.root).filter(node => node.name is "Main" | "Hosts") {
    _ = start.apply(split.id, :toggle_kept_open)
    kept.add(split.name)
  }

  var app = App.new(start)
  for count, (line, move) in steps {
    app.select_row(line % app.document.root.rows().size)
    match move {
      :undo => {
        app.undo()
        if past.pop() is some(earlier) { undone.push(replace(edit kept, earlier)) }
      }
      :redo => {
        app.redo()
        if undone.pop() is some(later) { past.push(replace(edit kept, later)) }
      }
      :reopen => {
        app = App.new(layout_file.decode(layout_file.encode(app.document)))
        (past, undone) = ([], [])
      }
      else => {
        before = copy kept
        edit_with_marks(edit app, edit kept, move, "n{count}")
        if app.past.size > past.size { (past, undone) = (past + [before], []) }
      }
    }

    expect Set.of(names_where(app.document.root, node => node.is_kept_open)) == kept
  }
}
