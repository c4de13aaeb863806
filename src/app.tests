// Generated runs of edits, undo, redo and reopening. After each move, the requirements and the
// splits that are kept open are compared with a model that knows nothing of ids. It goes by names,
// which these moves keep unique.
import ./layout_file
import ./outlines { all_nodes, all_panes, names_where, node_named }
import ./sample

type Move =
  | edit_outline(Edit)
  | keep_open
  | toggle_required
  | rename
  | widen_pane
  | add_screen(u8)
  | change_screen(u8)
  | remove_screen
  | undo
  | redo
  | reopen

// Before its move, a step chooses a line of the outline and a screen.
data Step { line: u8, screen: u8, move: Move }
type Steps = List<Step> where it.size <= 30

// With only these moves, many more of a run's steps touch a split that's kept open.
type OutlineMove = Move
  where it is :edit_outline(_) | :keep_open | :rename | :undo | :redo | :reopen

type OutlineSteps = List<(u8, OutlineMove)> where it.size <= 30

// The names of the panes that each screen requires, and of the splits that are kept open.
data Model { required: List<Set<Text>>, kept: Set<Text> }

fn model_of(document: Document) -> Model {
  required = document.screens.map(screen => {
    names = names_where(document.root, node => screen.required.has(node.id))
    expect names.size == screen.required.size
    Set.of(names)
  })

  Model { required, kept: Set.of(names_where(document.root, node => node.is_kept_open)) }
}

fn pane_names(node: Node) -> Set<Text> { Set.of(all_panes(node).map(each => each.name)) }

fn toggle_required(edit app: App, edit model: Model) {
  names = pane_names(app.selection())
  app.toggle_required()
  edit required = model.required[app.current_screen() else return]
  required = if required.has_all(names) {
    required.difference(names)
  } else {
    required.union(names)
  }
}

// Makes a move that's at most one edit. `name` hasn't been used yet.
fn make_edit(edit app: App, edit model: Model, move: Move, name: Str) {
  at = app.current_screen()
  form = Form(app.selection())
  match move {
    :keep_open | :edit_outline(:toggle_kept_open) => {
      app.apply(:toggle_kept_open)
      if not model.kept.swap_remove(form.name) { model.kept.add(form.name) }
    }
    :edit_outline(change) => app.apply(change)
    :toggle_required => toggle_required(edit app, edit model)
    :rename => {
      app.submit_details(Form { ..form, name })
      if model.kept.swap_remove(form.name) { model.kept.add(name) }
      for edit required in model.required {
        if required.swap_remove(form.name) { required.add(name) }
      }
    }
    :widen_pane => app.adjust(:min_width, 20)
    :add_screen(width) => {
      app.submit_screen(ScreenForm { at: none, name, size: "{30 + width % 100}x30" })
      if model.required.size < 9 { model.required.push(Set()) }
    }
    :change_screen(height) => if at is not none {
      app.submit_screen(ScreenForm { at, name, size: "100x{10 + height % 30}" })
    }
    :remove_screen => if at is some(place) {
      app.remove_screen(place)
      _ = model.required.remove(place)
    }
    :undo | :redo | :reopen => panic("that isn't an edit")
  }

  root = app.document.root
  panes = pane_names(root)
  for edit required in model.required { required.retain_all(panes) }
  model.kept.retain_all(
    Set.of(names_where(root, node => node.content is :group(:row | :column, _)))
  )
}

// Makes the moves, and after each compares the document with the model and calls `check`.
fn play(start: Document, steps: [Step], check: fn(App)) {
  var app = App.new(start), model = model_of(start), past = List<Model>(), undone = List<Model>()
  for count, step in steps {
    app.select_row(step.line % app.document.root.rows().size)
    app.choose_number(1 + step.screen % max(model.required.size, 1))
    match step.move {
      :undo => {
        app.undo()
        if past.pop() is some(earlier) { undone.push(replace(edit model, earlier)) }
      }
      :redo => {
        app.redo()
        if undone.pop() is some(later) { past.push(replace(edit model, later)) }
      }
      :reopen => {
        app = App.new(layout_file.decode(layout_file.encode(app.document)))
        (past, undone) = ([], [])
      }
      else => {
        before = copy model
        make_edit(edit app, edit model, step.move, "n{count}")
        if app.past.size > past.size { (past, undone) = (past + [before], []) }
      }
    }

    expect model_of(app.document) == model
    check(app)
  }
}

fn with_requirements() -> Document {
  var start = Document.new(sample.dashboard())
  for at, name in ["Wall", "Laptop"] {
    start.add_screen(name, Extent { width: 240 - at * 146, height: 36 })
    start.toggle_required(at, all_nodes(start.root)[1 - at])
  }

  start
}

test "no run of edits drops or moves a requirement" (steps: Steps) {
  play(with_requirements(), steps, _ => {})
}

test "after every edit, the verdicts on show are the report's" (steps: Steps) {
  play(with_requirements(), steps, app => {
    written = app.report() else panic("nothing stops it")
    headings = written.lines().filter(line => line.starts_with("Screen "))
    expect headings.map(line => line.ends_with("passes.")) == app.verdicts.map(each => each.passes)
  })
}

test "no run of edits releases a kept split, or keeps another group open" (steps: OutlineSteps) {
  var start = Document.new(sample.dashboard())
  for name in ["Main", "Hosts"] {
    _ = start.apply(node_named(start.root, name).id, :toggle_kept_open)
  }

  expect model_of(start).kept == Set.of(["Main", "Hosts"])
  play(start, steps.map(((line, move)) => Step { line, screen: 0, move }), _ => {})
}
