// The boxes that open above the outline.
import extra/term_ui as ui
import extra/tui { Style }
import ./app { App }
import ./details { Form, ScreenForm }
import ./keys { Action }
import ./marks
import ./tree { kept_open_symbol }

const kept_open_legend = "{kept_open_symbol} kept open, and folded only as a last resort"

const screen_columns = [
  ui.TableColumn { title: "Key", width: :fit },
  ui.TableColumn { title: "Name" },
  ui.TableColumn { title: "Size", width: :fit, align: :right },
  ui.TableColumn { title: "Verdict", width: :fit },
]

// `rows` is the room between the line of verdicts and the status line.
pub fn show(edit app: App, rows: Size) {
  dialog = app.dialog else return
  match dialog {
    :help => help(edit app)
    :details(form) => ask_details(edit app, form)
    :size(typed) => ask_size(edit app, typed)
    :screens(selected) => list_screens(edit app, selected)
    :screen_details(form) => ask_screen_details(edit app, form)
    :report(text) => show_report(edit app, text, rows)
    :unsaved => ask_to_save(edit app)
  }
}

fn ask_details(edit app: App, take form: Form) {
  ui.dialog("details", "Edit (Enter accepts, Esc cancels)", () => {
    var is_submitted = field("Name", edit form.name)
    for edit entry in form.entries {
      if field(entry.number.title, edit entry.text) { is_submitted = true }
    }

    app.dialog = :details(form)
    if is_submitted { app.submit_details(form) }
    handle_escape_and_alt(edit app, (edit canceled) => canceled.close_dialog())
  })
}

fn ask_size(edit app: App, take typed: Text) {
  ui.dialog("size", "Screen size (Enter accepts, Esc cancels)", () => {
    is_submitted = ui.text_input("size", edit typed, placeholder: "{app.preview_size}")
    app.dialog = :size(typed)
    if is_submitted { app.submit_size(typed) }
    handle_escape_and_alt(edit app, (edit canceled) => canceled.close_dialog())
  })
}

fn list_screens(edit app: App, selected: Size) {
  ui.dialog("screens", "Screens", () => {
    screens = app.document.screens
    at = ui.table_list(
      "screens",
      screen_columns,
      screens.size,
      selected,
      height: :fixed(screens.size + 1),
      (row, column) => match column {
        0 => ui.label("{row + 1}")
        1 => ui.label(screens[row].name)
        2 => ui.label("{screens[row].size}", align: :right)
        else => ui.label(app.verdicts[row].word())
      },
    )

    if at != selected { app.list_screens(at) }
    if ui.is_pressed(:char('a'), help: "add") { app.ask_for_new_screen() }
    if screens.is_empty() {
      ui.label("There are none yet.")
    } else {
      if ui.is_pressed(:enter, help: "edit") { app.ask_to_change_screen(at) }
      if ui.is_pressed(:char('x'), help: "remove") { app.remove_screen(at) }
    }

    if ui.is_pressed(:escape, help: "close")
        or ui.is_pressed(:char('q'))
        or ui.is_pressed(:char('S')) {
      app.close_dialog()
    }

    ui.key_help()
  })
}

fn ask_screen_details(edit app: App, take form: ScreenForm) {
  ui.dialog("screen details", "Screen (Enter accepts, Esc cancels)", () => {
    var is_submitted = field("Name", edit form.name)
    if field("Size", edit form.size) { is_submitted = true }
    app.dialog = :screen_details(form)
    if is_submitted { app.submit_screen(form) }
    handle_escape_and_alt(edit app, (edit canceled) => {
      canceled.list_screens(form.at else canceled.current_screen() else 0)
    })
  })
}

// For a dialog that's typed into. Calls `cancel` at Esc by itself, closes the dialog at Esc twice,
// and swallows Alt keys.
//
// Most Alt keys arrive as Esc and then the key. Keys that arrive together are all handled before
// any timer, so an Esc is by itself if the shortest timer beats the next key.
fn handle_escape_and_alt(edit app: App, cancel: fn(edit App)) {
  ui.intercept_keys(event => {
    :key(key, mods) = event else return false
    follows_escape = replace(edit app.is_escape_pending, false)
    if key is not :escape or mods.has_alt { return follows_escape or mods.has_alt }

    // A second Esc would close the list of screens, if the first went back to that.
    if follows_escape { app.close_dialog() } else { app.is_escape_pending = true }
    true
  })

  if app.is_escape_pending and ui.after("escape", 1ms) {
    app.is_escape_pending = false
    cancel(edit app)
  }
}

// Returns true at Enter.
fn field(title: Str, edit text: Text) -> Bool {
  var is_submitted = false
  ui.row(() => {
    ui.label(title, style: Style { bold: true }, width: :fixed(12))
    is_submitted = ui.text_input(title, edit text)
  })

  is_submitted
}

fn ask_to_save(edit app: App) {
  ui.dialog("unsaved", "Save your edits?", () => {
    if ui.is_pressed(:char('y'), help: "save and quit") {
      app.close_dialog()
      app.request = :save_and_quit
    }

    if ui.is_pressed(:char('n'), help: "discard") { app.request = :quit }
    if ui.is_pressed(:escape, help: "go back") { app.close_dialog() }
    ui.key_help()
  })
}

fn show_report(edit app: App, text: Str, rows: Size) {
  // A long report mustn't cover the line of verdicts.
  height: ui.Length = if app.verdicts.is_empty() { :fit } else { :at_most(rows) }
  ui.dialog(
    "report",
    "Report (PgUp and PgDn scroll, Esc closes)",
    width: :fixed(80),
    height: height,
    () => {
      ui.text(text.trim_end())
      if is_dismissed() or ui.is_pressed(:char('b')) { app.close_dialog() }
    },
  )
}

fn help(edit app: App) {
  described = Action.all.filter(action => not action.label.is_empty())
  ui.dialog("help", "Keys (Esc closes)", width: :fixed(80), () => {
    ui.row(gap: 1, () => {
      for half in described.chunks(described.size.ceil_div(2)) {
        ui.column(width: :fill, () => for action in half { key_line(action) })
      }
    })

    ui.label(marks.legend, style: Style { dim: true })
    ui.label(kept_open_legend, style: Style { dim: true })
    if is_dismissed() or ui.is_pressed(:char('?')) { app.close_dialog() }
  })
}

fn key_line(action: Action) {
  ui.row(() => {
    ui.label(action.label, style: Style { bold: true }, width: :fixed(8))
    ui.label(action.help)
  })
}

fn is_dismissed() -> Bool { ui.is_pressed(:escape) or ui.is_pressed(:char('q')) }
