// The boxes that open above the outline.
import extra/term_ui as ui
import extra/tui { Style }
import ./app { App }
import ./details { Form }
import ./keys { Action }

pub fn show(edit app: App) {
  dialog = app.dialog else return
  match dialog {
    :help => help(edit app)
    :details(form) => ask_details(edit app, form)
    :size(typed) => ask_size(edit app, typed)
    :report(text) => show_report(edit app, text)
    :unsaved => ask_to_save(edit app)
  }
}

fn ask_details(edit app: App, take form: Form) {
  ui.dialog("details", "Edit (Enter accepts, Esc cancels)", () => {
    var is_submitted = field("Name", edit form.name)
    for edit entry in form.entries {
      if field(entry.number.title, edit entry.text) { is_submitted = true }
    }

    app.dialog = :details(form)
    if is_submitted { app.submit_details(form) }
    if ui.is_pressed(:escape) { app.close_dialog() }
  })
}

fn ask_size(edit app: App, take typed: Text) {
  ui.dialog("size", "Screen size (Enter accepts, Esc cancels)", () => {
    is_submitted = ui.text_input("size", edit typed, placeholder: "{app.screen}")
    app.dialog = :size(typed)
    if is_submitted { app.submit_size(typed) }
    if ui.is_pressed(:escape) { app.close_dialog() }
  })
}

// Returns true at Enter.
fn field(title: Str, edit text: Text) -> Bool {
  var is_submitted = false
  ui.row(() => {
    ui.label(title, style: Style { bold: true }, width: :fixed(12))
    is_submitted = ui.text_input(title, edit text)
  })

  is_submitted
}

fn ask_to_save(edit app: App) {
  ui.dialog("unsaved", "Save your edits?", () => {
    if ui.is_pressed(:char('y'), help: "save and quit") {
      app.close_dialog()
      app.request = :save_and_quit
    }

    if ui.is_pressed(:char('n'), help: "discard") { app.request = :quit }
    if ui.is_pressed(:escape, help: "go back") { app.close_dialog() }
    ui.key_help()
  })
}

fn show_report(edit app: App, text: Str) {
  ui.dialog("report", "Report (Esc closes)", width: :fixed(80), () => {
    ui.text(text.trim_end())
    if is_dismissed() or ui.is_pressed(:char('b')) { app.close_dialog() }
  })
}

fn help(edit app: App) {
  described = Action.all.filter(action => not action.label.is_empty())
  ui.dialog("help", "Keys (Esc closes)", width: :fixed(80), () => {
    ui.row(gap: 1, () => {
      for half in described.chunks(described.size.ceil_div(2)) {
        ui.column(width: :fill, () => for action in half { key_line(action) })
      }
    })

    if is_dismissed() or ui.is_pressed(:char('?')) { app.close_dialog() }
  })
}

fn key_line(action: Action) {
  ui.row(() => {
    ui.label(action.label, style: Style { bold: true }, width: :fixed(8))
    ui.label(action.help)
  })
}

fn is_dismissed() -> Bool { ui.is_pressed(:escape) or ui.is_pressed(:char('q')) }
