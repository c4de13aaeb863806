// The boxes that open above the outline.
import extra/term_ui as ui
import extra/tui { Style }
import ./app { App }
import ./keys { Action }

pub fn show(edit app: App) {
  dialog = app.dialog else return
  match dialog {
    :help => help(edit app)
  }
}

fn help(edit app: App) {
  described = Action.all.filter(action => not action.label.is_empty())
  ui.dialog("help", "Keys (Esc closes)", width: :fixed(80), () => {
    ui.row(gap: 1, () => {
      for half in described.chunks(described.size.ceil_div(2)) {
        ui.column(width: :fill, () => for action in half { key_line(action) })
      }
    })

    if is_dismissed() or ui.is_pressed(:char('?')) { app.dialog = none }
  })
}

fn key_line(action: Action) {
  ui.row(() => {
    ui.label(action.label, style: Style { bold: true }, width: :fixed(8))
    ui.label(action.help)
  })
}

fn is_dismissed() -> Bool { ui.is_pressed(:escape) or ui.is_pressed(:char('q')) }
