// panes LAYOUT REPORT
//
// Edits a dashboard's layout, beside a preview of how it folds.
import cli
import io
import screen_io { ScreenIo }
import system
import terminal
import extra/term_ui as ui
import ./app { App }
import ./document { Document }
import ./layout_file
import ./sample
import ./storage { Files }
import ./view

// Arranges a dashboard's panes, and previews how they fold on smaller screens.
data Options {
  layout: cli.File,  // the tree, as JSON. A new one starts as a sample
  report: cli.File,  // where to save the widths at which the layout changes
}

Options is cli.Cli { layout as "LAYOUT", report as "REPORT" }

// How long the program has to finish after a signal such as SIGTERM.
const time_to_stop = 5s

// Only these functions change a file or quit, so their claims hold for the whole program.
claim never uses files except [files.read, Files.save_layout, Files.save_report]
claim never uses ui.quit except [serve_request]

pub data State { app: App, files: Files }

pub fn load(layout: Path, report: Path) -> State {
  files = Files.open(layout, report)
  State { app: App.new(files.document() else Document.new(sample.dashboard())), files }
}

// Returns whether both files were saved, and tells the user either way.
fn save(edit app: App, edit files: Files) -> Bool {
  claim app.document == old app.document
  claim if not app.has_unsaved_edits() {
    any Files.save_layout(_, written) returned _ { written == app.document }
  }

  claim if result { not app.has_unsaved_edits() and Files.save_report returned _ }

  files.save_layout(app.document) catch e {
    // A save can fail after it has replaced the file, so what that holds is no longer known.
    app.saved = none
    app.refuse(e.message)
    return false
  }

  app.saved = app.document
  report = app.report() else return false
  files.save_report(report) catch e {
    app.refuse("Saved the layout, but not the report: {e.message}")
    return false
  }

  app.notice = :news("Saved the layout, and the report for a height of {app.preview_size.height}.")
  true
}

fn serve_request(edit app: App, edit files: Files) {
  // A plain `quit` comes from `ask_to_quit`, or from the user's choice to discard.
  claim before ui.quit() { old app.request == :quit or save returned true }

  request = app.request.take() else return
  match request {
    :save => _ = save(edit app, edit files)
    :save_and_quit => if save(edit app, edit files) { ui.quit() }
    :quit => ui.quit()
  }
}

// Draws the screen, and acts on a key if there is one.
pub fn handle_event(edit app: App, edit files: Files) {
  view.show(edit app)
  serve_request(edit app, edit files)
}

// Takes over the terminal, runs the view until it ends, and then puts the terminal back.
fn run_on_screen(edit state: State) -> ui.Ending {
  // No key uses Alt, so a quick key after Esc is a key of its own. The dialogs that are typed into
  // pair them up again.
  options = ui.Options { uses_alt: false }
  (ending, received) = terminal.full_screen(time_to_stop, screen => with ScreenIo = screen.io() {
    ui.run(edit state, options, (edit draft, edit provider) => with ui.View = edit provider {
      handle_event(edit draft.app, edit draft.files)
    })
  })

  // If a signal stopped the program, it exits by that signal once main has returned.
  if received is some(signal) { Signals.exit_with_signal(signal) }
  ending
}

fn main() -> u8 {
  options = cli.read<Options>("panes") catch e { return cli.report(e) }
  var state = load(options.layout.path(), options.report.path()) catch e {
    return io.report(1, "panes: {system.unquoted_line(e.message)}")
  }

  ending = run_on_screen(edit state) catch e {
    return io.report(1, "panes: can't use the terminal: {e}")
  }

  if ending is :quit { return 0 }

  // The user wasn't asked, so neither replace the file nor drop the edits.
  if state.app.has_unsaved_edits() {
    Console.print(layout_file.encode(state.app.document).trim_end())
    Log.line("panes: interrupted, so the unsaved layout is printed above")
  }

  130  // as a shell reports Ctrl-C
}
