// Runs the program a key at a time, for the other tests. Their files have to say `with typing`.
import io
import extra/term_ui as ui
import extra/tui
import ./app { App }
import ./document { Document }
import ./layout_file
import ./main
import ./storage { Files }
import ./tree { Node }

pub const clear = "\x15"
pub const escape = "\x1b"
pub const up = "\x1b[A"
pub const down = "\x1b[B"
pub const left = "\x1b[D"
pub const right = "\x1b[C"

// Presses and releases the mouse's left button on a line of the outline, counting from 0. It's for
// a layout with no screens, whose outline hasn't scrolled.
pub fn click(line: Int, column: Int = 5) -> Text {
  "\x1b[<0;{column + 1};{line + 2}M\x1b[<0;{column + 1};{line + 2}m"
}

pub data Editor { app: App, files: Files, session: ui.Session }

// Opens layout.json on the fake disk, or the sample if there's no such file.
pub fn Editor.new(columns: Int = 100, rows: Int = 30) -> Editor {
  main.State { app, files } = main.load("layout.json", "report.txt")
  var editor = Editor { app, files, session: ui.Session.new((columns, rows)) }
  _ = editor.press("")
  editor
}

// Saves a layout with this outline, and opens it on a terminal of 80×24.
pub fn editor_of(take root: Node) -> Editor {
  var next = 0
  root.renumber(edit next)
  io.save("layout.json", layout_file.encode(Document.new(root)))
  Editor(80, 24)
}

// Types the keys all at once, and returns what the screen shows after a pause.
pub fn Editor.press(edit self, keys: Str) -> Text {
  @session.send_keys(keys, uses_alt: false)
  shown = @frame()
  @session.advance(@session.next_timeout() else return shown.text())
  @frame().text()
}

pub fn Editor.frame(edit self) -> tui.Frame {
  @session.render((edit provider) => with ui.View = edit provider {
    main.handle_event(edit @app, edit @files)
  })
}

pub fn screen_after(keys: Str) -> Text {
  var editor = Editor()
  editor.press(keys)
}

// Returns the keys that add a screen, and close the list.
pub fn add_screen(name: Str, size: Str) -> Text { "Sa{name}\t{clear}{size}\r{escape}" }

// Selects the first line of the outline that has this name.
pub fn Editor.select(edit self, name: Str) {
  at = @app.document.root.rows().find_where(row => row.node.name == name)
    else panic("there's no {name}")
  @app.select_row(at)
  _ = @press("")
}

pub fn Editor.press_on(edit self, name: Str, keys: Str) -> Text {
  @select(name)
  @press(keys)
}

// Lists the words in the preview's picture, apart from sizes. Borders divide them, so each is a
// title or a line of tabs. It's for a layout with no screens.
pub fn titles_in(shown: Str, columns: Int = 80) -> List<Text> {
  var titles = List<Text>()
  lines = shown.lines()
  for line in lines[1..lines.size - 1] {
    var picture = "", column = 0
    for char in line.chars {
      if column > columns * 2 / 5 {
        picture.push_char(if char is '─'..='┼' { '|' } else { char })
      }

      column += tui.display_width("{char}")
    }

    if not picture.has('|') { continue }
    titles.extend(
      picture.split('|')
        .filter(words => not words.is_blank() and not words.contains("×"))
        .map(words => "{words.trim()}")
    )
  }

  titles
}

// Returns the line of verdicts.
pub fn Editor.verdicts(edit self) -> Text { @press("").lines()[0] }

pub fn Editor.saved_report(edit self) -> Text {
  _ = @press("s")
  file("report.txt")
}
