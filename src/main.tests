// Starting, saving and quitting, with the real main on a fake terminal and disk.
import ./typing { Editor, add_screen, clear, escape, file, run, saved_names, up }

with typing

test "q quits, and the terminal is put back" {
  // If the q were lost, the program would rightly keep running.
  run_as_written()
  Stdin.after(1s, "+")
  Stdin.after(2s, "q")
  expect main() == 0 and Terminal.mode is :normal
  expect Stdout.out.contains("Dashboard")
}

test "Ctrl-C isn't a success" {
  run_as_written()
  Stdin.after(1s, "\x03")
  expect main() == 130
}

test "the terminal is put back after SIGTERM" {
  run_as_written()  // If the signal were lost, the program would rightly keep running.
  Signals.after(1s, :term)
  _ = main()
  expect Terminal.mode is :normal and Signals.exit_signal == :term
}

test "the program says so if there's no terminal" {
  Terminal.attached = false
  expect main() == 1 and Log.lines.any(line => line.contains("can't use the terminal"))
}

test "s saves the tree and the report, and the next run carries on from them" {
  expect run(["a-s", "q"]) == 0 and saved_names().has("Pane 1")
  expect Fs.files["report.txt"].contains("at a height of 35\n\n132 and up")
  expect run(["asq"]) == 0 and saved_names().has("Pane 1") and saved_names().has("Pane 2")
}

test "README.md's example saves the report that it shows" {
  expect run(["Sa", "Laptop\t{clear}94x36\r", escape, "jjm", "s", "q"]) == 0
  expect file("report.txt") == """
    Breakpoints of "Dashboard" at a height of 36

    111 and up    Nothing is folded.
    98 to 110     Row "Hosts" folds: CPU, Memory, Disk
    71 to 97      Row "Charts" folds: Traffic, Latency
    42 to 70      Row "Dashboard" folds: Main, Side
    1 to 41       Too small. The panes need at least 42×14.

    Screen "Laptop" (94×36) fails.
      In view: Traffic 57×14, CPU 57×9, Logs 57×9, Alerts 34×22, On call 34×11
      Behind tabs: Latency (required), Memory, Disk, Deploys
      It would pass at a width of 98.

    """
}

test "quitting with unsaved edits asks first" {
  expect run(["aq", "\x1b", "qn"]) == 0 and not Fs.files.has("layout.json")
  expect Stdout.out.contains("Save your edits?")
  expect run(["aq", "y"]) == 0 and saved_names().has("Pane 1")
}

test "a save that fails doesn't quit" {
  Fs.free_bytes = 0
  expect run(["aq", "y", "\x03"]) == 130 and Stdout.out.contains("Not saved")
}

test "after a save that fails, q still asks" {
  Fs.free_bytes = 0
  expect run(["as", "q", "\x03"]) == 130 and Stdout.out.contains("Save your edits?")
  expect Stdout.out.contains(`"name": "Pane 1"`)
}

// Returns the names in the layout that was printed on the way out.
fn printed_names() -> List<Text> {
  printed = Stdout.out[Stdout.out.find_bytes("\{\n") else panic("nothing was printed")..]
  layout_file.decode(printed).root.rows().map(row => row.node.name)
}

test "a signal prints unsaved edits, as a layout that opens" {
  Signals.after(2s, each(:term, :hup))
  _ = run(["a"])
  expect printed_names().has("Pane 1")
  expect Fs.files.is_empty()
}

test "Ctrl-C prints unsaved edits, and leaves the file alone" {
  expect run(["s", "a", "\x03"]) == 130
  expect Stdout.out.contains(`"name": "Pane 1"`) and not saved_names().has("Pane 1")
}

test "Ctrl-C in a dialog prints the edits, without what was being typed" {
  expect run(["a\r!!", "\x03"]) == 130 and Fs.files.is_empty()
  expect Stdout.out.contains("!!") and printed_names().has("Pane 1")
  expect not printed_names().any(name => name.contains("!!"))
}

test "Ctrl-C prints a change to the screens or their requirements too" {
  expect run([add_screen("Wall", "240x67"), "\x03"]) == 130
    and Stdout.out.contains(`"name": "Wall"`)
  expect run([add_screen("Wall", "240x67"), "s", "m", "\x03"]) == 130
  expect Stdout.out.contains(`"required_on"`) and not file("layout.json").contains("required_on")
}

// What follows runs main's event handler a key at a time, so that things can go wrong in between.

test "whichever write of a save fails, q asks unless the file has what's on the screen" {
  var editor = Editor(80, 6)
  _ = editor.press("as")
  Fs.failing_changes = [each(0..20)]
  _ = editor.press("as")
  _ = editor.press(each("q", "uq"))
  if editor.session.has_quit() {
    expect Fs.files["layout.json"] == layout_file.encode(editor.app.document)
  } else {
    expect editor.app.dialog is some(:unsaved)
  }
}

test "whichever write of a save fails, the next save goes through" {
  var editor = Editor(80, 6)
  Fs.failing_changes = [each(0..20)]
  _ = editor.press("as")
  Fs.failing_changes = []
  _ = editor.press("as")
  expect editor.app.notice is some(:news(_)) and saved_names().has("Pane 2")
}

// A save makes fewer calls of the disk than this.
type DiskCall = Int where 0 <= it < 40
type Answer = save | discard | go_back

type Move =
  | add_pane
  | undo
  | save(failing: DiskCall?)
  | quit(Answer, failing: DiskCall?)
  | others_write_layout
  | others_write_report

type Moves = List<Move> where it.size <= 12

// What the user could know of the files, from watching the disk and the screen.
data Watcher {
  // The text that the program last put in the layout's file.
  written: Text,
  // Whether a save has been refused for what's in that file now.
  is_warned: Bool = false,
}

fn Editor.outline(self) -> Text { layout_file.encode(@app.document) }

// Presses a key that saves, and checks what it replaced. Returns whether it said that it had saved.
fn Editor.save_by(edit self, key: Str, failing: DiskCall?, edit watcher: Watcher) -> Bool {
  (layout, report) = (file("layout.json"), file("report.txt"))
  if failing is some(call) { Fs.failing_calls = [call] }
  _ = @press(key)
  Fs.failing_calls = []

  if file("layout.json") != layout {
    expect file("layout.json") == @outline()
    expect watcher.is_warned or not layout.starts_with("theirs")
    (watcher.written, watcher.is_warned) = (@outline(), false)
  }

  if report.starts_with("theirs") { expect file("report.txt") == report }
  match @app.notice else panic("it says how a save went") {
    :news(_) => {
      expect file("layout.json") == @outline() and file("report.txt") == @app.report()
      true
    }
    :problem(reason) => {
      is_warning = reason.contains("Save again to replace it")
      expect failing is not none or is_warning or report.starts_with("theirs")
      if is_warning {
        expect not watcher.is_warned and layout.starts_with("theirs")
        watcher.is_warned = true
      }

      false
    }
  }
}

test "no edit is dropped unasked, and no other program's file replaced" (moves: Moves) {
  play(moves)
}

// Few of a save's calls come after the file is replaced, so generated moves seldom fail those.
test "no edit or file is lost if a save fails at any call, and the next fails or is refused" {
  next = each(Move.undo, Move.others_write_layout, Move.save(0), Move.save(12))
  play([:add_pane, :save(each(0..40)), :add_pane, next, :save(none)])
}

// Makes the moves, and then saves and quits.
fn play(moves: [Move]) {
  var editor = Editor(80, 6)
  var watcher = Watcher { written: editor.outline() }
  for at, move in moves + [Move.quit(:save, none)] {
    match move {
      :add_pane => _ = editor.press("a")
      :undo => _ = editor.press("u")
      :save(failing) => _ = editor.save_by("s", failing, edit watcher)
      :others_write_layout => {
        Fs.files["layout.json"] = "theirs {at}".into_bytes()
        watcher.is_warned = false
      }
      :others_write_report => Fs.files["report.txt"] = "theirs {at}".into_bytes()
      :quit(answer, failing) => {
        _ = editor.press("q")
        if editor.session.has_quit() {
          expect editor.outline() == watcher.written
          return
        }

        is_done = match answer {
          :save => editor.save_by("y", failing, edit watcher)
          :discard | :go_back => {
            before = copy Fs.files
            _ = editor.press(if answer is :discard { "n" } else { "\x1b" })
            expect Fs.files == before
            answer is :discard
          }
        }

        expect editor.session.has_quit() == is_done
        if is_done { return }
      }
    }

    expect not editor.session.has_quit()
  }
}
