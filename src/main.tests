// These tests run the real main on a fake terminal. Time is simulated, so waiting takes no time.
import sockets { FakeSignals }
import system { FakeDisk, FakeEnv, FakeLog, FakeStdin, FakeStdout }
import unix { FakeTerminal }

with Env = FakeEnv { vars: Map(), arguments: ["layout.json", "report.txt"] },
  Fs, Disk, FileInfo, FileControl = FakeDisk.new(),
  Log = FakeLog.new(),
  Signals = FakeSignals.new(),
  Stdin = FakeStdin { input: [], stays_open: true },
  Stdout, Console = FakeStdout.new(),
  Terminal = FakeTerminal.new()

test "q quits, and the terminal is put back" {
  // If the q were lost, the program would rightly keep running.
  run_as_written()
  Stdin.after(1s, "+")
  Stdin.after(2s, "q")
  expect main() == 0 and Terminal.mode is :normal
  expect Stdout.out.contains("Dashboard")
}

test "Ctrl-C isn't a success" {
  run_as_written()
  Stdin.after(1s, "\x03")
  expect main() == 130
}

test "the terminal is put back after SIGTERM" {
  run_as_written()  // If the signal were lost, the program would rightly keep running.
  Signals.after(1s, :term)
  _ = main()
  expect Terminal.mode is :normal and Signals.exit_signal == :term
}

test "it says so if there's no terminal" {
  Terminal.attached = false
  expect main() == 1 and Log.lines.any(line => line.contains("can't use the terminal"))
}

// Runs the program, and types each group of keys a second after the one before.
fn run(keys: [Str]) -> u8 {
  run_as_written()
  for at, group in keys { Stdin.after(1s * (at + 1), group) }
  main()
}

fn saved_names() -> List<Text> {
  layout_file.decode(Fs.files["layout.json"]).root.rows().map(row => row.node.name)
}

test "s saves the tree and the report, and the next run carries on from them" {
  expect run(["a-s", "q"]) == 0 and saved_names().has("Pane 1")
  expect Fs.files["report.txt"].contains("at a height of 35\n\n132 and up")
  expect run(["asq"]) == 0 and saved_names().has("Pane 1") and saved_names().has("Pane 2")
}

test "quitting with unsaved edits asks first" {
  expect run(["aq", "\x1b", "qn"]) == 0 and not Fs.files.has("layout.json")
  expect Stdout.out.contains("Save your edits?")
  expect run(["aq", "y"]) == 0 and saved_names().has("Pane 1")
}

test "a save that fails doesn't quit" {
  Fs.free_bytes = 0
  expect run(["aq", "y", "\x03"]) == 130 and Stdout.out.contains("Not saved")
}

test "after a save that fails, q still asks" {
  Fs.free_bytes = 0
  expect run(["as", "q", "\x03"]) == 130 and Stdout.out.contains("Save your edits?")
  expect Stdout.out.contains(`"name": "Pane 1"`)
}

test "a signal prints unsaved edits, as a layout that opens" {
  Signals.after(2s, each(:term, :hup))
  _ = run(["a"])
  printed = Stdout.out[Stdout.out.find_bytes("\{\n") else panic("nothing was printed")..]
  expect layout_file.decode(printed).root.rows().any(row => row.node.name == "Pane 1")
  expect Fs.files.is_empty()
}

test "Ctrl-C prints unsaved edits, and leaves the file alone" {
  expect run(["s", "a", "\x03"]) == 130
  expect Stdout.out.contains(`"name": "Pane 1"`) and not saved_names().has("Pane 1")
}

test "a file that isn't a layout, or isn't a report, is left alone" {
  name = each("layout.json", "report.txt")
  Fs.files[name] = copy "shopping list".bytes
  expect run(["sq"]) == 1 and Fs.files[name] == "shopping list"
  expect Log.lines.any(line => line.contains("{name} isn't a"))
}

test "a device isn't read as a report, but the report can be thrown away" {
  Env.arguments = ["layout.json", "/dev/null"]
  expect run(["s", "q"]) == 0 and Stdout.out.contains("Saved the layout, and the report")
  Fs.files["/dev/tty"] = []
  Env.arguments = ["layout.json", "/dev/tty"]
  expect run(["sq"]) == 1 and Log.lines.any(line => line.contains("/dev/tty isn't a report"))
}

test "the report doesn't replace the layout if they have one name" {
  Env.arguments = ["layout.json", "layout.json"]
  expect run(["s", "q"]) == 0 and saved_names().has("Traffic")
  expect Stdout.out.contains("Saved the layout, but not the report")
}

test "another program's change is replaced only by a second save" {
  var files = Files.open("layout.json", "report.txt")
  Fs.files["layout.json"] = copy "theirs".bytes
  expect files.save_layout(Document.new(sample.dashboard())) fails storage.Failure { .. }
  expect Fs.files["layout.json"] == "theirs"
  files.save_layout(Document.new(sample.dashboard()))
  expect saved_names().has("Traffic")
}

// What follows runs main's event handler a key at a time, so that things can go wrong in between.

data Sitting { state: State, session: ui.Session }

fn Sitting.new() -> Sitting {
  var sitting = Sitting {
    state: load("layout.json", "report.txt"),
    session: ui.Session.new((80, 6)),
  }

  sitting.press("")
  sitting
}

fn Sitting.press(edit self, keys: Str) {
  @session.send_keys(keys, uses_alt: false)
  _ = @session.render((edit provider) => with ui.View = edit provider { handle_event(edit @state) })
}

test "whichever write of a save fails, q asks unless the file has what's on the screen" {
  var sitting = Sitting()
  sitting.press("as")
  Fs.failing_changes = [each(0..20)]
  sitting.press("as")
  sitting.press(each("q", "uq"))
  if sitting.session.has_quit() {
    expect Fs.files["layout.json"] == layout_file.encode(sitting.state.app.document)
  } else {
    expect sitting.state.app.dialog is some(:unsaved)
  }
}

test "whichever write of a save fails, the next save goes through" {
  var sitting = Sitting()
  Fs.failing_changes = [each(0..20)]
  sitting.press("as")
  Fs.failing_changes = []
  sitting.press("as")
  expect sitting.state.app.notice is some(:news(_)) and saved_names().has("Pane 2")
}

// A save makes fewer calls of the disk than this.
type DiskCall = Int where 0 <= it < 40
type Answer = save | discard | go_back

type Move =
  | add_pane
  | undo
  | save(failing: DiskCall?)
  | quit(Answer, failing: DiskCall?)
  | others_write_layout
  | others_write_report

type Moves = List<Move> where it.size <= 12

// What the user could know of the files, from watching the disk and the screen.
data Watcher {
  // The text that the program last put in the layout's file.
  written: Text,
  // Whether a save has been refused for what's in that file now.
  is_warned: Bool = false,
}

fn file(name: Str) -> Text { Fs.files.get(name)?.utf8() else "" }
fn Sitting.outline(self) -> Text { layout_file.encode(@state.app.document) }

// Presses a key that saves, and checks what it replaced. Returns whether it said that it had saved.
fn Sitting.save_by(edit self, key: Str, failing: DiskCall?, edit watcher: Watcher) -> Bool {
  (layout, report) = (file("layout.json"), file("report.txt"))
  if failing is some(call) { Fs.failing_calls = [call] }
  @press(key)
  Fs.failing_calls = []

  if file("layout.json") != layout {
    expect file("layout.json") == @outline()
    expect watcher.is_warned or not layout.starts_with("theirs")
    (watcher.written, watcher.is_warned) = (@outline(), false)
  }

  if report.starts_with("theirs") { expect file("report.txt") == report }
  match @state.app.notice else panic("it says how a save went") {
    :news(_) => {
      expect file("layout.json") == @outline() and file("report.txt") == @state.app.report()
      true
    }
    :problem(reason) => {
      is_warning = reason.contains("Save again to replace it")
      expect failing is not none or is_warning or report.starts_with("theirs")
      if is_warning {
        expect not watcher.is_warned and layout.starts_with("theirs")
        watcher.is_warned = true
      }

      false
    }
  }
}

test "no edit is dropped unasked, and no other program's file replaced" (moves: Moves) {
  play(moves)
}

// Few of a save's calls come after the file is replaced, so generated moves seldom fail those.
test "nor after a save that fails at any call, and then another that fails or is refused" {
  next = each(Move.undo, Move.others_write_layout, Move.save(0), Move.save(12))
  play([:add_pane, :save(each(0..40)), :add_pane, next, :save(none)])
}

// Makes the moves, and then saves and quits.
fn play(moves: [Move]) {
  var sitting = Sitting()
  var watcher = Watcher { written: sitting.outline() }
  for at, move in moves + [Move.quit(:save, none)] {
    match move {
      :add_pane => sitting.press("a")
      :undo => sitting.press("u")
      :save(failing) => _ = sitting.save_by("s", failing, edit watcher)
      :others_write_layout => {
        Fs.files["layout.json"] = "theirs {at}".into_bytes()
        watcher.is_warned = false
      }
      :others_write_report => Fs.files["report.txt"] = "theirs {at}".into_bytes()
      :quit(answer, failing) => {
        sitting.press("q")
        if sitting.session.has_quit() {
          expect sitting.outline() == watcher.written
          return
        }

        is_done = match answer {
          :save => sitting.save_by("y", failing, edit watcher)
          :discard | :go_back => {
            before = copy Fs.files
            sitting.press(if answer is :discard { "n" } else { "\x1b" })
            expect Fs.files == before
            answer is :discard
          }
        }

        expect sitting.session.has_quit() == is_done
        if is_done { return }
      }
    }

    expect not sitting.session.has_quit()
  }
}
