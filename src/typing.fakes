// A fake disk and terminal, which a file of tests gets by saying `with typing`. Time is simulated,
// so waiting takes no time.
import sockets { FakeSignals }
import system { FakeDisk, FakeEnv, FakeLog, FakeStdin, FakeStdout }
import unix { FakeTerminal }
import ./layout_file
import ./main

with Env = FakeEnv { vars: Map(), arguments: ["layout.json", "report.txt"] },
  Fs, Disk, FileInfo, FileControl = FakeDisk.new(),
  Log = FakeLog.new(),
  Signals = FakeSignals.new(),
  Stdin = FakeStdin { input: [], stays_open: true },
  Stdout, Console = FakeStdout.new(),
  Terminal = FakeTerminal.new()

// Runs the program, and types each group of keys a second after the one before.
pub fn run(keys: [Str]) -> u8 {
  run_as_written()
  for at, group in keys { Stdin.after(1s * (at + 1), group) }
  main.main()
}

pub fn file(name: Str) -> Text { Fs.files.get(name)?.utf8() else "" }

pub fn saved_names() -> List<Text> {
  layout_file.decode(Fs.files["layout.json"]).root.rows().map(row => row.node.name)
}
