// The layout's file and the report's.
import file_changes { Snapshot }
import io
import ./document { Document }
import ./layout_file
import ./report

pub data Failure { message: Text }

pub type Files {
  layout: Path,
  report: Path,
  // What the layout's file held when it was last read or written.
  known: Snapshot,
  // What it may hold instead, since a save can fail after it has replaced the file.
  attempted: Snapshot? = none,
}

pub fn Files.open(layout: Path, report_path: Path) -> Files {
  check_replaceable(report_path)
  Files { layout, report: report_path, known: read_layout(layout) }
}

// Returns none if the file doesn't exist yet.
pub fn Files.document(self) -> Document? {
  layout_file.decode(try @known.bytes) catch e {
    fail Failure { message: "{@layout.display()} isn't a layout: {e}" }
  }
}

// If something else has changed the file, this fails once, and the next call replaces it.
pub fn Files.save_layout(edit self, edited: Document) {
  claim never uses files except [files.read, Snapshot.replace_if_unchanged]
  claim before Snapshot.replace_if_unchanged(seen, path, _) {
    (seen == old @known or seen == old @attempted) and path == old @layout
  }

  claim if succeeds {
    any Snapshot.replace_if_unchanged(_, _, written) returned _ {
      written == layout_file.encode(edited).bytes
    }
  }

  if @attempted is some(ours) and read_layout(@layout) == ours { @known = ours }
  @attempted = none

  bytes = layout_file.encode(edited).into_bytes()
  @known.replace_if_unchanged(@layout, bytes) catch e {
    if e.reason is not :changed {
      @attempted = Snapshot { bytes }
      fail Failure { message: "Not saved: {e}" }
    }

    @known = read_layout(@layout)
    fail Failure {
      message: "Not saved: something else has changed {@layout.display()}. Save again to replace it.",
    }
  }

  @known = Snapshot { bytes }
}

pub fn Files.save_report(self, text: Str) {
  claim never uses files except [files.read, io.save]
  claim before io.save(path, _, _) { check_replaceable(path) returned _ }
  claim if succeeds {
    any io.save(path, written, _) returned _ { path == @report and written == text.bytes }
  }

  check_replaceable(@report)
  io.save(@report, text) catch e { fail Failure { message: "{e}" } }
}

fn read_layout(path: Path) -> Snapshot {
  file_changes.snapshot(path) catch e { fail Failure { message: "can't read {e}" } }
}

// This protects a layout from being replaced when the two names are swapped, or are the same.
fn check_replaceable(path: Path) {
  claim if succeeds {
    io.read(path, _) failed io.Error { reason: :missing, .. }
      or any io.read(from, _) returned held {
        from == path and (held.size == 0 or report.begins_as_report(held))
      }
  }

  not_a_report = Failure { message: "{path.display()} isn't a report, so it won't be replaced" }

  // Reading a pipe or a terminal might never end.
  found = io.stat(path) catch e { fail Failure { message: "can't read {e}" } }
  if found is some(stat) and stat.kind is not :file and path.display() != "/dev/null" {
    fail not_a_report
  }

  contents = io.read(path) catch e {
    if e.reason is :missing { return }
    fail Failure { message: "can't read {e}" }
  }

  if not contents.is_empty() and not report.is_report(contents) { fail not_a_report }
}
