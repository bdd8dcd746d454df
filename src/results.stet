// The file of results. It's found by its name for each line, since the operator may replace it.
import cores
import io

// How long the relay waits at its start for another program's lock on the file.
const lock_patience = 5s

// Creates the file if it's missing, and fails if it can't be written.
pub fn prepare(file: Path) { io.append_lines(file, "", wait: lock_patience) }

// Adds a line at the end of the file. Other tasks run meanwhile, however slow the disk is. A line
// that's given up on may yet be written, so this goes on for five seconds after a cancel.
pub fn add(file: Path, line: Str) {
  claim if succeeds { try_to_add(file, line) returned true }

  as_cleanup(() => cores.without_blocking(() => {
    while not try_to_add(file, line) {}
  }))
}

// Returns false if the file was replaced or removed just then, and the line went with the old one.
fn try_to_add(file: Path, line: Str) -> Bool {
  claim if succeeds and result {
    io.append_lines(file, line.bytes, _, _) returned _
      or any io.read(path, _) returned contents { path == file and contents.ends_with(line) }
  }

  io.append_lines(file, line) catch io.Error { reason: :changed, .. } {
    contents = io.read(file) catch io.Error { reason: :missing, .. } { return false }
    return contents.ends_with(line)
  }

  true
}
