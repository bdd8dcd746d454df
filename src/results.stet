// Writes the reports as lines of results, to standard output or to the operator's file. The file is
// found by its name for each line, since the operator may replace it.
import cli
import cores
import io
import json
import system { FsError }
import tasks
import ./output { Output }
import ./report { Report }

// How long a shutdown waits for each line to be taken.
pub const shutdown_patience = 5s

// How long the relay waits at its start for another program's lock on the file.
const lock_patience = 5s

pub type ResultsLost = refused(FsError) | unfinished

pub fn ResultsLost.explain(self, file: cli.File?) -> LogLine {
  place: LogLine = if file is some(name) { "{name}" } else { "standard output" }
  match self {
    :refused(reason) => "results were lost, since {place} failed: {reason}"
    :unfinished => "results were lost, since {place} didn't take them in time"
  }
}

// What became of a line.
type Writing =
  | whole
  | not_begun  // none of it was written, so it can be tried again
  | lost(ResultsLost)

// Creates the file if it's missing, and fails if it can't be written.
pub fn prepare(file: Path) { io.append_lines(file, "", wait: lock_patience) }

fn line_of(report: Report) -> Text { "{json.encode(report)}\n" }

// Writes the oldest report, and runs `meanwhile` for as long as that takes. Returns false, with
// nothing written, if `meanwhile` ends first or the task is canceled.
pub fn write_report(edit output: Output, file: cli.File?, meanwhile: fn(edit Output)) -> Bool {
  // It forgets one report at most, and only once all of the oldest one's line has been written.
  claim Output.mark_written.calls.size <= 1 except [meanwhile]
  claim before Output.mark_written(_) {
    (old output).reports.first() is some(oldest)
      and any write_line(text, _) returned writing { text == line_of(oldest) and writing is :whole }
  } except [meanwhile]

  // If any of the line was lost, it fails.
  claim if succeeds {
    every write_line(_, _) returned writing { writing is :whole | :not_begun }
  } except [meanwhile]

  line = line_of(output.reports.first() else return true)
  (_, writing) = tasks.race(() => meanwhile(edit output), () => write_line(line, file))
  match writing {
    :whole => output.mark_written()
    :not_begun => return false
    :lost(loss) => fail loss
  }

  true
}

// Writes to the file if there is one, and otherwise to standard output.
fn write_line(line: Str, file: cli.File?) -> Writing {
  claim match file {
    none => add never called
      and any Stdout.write_unbuffered(bytes, _) returned written {
        bytes == line.bytes
          and (result is :whole) == (written is :done)
          and (result is :not_begun) == (written is :canceled | :timed_out)
      }
    some(name) => Stdout.write_unbuffered never called
      and (result is :lost(_) or (result is :whole and add(name.path(), line) returned _))
  }

  name = file else return print(line)
  add(name.path(), line) catch e {
    return match e {
      io.Error(error) => :lost(:refused(error.reason))
      cores.Interrupted(_) => :lost(:unfinished)  // The disk may have any part of it, or none.
    }
  }

  :whole
}

fn print(line: Str) -> Writing {
  match Stdout.write_unbuffered(line, shutdown_patience.ms()) {
    :done => :whole
    :canceled | :timed_out => :not_begun
    :failed(reason) => :lost(:refused(reason))
    :torn(_) | :malformed => :lost(:unfinished)
  }
}

// Adds a line at the end of the file. Other tasks run meanwhile, however slow the disk is.
//
// A line that's given up on may yet be written, so this goes on after a cancel. It has the five
// seconds that Stet allows `as_cleanup`, and no constant here sets those. In a shutdown the cancel
// may come only after `shutdown_patience`, which is why a file gets five to ten seconds for a line.
fn add(file: Path, line: Str) {
  claim if succeeds { try_to_add(file, line) returned true }

  as_cleanup(() => cores.without_blocking(() => {
    while not try_to_add(file, line) {}
  }))
}

// Returns false if the file was replaced or removed just then, and the line went with the old one.
fn try_to_add(file: Path, line: Str) -> Bool {
  claim if succeeds and result {
    io.append_lines(file, line.bytes, _, _) returned _
      or any io.read(path, _) returned contents { path == file and contents.ends_with(line) }
  }

  io.append_lines(file, line) catch io.Error { reason: :changed, .. } {
    contents = io.read(file) catch io.Error { reason: :missing, .. } { return false }
    return contents.ends_with(line)
  }

  true
}
