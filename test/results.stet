// Gives the built relay a standard output that's full, closed or slow, and a file of results that's
// replaced or removed.
import exec
import io
import json
import net
import tasks
import ./harness { Device, Devices, check, is_report, start_relay }

// A pair takes a quarter of a second. One that misses on a busy machine is just repeated.
const quick_session =
  "--pairs 20 --min-delay 21ms --max-delay 22ms --tolerance 20ms --trial-time 60ms --gap 1ms"

// One address that plays all three roles.
type Volunteer { device: Device, touch_number: Int = 0, question: Text = "" }

fn Volunteer.join(self) {
  for role in ["sensor", "feedback", "button"] { @device.tell("join ann {role}") }
}

fn Volunteer.answer(self) { @device.tell("answer {@question} 1") }

// Plays until it has been asked this many more questions, and leaves the last one open.
fn Volunteer.play(edit self, questions: Int) {
  for i in 0..questions {
    if i > 0 { @answer() }
    @join()
    @play_pair()
  }
}

fn Volunteer.play_pair(edit self) {
  loop {
    text = @device.next() else panic("the cues stopped")
    match text.words().list() {
      ["trial", ..] => {
        @touch_number += 1
        @device.tell("touch {@touch_number}")
      }
      ["touch", number] => @device.tell("got {number}")
      ["rest", _, "1"] => @device.tell("join ann feedback")
      ["wait"] => {
        _ = tasks.sleep(10ms)
        @join()
      }
      ["ask", pair] if pair != @question => {
        @question = pair
        return
      }
      else => {}
    }
  }
}

fn is_sent(device: Device, word: Str) -> Bool {
  while device.next(500ms) is some(text) {
    if text.starts_with(word) { return true }
  }

  false
}

fn read_to_end(stream: net.Conn) -> Text {
  var bytes = List<u8>()
  while Net.read(stream, edit bytes, 65_536) is :ok(_) {}
  bytes.utf8_lossy()
}

fn check_it_gives_up(relay: exec.Child) {
  errors = Exec.stream(relay, :error) else panic("there's no standard error")
  status = tasks.limit_waits(1s, () => Exec.wait(relay))
  check(status is :exited(101), "the relay exits with 101 within a second")
  check(read_to_end(errors).contains("results were lost"), "the relay says why")
}

fn check_a_full_disk() {
  relay = start_relay("", :file("/dev/full", :append))
  ann = Devices.join("ann")
  check_it_gives_up(relay)
  check(not is_sent(ann.button, "ask"), "nothing is asked")
}

fn check_a_reader_that_leaves() {
  :ok(reader, writer) = Exec.pipe() else panic("there's no pipe")
  relay = start_relay(quick_session, :conn(writer.id()))
  Net.close(writer)
  var ann = Volunteer { device: Device.new() }
  ann.play(40)
  Net.close(reader)
  ann.answer()
  check_it_gives_up(relay)
  check(not is_sent(ann.device, "done"), "the button isn't told that it's done")
}

// The pipe is full from the start, so the relay can write nothing until the reader goes on.
fn check_a_slow_reader(unread_pairs: Int) {
  :ok(reader, writer) = Exec.pipe() else panic("there's no pipe")
  padding = "\n".repeat(4096)
  while tasks.limit_waits(100ms, () => Net.write(writer, padding)) is :sent {}
  relay = start_relay(quick_session, :conn(writer.id()))
  Net.close(writer)
  var ann = Volunteer { device: Device.new() }
  ann.play(unread_pairs)
  ann.answer()
  if unread_pairs == 40 {
    check(not is_sent(ann.device, "done"), "the button waits for the reader")
  }

  (_, text) = tasks.all(
    () => {
      ann.play(40 - unread_pairs)
      ann.answer()
      ann.device.wait_for("done\n")
      check(exec.stop(relay, :term, 10s) is :exited(0), "the relay stops cleanly")
    },
    () => read_to_end(reader),
  )

  check_every_line_is_in(text)
}

fn check_every_line_is_in(text: Str) {
  reports = text.trim().lines().map(line => json.parse(line))
  for (event, count) in [("started", 1), ("answered", 40), ("finished", 1)] {
    check(reports.count(r => is_report(r, event, "ann")) == count, "each line is there once")
  }
}

fn check_a_file_that_is_replaced() {
  old_line = `{"event":"abandoned","session":"bob","answers":12}`
  io.save("results.jsonl", "{old_line}\n")
  relay = start_relay("{quick_session} --results results.jsonl", :file("printed.txt", :truncate))
  var ann = Volunteer { device: Device.new() }
  ann.play(8)
  ann.answer()
  ann.play(1)
  io.save("results.jsonl", io.read("results.jsonl"))
  ann.answer()
  ann.play(31)
  ann.answer()
  ann.device.wait_for("done\n")

  text = io.read_text("results.jsonl")
  check(text.starts_with("{old_line}\n"), "the file keeps its old line")
  check_every_line_is_in(text)
  check(exec.stop(relay, :term, 10s) is :exited(0), "the relay stops cleanly")
  check(io.read("printed.txt").is_empty(), "nothing goes to standard output")
}

fn check_a_folder_that_is_removed() {
  io.make_folders("gone")
  relay = start_relay("{quick_session} --results gone/results.jsonl", :file("/dev/null", :append))
  var ann = Volunteer { device: Device.new() }
  ann.play(40)
  io.remove_tree("gone")
  ann.answer()
  check_it_gives_up(relay)
  check(not is_sent(ann.device, "done"), "the button isn't told that it's done")
}

fn main() {
  check_a_full_disk()
  check_a_reader_that_leaves()
  check_a_slow_reader(unread_pairs: 3)
  check_a_slow_reader(unread_pairs: 40)
  check_a_file_that_is_replaced()
  check_a_folder_that_is_removed()
}
