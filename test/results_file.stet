// Gives the built relay a file of results that's replaced, removed or locked, or is a device.
import exec
import io
import tasks
import ./helpers/harness { Device, check, spawn_relay, start_relay }
import ./helpers/result_checks { check_every_line_is_in, check_it_gives_up, is_sent, quick_session }
import ./helpers/volunteer { Volunteer }

const old_line = `{"event":"abandoned","session":"bob","answers":12}`

fn check_a_file_that_is_replaced() {
  io.save("results.jsonl", "{old_line}\n")
  relay = start_relay("{quick_session} --results results.jsonl", :file("printed.txt", :truncate))
  device = Device.new()
  var ann = Volunteer.with_one_device(device)
  ann.play(8)
  ann.answer()
  ann.play(1)
  io.save("results.jsonl", io.read("results.jsonl"))
  ann.answer()
  ann.play(31)
  ann.answer()
  device.wait_for("done\n")

  text = io.read_text("results.jsonl")
  check(text.starts_with("{old_line}\n"), "the file keeps its old line")
  check_every_line_is_in(text)
  check(exec.stop(relay, :term, 10s) is :exited(0), "the relay stops cleanly")
  check(io.read("printed.txt").is_empty(), "nothing goes to standard output")
}

fn check_a_folder_that_is_removed() {
  io.make_folders("gone")
  relay = start_relay("{quick_session} --results gone/results.jsonl", :file("/dev/null", :append))
  device = Device.new()
  var ann = Volunteer.with_one_device(device)
  ann.play(40)
  io.remove_tree("gone")
  ann.answer()
  check_it_gives_up(relay)
  check(not is_sent(device, "done"), "the button isn't told that it's done")
}

// Returns how long the relay took to refuse this file.
fn time_to_refuse(file: Str) -> Duration {
  start = Clock.monotonic()
  relay = spawn_relay("--results {file}", :file("/dev/null", :append))
  check(tasks.limit_waits(20s, () => Exec.wait(relay)) is :exited(2), "the relay exits with 2")
  Clock.monotonic() - start
}

fn check_a_file_that_is_locked() {
  io.save("results.jsonl", "{old_line}\n")
  _lock = io.lock("results.jsonl")
  check(5s <= time_to_refuse("results.jsonl") < 8s, "the relay waits five seconds for the lock")
  check(io.read_text("results.jsonl") == "{old_line}\n", "the file is as it was")
}

fn check_files_that_are_devices() {
  check(time_to_refuse("/dev/full") < 3s, "the relay doesn't wait for /dev/full")
  relay = start_relay("--results /dev/null", :file("/dev/null", :append))
  check(exec.stop(relay, :term, 10s) is :exited(0), "the relay stops cleanly")
}

fn main() {
  check_a_file_that_is_replaced()
  check_a_folder_that_is_removed()
  check_a_file_that_is_locked()
  check_files_that_are_devices()
}
