// Gives the built relay a standard output that's full, closed or slow.
import exec
import tasks
import ./helpers/harness { Device, Devices, check, start_relay }
import ./helpers/result_checks { check_every_line_is_in, check_it_gives_up, is_sent, quick_session }
import ./helpers/volunteer { Volunteer }

fn check_a_full_disk() {
  relay = start_relay("", :file("/dev/full", :append))
  ann = Devices.join("ann")
  check_it_gives_up(relay)
  check(not is_sent(ann.button, "ask"), "nothing is asked")
}

fn check_a_reader_that_leaves() {
  :ok(reader, writer) = Exec.pipe() else panic("there's no pipe")
  relay = start_relay(quick_session, :conn(writer.id()))
  Net.close(writer)
  device = Device.new()
  var ann = Volunteer.with_one_device(device)
  ann.play(40)
  Net.close(reader)
  ann.answer()
  check_it_gives_up(relay)
  check(not is_sent(device, "done"), "the button isn't told that it's done")
}

// The pipe is full from the start, so the relay can write nothing until the reader goes on.
fn check_a_slow_reader(unread_pairs: Int) {
  :ok(reader, writer) = Exec.pipe() else panic("there's no pipe")
  padding = "\n".repeat(4096)
  while tasks.limit_waits(100ms, () => Net.write(writer, padding)) is :sent {}
  relay = start_relay(quick_session, :conn(writer.id()))
  Net.close(writer)
  device = Device.new()
  var ann = Volunteer.with_one_device(device)
  ann.play(unread_pairs)
  ann.answer()
  if unread_pairs == 40 {
    check(not is_sent(device, "done"), "the button waits for the reader")
  }

  (_, text) = tasks.all(
    () => {
      ann.play(40 - unread_pairs)
      ann.answer()
      device.wait_for("done\n")
      check(exec.stop(relay, :term, 10s) is :exited(0), "the relay stops cleanly")
    },
    () => result_checks.read_to_end(reader),
  )

  check_every_line_is_in(text)
}

fn main() {
  check_a_full_disk()
  check_a_reader_that_leaves()
  check_a_slow_reader(unread_pairs: 3)
  check_a_slow_reader(unread_pairs: 40)
}
