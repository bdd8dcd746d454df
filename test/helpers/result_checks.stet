// What the two scripts on the relay's results share.
import exec
import json
import net
import tasks
import ./harness { Device, check, is_report }

// A pair takes a quarter of a second. One that misses on a busy machine is just repeated.
pub const quick_session =
  "--pairs 20 --min-delay 21ms --max-delay 22ms --tolerance 20ms --trial-time 60ms --gap 1ms"

pub fn is_sent(device: Device, word: Str) -> Bool {
  while device.next(500ms) is some(text) {
    if text.starts_with(word) { return true }
  }

  false
}

pub fn read_to_end(stream: net.Conn) -> Text {
  var bytes = List<u8>()
  while Net.read(stream, edit bytes, 65_536) is :ok(_) {}
  bytes.utf8_lossy()
}

pub fn check_it_gives_up(relay: exec.Child) {
  errors = Exec.stream(relay, :error) else panic("there's no standard error")
  status = tasks.limit_waits(1s, () => Exec.wait(relay))
  check(status is :exited(101), "the relay exits with 101 within a second")
  check(read_to_end(errors).contains("results were lost"), "the relay says why")
}

pub fn check_every_line_is_in(text: Str) {
  reports = text.trim().lines().map(line => json.parse(line))
  for (event, count) in [("started", 1), ("answered", 40), ("finished", 1)] {
    check(reports.count(r => is_report(r, event, "ann")) == count, "each line is there once")
  }
}
