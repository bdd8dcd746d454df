// Checks the built relay for what a simulation can't show: real timers and sockets, the kernel's
// timestamps, and the largest loads. It gets the program's path in PROGRAM and a free port in PORT.
import clock { Timer }
import exec
import io
import json
import net
import settings
import tasks

const reports_file = "reports.jsonl"

fn check(holds: Bool, what: Str) {
  if not holds { panic("expected that {what}") }
}

// Runs the relay while `work` does, and returns its reports.
fn with_relay<E>(options: Str, work: fn(exec.Child) fails E) -> List<json.Doc> {
  program = Env.get("PROGRAM") else panic("PROGRAM isn't set")
  arguments = "--listen 127.0.0.1:{relay_port()} --seed 7 {options}"
  command = exec.any_program(program, arguments.words().map(word => copy word))
  start = exec.Start { output: :file(reports_file, :truncate), error: :pipe }
  :started(relay) = exec.start(command, start) else panic("the relay didn't start")
  first_line = Exec.stream(relay, :error)?.next() else []
  check(first_line.contains("listening"), "the relay listens")

  work(relay)
  check(exec.stop(relay, :term, 10s) is :exited(0), "the relay stops cleanly")
  io.read(reports_file).utf8_lossy().lines().map(line => json.parse(line))
}

fn relay_port() -> net.Port { settings.port("PORT") else panic("PORT isn't set") }

fn is_report(report: json.Doc, event: Str, session: Str) -> Bool {
  report.at("event").text() == event and report.at("session").text() == session
}

type Device { socket: net.Socket }

fn Device.join(session: Str, role: Str) -> Device {
  :ok(socket) = Udp.connect("127.0.0.1", relay_port()) else panic("there's no socket")
  device = Device { socket }
  device.tell("join {session} {role}")
  device.wait_for("joined\n")
  device
}

fn Device.tell(self, text: Str) {
  check(Udp.write(@socket, text) is :sent, "a datagram is sent")
}

fn Device.next(self, limit: Duration = 10s) -> Text? {
  var bytes = List<u8>()
  :ok(_, _) =
    tasks.limit_waits(limit, () => Udp.receive(@socket, edit bytes, 2000)) else return none
  bytes.utf8_lossy()
}

fn Device.wait_for(self, text: Str) {
  while (@next() else panic("never got {text}")) != text {}
}

type Devices { session: Text, sensor: Device, feedback: Device, button: Device }

fn Devices.join(session: Str) -> Devices {
  Devices {
    session,
    sensor: Device.join(session, "sensor"),
    feedback: Device.join(session, "feedback"),
    button: Device.join(session, "button"),
  }
}

// The relay is frozen while a touch arrives. Once it has read the touch, it passes it on at once.
fn check_a_stall_is_measured() {
  reports = with_relay("--min-delay 150ms --tolerance 100ms", relay => {
    ann = Devices.join("ann")
    ann.button.wait_for("trial 1 1\n")
    check(Exec.signal(relay, :stop, false) is :done, "the relay is frozen")
    _ = Timer.sleep(100ms)
    ann.sensor.tell("touch 1")
    _ = Timer.sleep(300ms)
    check(Exec.signal(relay, :cont, false) is :done, "the relay is thawed")
    ann.feedback.wait_for("touch 1")
    ann.feedback.tell("got 1")
    ann.button.wait_for("rest 1 2\n")
    check(
      ann.button.next() is some(cue) and not cue.starts_with("ask"),
      "the pair ends with no question",
    )
  })

  miss = reports.first_where(r => is_report(r, "missed", "ann")) else panic("nothing missed")
  check(miss.at("trial").int() == 1, "the stalled trial missed")
  check(miss.at("error_ms").float() >= 300.0, "the whole stall was measured")
}

fn main() { check_a_stall_is_measured() }
