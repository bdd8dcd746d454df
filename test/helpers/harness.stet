// What the scripts here share: the built relay, and devices that dial it. A script gets the
// program's path in PROGRAM and a free port in PORT.
import exec
import io
import json
import net
import settings
import tasks

const reports_file = "reports.jsonl"

pub fn check(holds: Bool, what: Str) {
  if not holds { panic("expected that {what}") }
}

// Returns at once. Its standard error is a pipe.
pub fn spawn_relay(options: Str, output: exec.Stdio) -> exec.Child {
  program = Env.get("PROGRAM") else panic("PROGRAM isn't set")
  arguments = "--listen 127.0.0.1:{relay_port()} --seed 7 {options}"
  command = exec.any_program(program, arguments.words().map(word => copy word))
  start = exec.Start { output, error: :pipe }
  :started(relay) = exec.start(command, start) else panic("the relay didn't start")
  relay
}

// Returns once the relay is listening.
pub fn start_relay(options: Str, output: exec.Stdio) -> exec.Child {
  relay = spawn_relay(options, output)
  first_line = Exec.stream(relay, :error)?.next() else []
  check(first_line.contains("listening"), "the relay listens")
  relay
}

// Runs the relay while `work` does, and returns its reports.
pub fn with_relay<E>(options: Str, work: fn(exec.Child) fails E) -> List<json.Doc> {
  relay = start_relay(options, :file(reports_file, :truncate))
  work(relay)
  check(exec.stop(relay, :term, 10s) is :exited(0), "the relay stops cleanly")
  io.read(reports_file).utf8_lossy().lines().map(line => json.parse(line))
}

fn relay_port() -> net.Port { settings.port("PORT") else panic("PORT isn't set") }

pub fn is_report(report: json.Doc, event: Str, session: Str) -> Bool {
  report.at("event").text() == event and report.at("session").text() == session
}

pub type Device { socket: net.Socket }

pub fn Device.new() -> Device {
  :ok(socket) = Udp.connect("127.0.0.1", relay_port()) else panic("there's no socket")
  Device { socket }
}

fn Device.join(session: Str, role: Str) -> Device {
  device = Device.new()
  device.tell("join {session} {role}")
  device.wait_for("joined\n")
  device
}

pub fn Device.tell(self, text: Str) {
  check(Udp.write(@socket, text) is :sent, "a datagram is sent")
}

pub fn Device.next(self, limit: Duration = 10s) -> Text? {
  var bytes = List<u8>()
  :ok(_, _) =
    tasks.limit_waits(limit, () => Udp.receive(@socket, edit bytes, 2000)) else return none
  bytes.utf8_lossy()
}

pub fn Device.wait_for(self, text: Str) {
  while (@next() else panic("never got {text}")) != text {}
}

pub data Devices { session: Text, sensor: Device, feedback: Device, button: Device }

pub fn Devices.join(session: Str) -> Devices {
  Devices {
    session,
    sensor: Device.join(session, "sensor"),
    feedback: Device.join(session, "feedback"),
    button: Device.join(session, "button"),
  }
}

// Joins as "ann", and runs `work` while the sensor repeats its join, which keeps the session alive.
pub fn with_devices<E>(work: fn(Devices) fails E) {
  ann = Devices.join("ann")
  tasks.cancel_when(
    () => work(ann),
    () => {
      while tasks.sleep(1s) is :woke { _ = Udp.write(ann.sensor.socket, "join ann sensor") }
    },
  )
}
