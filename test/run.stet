// Checks the built relay for what a simulation can't show: real timers and sockets, the kernel's
// timestamps, and the largest loads. It gets the program's path in PROGRAM and a free port in PORT.
import clock { Timer }
import exec
import io
import json
import net
import settings
import tasks

const reports_file = "reports.jsonl"

fn check(holds: Bool, what: Str) {
  if not holds { panic("expected that {what}") }
}

// Runs the relay while `work` does, and returns its reports.
fn with_relay<E>(options: Str, work: fn(exec.Child) fails E) -> List<json.Doc> {
  program = Env.get("PROGRAM") else panic("PROGRAM isn't set")
  arguments = "--listen 127.0.0.1:{relay_port()} --seed 7 {options}"
  command = exec.any_program(program, arguments.words().map(word => copy word))
  start = exec.Start { output: :file(reports_file, :truncate), error: :pipe }
  :started(relay) = exec.start(command, start) else panic("the relay didn't start")
  first_line = Exec.stream(relay, :error)?.next() else []
  check(first_line.contains("listening"), "the relay listens")

  work(relay)
  check(exec.stop(relay, :term, 10s) is :exited(0), "the relay stops cleanly")
  io.read(reports_file).utf8_lossy().lines().map(line => json.parse(line))
}

fn relay_port() -> net.Port { settings.port("PORT") else panic("PORT isn't set") }

fn is_report(report: json.Doc, event: Str, session: Str) -> Bool {
  report.at("event").text() == event and report.at("session").text() == session
}

type Device { socket: net.Socket }

fn Device.join(session: Str, role: Str) -> Device {
  :ok(socket) = Udp.connect("127.0.0.1", relay_port()) else panic("there's no socket")
  device = Device { socket }
  device.tell("join {session} {role}")
  device.wait_for("joined\n")
  device
}

fn Device.tell(self, text: Str) {
  check(Udp.write(@socket, text) is :sent, "a datagram is sent")
}

fn Device.next(self, limit: Duration = 10s) -> Text? {
  var bytes = List<u8>()
  :ok(_, _) =
    tasks.limit_waits(limit, () => Udp.receive(@socket, edit bytes, 2000)) else return none
  bytes.utf8_lossy()
}

fn Device.wait_for(self, text: Str) {
  while (@next() else panic("never got {text}")) != text {}
}

type Devices { session: Text, sensor: Device, feedback: Device, button: Device }

fn Devices.join(session: Str) -> Devices {
  Devices {
    session,
    sensor: Device.join(session, "sensor"),
    feedback: Device.join(session, "feedback"),
    button: Device.join(session, "button"),
  }
}

// Joins as "ann", and runs `work` while the sensor repeats its join, which keeps the session alive.
fn with_devices(work: fn(Devices)) {
  ann = Devices.join("ann")
  tasks.cancel_when(
    () => work(ann),
    () => {
      while tasks.sleep(1s) is :woke { _ = Udp.write(ann.sensor.socket, "join ann sensor") }
    },
  )
}

// The relay is frozen while a touch arrives. Once it has read the touch, it passes it on at once.
fn check_a_stall_is_measured() {
  reports = with_relay("--min-delay 150ms --tolerance 100ms", relay => with_devices(ann => {
    ann.button.wait_for("trial 1 1\n")
    check(Exec.signal(relay, :stop, false) is :done, "the relay is frozen")
    _ = Timer.sleep(100ms)
    ann.sensor.tell("touch 1")
    _ = Timer.sleep(300ms)
    check(Exec.signal(relay, :cont, false) is :done, "the relay is thawed")
    ann.feedback.wait_for("touch 1")
    ann.feedback.tell("got 1")
    ann.button.wait_for("rest 1 2\n")
    check(
      ann.button.next() is some(cue) and not cue.starts_with("ask"),
      "the pair ends with no question",
    )
  }))

  miss = reports.first_where(r => is_report(r, "missed", "ann")) else panic("nothing missed")
  check(miss.at("trial").int() == 1, "the stalled trial missed")
  check(miss.at("error_ms").float() >= 300.0, "the whole stall was measured")
}

// The relay is frozen while a confirmation arrives, for longer than the tolerance.
fn check_a_confirmation_is_timed_by_its_arrival() {
  options = "--min-delay 501ms --max-delay 502ms --tolerance 500ms --trial-time 2s"
  _ = with_relay(options, relay => with_devices(ann => {
    ann.button.wait_for("trial 1 1\n")
    ann.sensor.tell("touch 1")
    ann.feedback.wait_for("touch 1")
    check(Exec.signal(relay, :stop, false) is :done, "the relay is frozen")
    _ = Timer.sleep(50ms)
    ann.feedback.tell("got 1")
    _ = Timer.sleep(700ms)
    check(Exec.signal(relay, :cont, false) is :done, "the relay is thawed")
    ann.button.wait_for("trial 1 2\n")
    ann.sensor.tell("touch 2")
    ann.feedback.wait_for("touch 2")
    ann.feedback.tell("got 2")
    ann.button.wait_for("rest 1 2\n")
    check(ann.button.next() == "ask 1\n", "the pair counts")
  }))
}

// The largest datagram that the relay accepts.
fn full_touch(number: Int) -> Text { "touch {number} ".pad_end(512, 'x') }

// The clock is read before and after the touch is sent, so its true delay is between the two.
data Timing { at_least: Duration, at_most: Duration }

// Returns none if the touch isn't carried, as when this script is too slow for the trial.
fn Devices.tap(self, number: Int, confirms: Bool) -> Timing? {
  touch = full_touch(number)
  before = Clock.monotonic()
  @sensor.tell(touch)
  after = Clock.monotonic()
  while try @feedback.next(200ms) != touch {}
  felt = Clock.monotonic()
  if confirms { @feedback.tell("got {number}") }
  Timing { at_least: felt - after, at_most: felt - before }
}

// Plays a whole session, and returns the timing of each pair's trials. The answers are the same
// for every caller. A lossy feedback device doesn't confirm every ninth touch.
fn Devices.play(self, is_lossy: Bool) -> Map<(Int, Int), Timing> {
  var timings = Map<(Int, Int), Timing>(), last_cue = "", touches = 0, answers = 0
  loop {
    cue = @button.next() else panic("the cues stopped")
    if cue == last_cue or cue == "joined\n" { continue }
    last_cue = cue
    match cue.words().list() {
      ["trial", pair, trial] => {
        touches += 1
        timing = @tap(touches, confirms: not is_lossy or touches % 9 != 0) else continue
        timings[(number_in(pair), number_in(trial))] = timing
      }
      ["ask", pair] => {
        answers += 1
        @button.tell("answer {pair} {if answers % 3 == 0 { 1 } else { 2 }}")
      }
      ["wait"] => {
        @sensor.tell("join {@session} sensor")
        @feedback.tell("join {@session} feedback")
        @button.tell("join {@session} button")
      }
      ["done"] => return timings
      else => {}
    }
  }
}

fn number_in(word: Str) -> Int { word.to_int() else panic("{word} isn't a number") }

// The tolerance is wide, since the machine may be busy. Pairs that miss anyway are just repeated.
fn check_a_full_house() {
  tolerance = 20ms
  var timings = List<Map<(Int, Int), Timing>>()
  options =
    "--pairs 20 --min-delay 21ms --max-delay 60ms --tolerance 20ms --trial-time 60ms --gap 1ms"
  reports = with_relay(options, _ => {
    timings = tasks.map_index(64, i => Devices.join("s{i}").play(is_lossy: i == 0))
  })

  var sequences = Set<Text>()
  for i, timing_of in timings {
    answers = reports.filter(r => is_report(r, "answered", "s{i}"))
    check(answers.size == 40, "each session has 40 answers")
    check(reports.count(r => is_report(r, "finished", "s{i}")) == 1, "each session has a result")
    sequences.add(
      answers.map(a => "{a.at("delay_ms").float()} in {a.at("delayed").int()}").join(", ")
    )

    for answer in answers {
      delay =
        Duration.from_float_seconds(answer.at("delay_ms").float() / 1000.0) else panic("no delay")
      for trial in 1..=2 {
        target = if trial == answer.at("delayed").int() { delay } else { 0s }
        timing = timing_of.get((answer.at("pair").int(), trial)) else panic("nothing was felt")
        check(timing.at_most >= target, "no touch of an answered pair came early")
        check(timing.at_least <= target + tolerance, "no touch of an answered pair came late")
      }
    }
  }

  check(reports.any(r => is_report(r, "missed", "s0")), "the lossy session has misses")
  check(sequences.size == 1, "the same seed and answers give the same delays")
}

// Streams the most touches that a trial takes, in small bursts so that no socket overflows.
fn check_the_busiest_trial() {
  _ = with_relay(
    "--min-delay 501ms --max-delay 502ms --tolerance 500ms --trial-time 6s",
    _ => with_devices(ann => {
      ann.button.wait_for("trial 1 1\n")
      for burst in 0..200 {
        numbers = List.filled_by(50, i => burst * 50 + i)
        for number in numbers { ann.sensor.tell(full_touch(number)) }
        for number in numbers {
          check(ann.feedback.next() == full_touch(number), "each touch is carried, in order")
          ann.feedback.tell("got {number}")
        }
      }

      ann.button.wait_for("trial 1 2\n")
      ann.sensor.tell("touch 10000")
      ann.feedback.wait_for("touch 10000")
      ann.feedback.tell("got 10000")
      ann.button.wait_for("ask 1\n")
    }),
  )
}

fn main() {
  check_a_stall_is_measured()
  check_a_confirmation_is_timed_by_its_arrival()
  check_a_full_house()
  check_the_busiest_trial()
}
