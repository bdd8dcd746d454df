// Checks the built relay with --max-link, on real timers and sockets and with a full house.
import clock { Timer }
import json
import tasks
import ./helpers/harness { Device, Devices, check, is_report, with_relay }
import ./helpers/volunteer { Volunteer, touch_plainly }

// The tolerance is wide, since the machine may be busy. The feedback link is slower still, so no
// pair can count without its allowance.
const sensor_lag = 10ms
const feedback_lag = 30ms
const options = "--pairs 20 --min-delay 21ms --max-delay 90ms --tolerance 20ms --trial-time 60ms"

// Answers each ping and touch after `lag`, until the task is canceled.
fn echo(device: Device, lag: Duration) {
  while device.next() is some(text) {
    reply = match text.words().list() {
      ["ping", role, number] => "pong {role} {number}"
      ["touch", number] => "got {number}"
      else => continue
    }

    if Timer.sleep(lag) is :woke { device.tell(reply) }
  }
}

fn play(devices: Devices) {
  var player = Volunteer.new(devices)
  _ = tasks.race(
    () => player.play_session(touch_plainly),
    () => echo(devices.sensor, sensor_lag),
    () => echo(devices.feedback, feedback_lag),
  )
}

fn micros(report: json.Doc, member: Str) -> Int {
  (report.at(member).float() * 1000.0).round().to_int() else panic("{member} isn't a time")
}

fn check_session(reports: [json.Doc], session: Str) {
  var medians = Map<Text, Int>(), answers = 0
  for report in reports {
    if is_report(report, "checked", session) {
      role = report.at("role").text()
      medians.swap_remove(role)
      if report.at("verdict").text() == "ok" { medians[role] = micros(report, "median_ms") }
    } else if is_report(report, "answered", session) {
      sensor = medians.get("sensor") else panic("the sensor didn't pass the latest check")
      feedback = medians.get("feedback") else panic("the feedback device didn't pass it")
      check(sensor >= sensor_lag.micros() and feedback >= feedback_lag.micros(), "all lag is seen")
      check(micros(report, "link_ms") == (sensor + feedback) / 2, "an answer has its check's lag")
      answers += 1
    }
  }

  check(answers == 40, "each session has 40 answers")
}

fn main() {
  reports = with_relay("{options} --gap 60ms --max-link 60ms", _ => {
    _ = tasks.map_index(64, i => play(Devices.join("s{i}")))
  })

  for i in 0..64 { check_session(reports, "s{i}") }
}
