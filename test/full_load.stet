// Checks the built relay for what a simulation can't show: real timers and sockets, and the largest
// loads.
import tasks
import ./helpers/harness { Devices, check, is_report, with_devices, with_relay }
import ./helpers/volunteer { Volunteer }

// The largest datagram that the relay accepts.
fn full_touch(number: Int) -> Text { "touch {number} ".pad_end(512, 'x') }

// The clock is read before and after the touch is sent, so its true delay is between the two.
data Timing { at_least: Duration, at_most: Duration }

// Returns none if the touch isn't carried, as when this script is too slow for the trial.
fn time_a_touch(devices: Devices, number: Int, confirms: Bool) -> Timing? {
  touch = full_touch(number)
  before = Clock.monotonic()
  devices.sensor.tell(touch)
  after = Clock.monotonic()
  while try devices.feedback.next(200ms) != touch {}
  felt = Clock.monotonic()
  if confirms { devices.feedback.tell("got {number}") }
  Timing { at_least: felt - after, at_most: felt - before }
}

// Plays a whole session, and returns the timing of each pair's trials. The answers are the same
// for every caller. A lossy feedback device doesn't confirm every ninth touch.
fn play(devices: Devices, is_lossy: Bool) -> Map<(Int, Int), Timing> {
  var timings = Map<(Int, Int), Timing>(), player = Volunteer.new(devices)
  player.play_session((_, tap) => {
    confirms = not is_lossy or tap.number % 9 != 0
    if time_a_touch(devices, tap.number, confirms) is some(timing) {
      timings[(tap.pair, tap.trial)] = timing
    }
  })

  timings
}

// The tolerance is wide, since the machine may be busy. Pairs that miss anyway are just repeated.
fn check_a_full_house() {
  tolerance = 20ms
  var timings = List<Map<(Int, Int), Timing>>()
  options =
    "--pairs 20 --min-delay 21ms --max-delay 60ms --tolerance 20ms --trial-time 60ms --gap 1ms"
  reports = with_relay(options, _ => {
    timings = tasks.map_index(64, i => play(Devices.join("s{i}"), is_lossy: i == 0))
  })

  var sequences = Set<Text>()
  for i, timing_of in timings {
    answers = reports.filter(r => is_report(r, "answered", "s{i}"))
    check(answers.size == 40, "each session has 40 answers")
    check(reports.count(r => is_report(r, "finished", "s{i}")) == 1, "each session has a result")
    sequences.add(
      answers.map(a => "{a.at("delay_ms").float()} in {a.at("delayed").int()}").join(", ")
    )

    for answer in answers {
      delay =
        Duration.from_float_seconds(answer.at("delay_ms").float() / 1000.0) else panic("no delay")
      for trial in 1..=2 {
        target = if trial == answer.at("delayed").int() { delay } else { 0s }
        timing = timing_of.get((answer.at("pair").int(), trial)) else panic("nothing was felt")
        check(timing.at_most >= target, "no touch of an answered pair came early")
        check(timing.at_least <= target + tolerance, "no touch of an answered pair came late")
      }
    }
  }

  check(reports.any(r => is_report(r, "missed", "s0")), "the lossy session has misses")
  check(sequences.size == 1, "the same seed and answers give the same delays")
}

// Streams the most touches that a trial takes, in small bursts so that no socket overflows.
fn check_the_busiest_trial() {
  _ = with_relay(
    "--min-delay 501ms --max-delay 502ms --tolerance 500ms --trial-time 6s",
    _ => with_devices(ann => {
      ann.button.wait_for("trial 1 1\n")
      for burst in 0..200 {
        numbers = List.filled_by(50, i => burst * 50 + i)
        for number in numbers { ann.sensor.tell(full_touch(number)) }
        for number in numbers {
          check(ann.feedback.next() == full_touch(number), "each touch is carried, in order")
          ann.feedback.tell("got {number}")
        }
      }

      ann.button.wait_for("trial 1 2\n")
      ann.sensor.tell("touch 10000")
      ann.feedback.wait_for("touch 10000")
      ann.feedback.tell("got 10000")
      ann.button.wait_for("ask 1\n")
    }),
  )
}

fn main() {
  check_a_full_house()
  check_the_busiest_trial()
}
