// Nothing that a device is sent shows which trial was delayed. src/secrecy.stet has the proof.
import tasks
import server/scenarios { send_sigterm }
import /src/experiment { Seed }
import /src/helpers { long_first, short_second }
import ./helpers/devices { Device, Devices }
import ./helpers/launch { start_relay, with_relay, without_relay }
import ./helpers/reports { wait_for_reports }
import ./helpers/transcript

with scenarios

// `play_session` expects each byte that the feedback device gets, so only the cues are compared.
test "sessions with different delays and answers get the same cues at the same times" {
  with_relay(seed: none, options: "--pairs 20", () => {
    [keen, dull] = tasks.map([("keen", 10ms), ("dull", 300ms)], ((name, threshold)) => {
      // Otherwise one's `done` would wait for the other's reports too.
      if name == "dull" { wait_for_reports() }
      var devices = Devices.join(name)
      delays = devices.play_session(40, threshold)
      (delays, devices.cues.map(((time, cue)) => (time - devices.cues[0].0, copy cue)))
    })[..] else panic("there are two")

    expect keen.0 != dull.0 and keen.1 == dull.1
  })
}

// Plays a pair, and then asks for the feedback device's seat until it falls free. Returns how long
// that took, and each trial's delay.
fn pry_at_the_feedback_seat(seed: Seed) -> (Duration, List<Duration>) {
  start_relay(seed, "--min-delay 200ms")
  var ann = Devices.join("ann"), delays = List<Duration>()
  ann.expect_cue("ready 1\n")
  for position in 1..=2 {
    ann.expect_cue("trial 1 {position}\n")
    delays.push(ann.tap())
    ann.expect_cue("rest 1 {position}\n")
  }

  (stranger, start) = (Device.new(), Clock.monotonic())
  while stranger.ask("join ann feedback") == "refused taken\n" { _ = tasks.sleep(10ms) }
  waited = Clock.monotonic() - start
  send_sigterm()
  (waited, delays)
}

test "the moment at which a seat falls free doesn't show which trial was delayed" {
  without_relay(() => {
    (one, other) = (pry_at_the_feedback_seat(short_second), pry_at_the_feedback_seat(long_first))
    expect one.1[0] == 0ms and other.1[1] == 0ms
    expect one.0 == other.0
  })
}

test "whatever the seed and the answers, each device is sent just what the protocol says" (
  seed: Seed,
  script_seed: Int,
) {
  with_relay(seed, transcript.options, () => { transcript.expect_just_the_protocol(script_seed) })
}

test "whatever the seed and the answers, the checks come just when the protocol says" (
  seed: Seed,
  script_seed: Int,
) {
  with_relay(seed, "{transcript.options} --max-link 50ms", () => {
    transcript.expect_just_the_protocol(script_seed, checks_links: true)
  })
}
