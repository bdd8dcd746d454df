// The cues of a pair, and which touches are carried between them.
import server/scenarios { checkpoint }
import /src/experiment { Seed }
import /src/helpers { long_first, long_second }
import ./helpers/devices { Devices }
import ./helpers/launch { with_relay }
import ./helpers/reports { Reports, wait_for_reports }
import ./helpers/timeline

with scenarios

test "one trial of each pair is delayed, and then the button is asked which" {
  with_relay(() => {
    var ann = Devices.join("ann")
    expect ann.play(1) == [0ms, 5ms] and ann.button.next() == "ask 1\n"
    ann.button.tell("answer 1 2")
    expect ann.play(2) == [0ms, 400ms] and ann.button.next() == "ask 2\n"
  })
}

test "by default a trial's cue lasts 1904 ms, and a rest 300 ms" {
  with_relay(() => {
    expect timeline.of_a_pair([(100ms, "touch 1")], [(100ms, "touch 2")]) == [
      (0ms, "ready 1\n"),
      (704ms, "trial 1 1\n"),
      (804ms, "touch 1"),
      (2608ms, "rest 1 1\n"),
      (2908ms, "trial 1 2\n"),
      (3013ms, "touch 2"),
      (4812ms, "rest 1 2\n"),
      (5112ms, "ask 1\n"),
    ]
  })
}

test "a touch from the end of a trial comes before its rest, even in the delayed trial" {
  (seed, first_lag, second_lag) = each((long_first, 400ms, 0ms), (long_second, 0ms, 400ms))
  with_relay(seed, () => {
    expect timeline.of_a_pair([(1490ms, "touch 1")], [(1490ms, "touch 2")]) == [
      (0ms, "ready 1\n"),
      (704ms, "trial 1 1\n"),
      (704ms + 1490ms + first_lag, "touch 1"),
      (2608ms, "rest 1 1\n"),
      (2908ms, "trial 1 2\n"),
      (2908ms + 1490ms + second_lag, "touch 2"),
      (4812ms, "rest 1 2\n"),
      (5112ms, "ask 1\n"),
    ]
  })
}

test "a touch in a trial's last moments is dropped, though the cue is still the trial's" {
  with_relay(() => {
    heard = timeline.of_a_pair(
      [(100ms, "touch 1"), (1600ms, "touch 2"), (1700ms, "join ann button")],
      [(100ms, "touch 3"), (1600ms, "touch 4"), (1700ms, "join ann button")],
    )
    expect timeline.texts(heard) == [
      "ready 1\n",
      "trial 1 1\n", "touch 1", "joined\n", "trial 1 1\n", "rest 1 1\n",
      "trial 1 2\n", "touch 3", "joined\n", "trial 1 2\n", "rest 1 2\n",
      "ask 1\n",
    ]
  })
}

test "a touch in a trial's last moments doesn't count, but its number is checked" {
  (first, reason): (timeline.Timeline, Str) = each(
    ([(1600ms, "touch 7")], "no_touch"),
    ([(100ms, "touch 5"), (1600ms, "touch 7")], "out_of_sequence"),
  )
  with_relay(() => {
    since = checkpoint()
    heard = timeline.texts(timeline.of_a_pair(first, [(100ms, "touch 8")]))
    expect not heard.has("touch 7") and heard.last() == "ready 2\n"
    wait_for_reports()
    miss = Reports(since.output()).of("ann").only("missed")
    expect miss.at("trial").int() == 1 and miss.at("reason").text() == reason
  })
}

// A time in a trial or the rest after it, and a delay that --min-delay may be.
type TouchMillis = Int where 0 <= it < 2204
type DelayMillis = Int where 5 <= it < 400

// They may all come at one instant. At about 250, the simulation sends them late or loses some.
type TouchTimes = List<TouchMillis> where it.size <= 100

test "the order of the touches and cues depends on just when the sensor was touched" (
  seed: Seed,
  min_delay: DelayMillis,
  times: [TouchTimes; 2],
) {
  var touches: [timeline.Timeline; 2] = [[], []], expected: List<Text> = ["ready 1\n"], number = 0
  for i in 0..2 {
    expected.push("trial 1 {i + 1}\n")
    for time in times[i].sorted() {
      number += 1
      touches[i].push((1ms * time, "touch {number}"))
      if time < 1500 { expected.push("touch {number}") }
    }

    if times[i].all(time => time >= 1500) { break }
    expected.push("rest 1 {i + 1}\n")
  }

  counts = times.all(trial => trial.any(time => time < 1500))
  expected.push(if counts { "ask 1\n" } else { "ready 2\n" })
  with_relay(seed, "--min-delay {min_delay}ms", () => {
    heard = timeline.texts(timeline.of_a_pair(touches[0], touches[1]))
    expect heard.first_items(expected.size) == expected
  })
}

test "a thousand touches at the very end of a trial all come before its rest" {
  with_relay(each(long_first, long_second), () => {
    burst = List.filled_by(1000, i => (1490ms + 1ms * (i / 100), "touch {i}"))
    heard = timeline.texts(timeline.of_a_pair(burst, [(0ms, "touch 1000")]))
    expect heard.find("rest 1 1\n") == 1002 and heard.last() == "ask 1\n"
  })
}

test "a touch from before a trial isn't carried in it by a relay that was stalled" {
  with_relay(() => {
    var ann = Devices.join("ann")
    ann.expect_cue("ready 1\n")
    scenarios.main_host().pause(1s)
    ann.sensor.tell("join ann sensor")
    ann.sensor.tell("touch 1")
    ann.expect_cue("trial 1 1\n")
    expect ann.feedback.next() == ""
  })
}
