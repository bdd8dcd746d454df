// Which options are accepted, and that they take effect.
import server/scenarios
import ./helpers/devices { Devices, send }
import ./helpers/launch { exit_code_of, start_relay, with_relay, without_relay }

with scenarios

test "limits that contradict each other are refused" {
  without_relay(() => {
    bad = each("--min-delay 400ms", "--tolerance 5ms", "--pairs 19", "--seed -1", "--gap 0s")
    expect exit_code_of("{bad}") == 2
  })
}

test "an option past the end of its range is refused" {
  without_relay(() => {
    bad = each("--pairs 1001", "--seed {1 << 53}", "--max-delay 60001ms", "--tolerance 999us")
    expect exit_code_of("{bad}") == 2
  })
}

test "an option at the end of its range is accepted" {
  limits = "--pairs 1000 --seed {(1 << 53) - 1} --max-delay 60s --tolerance 1ms"
  with_relay(seed: none, options: limits, () => {
    expect send("sensor", "join ann sensor") == "joined\n"
  })
}

test "--max-link may be from 1ms to --gap" {
  without_relay(() => {
    for bad in ["301ms", "999us", "21ms --gap 20ms"] {
      expect exit_code_of("--max-link {bad}") == 2
    }

    good = each("1ms", "300ms", "60s --gap 60s")
    start_relay(seed: none, options: "--max-link {good}")
    expect send("sensor", "join ann sensor") == "joined\n"
  })
}

test "a trial may be as late as --tolerance, and no later" {
  tolerance = each(1ms, 10ms, 49ms)
  with_relay(options: "--min-delay 50ms --tolerance {tolerance}", () => {
    var ann = Devices.join("ann")
    expect ann.play(1, confirm_after: tolerance + 1ms) == [0ms, 50ms]
    expect ann.play(2, confirm_after: tolerance) == [0ms, 50ms] and ann.button.next() == "ask 2\n"
  })
}

test "the staircases start at the limits that the operator chose, and the phases last as asked" {
  limits = "--min-delay 30ms --max-delay 70ms --tolerance 10ms"
  with_relay(options: "{limits} --trial-time 300ms --gap 20ms", () => {
    var ann = Devices.join("ann")
    expect ann.play(1) == [0ms, 30ms]
    ann.expect_cue("ask 1\n")
    [_, _, (rest, _), .., (ask, _)] = ann.cues[..] else panic("cues are missing")
    expect rest - ann.cues[0].0 == 480ms and ask - rest == 420ms
    ann.button.tell("answer 1 2")
    expect ann.play(2) == [0ms, 70ms]
  })
}
