// The checks of the links: when they come, their verdicts, the window and the total.
import tasks
import server/scenarios { send_sigterm }
import /src/helpers { long_first, long_second }
import ./helpers/auto_bench { AutoBench, with_wired, with_wireless }
import ./helpers/devices { Device }
import ./helpers/launch { start_relay, with_relay, without_relay }

with scenarios

test "with --max-link, both links are checked before the first pair" {
  with_wireless((edit ann) => {
    _ = ann.play_until("ready 1")
    expect ann.cues == [(0ms, "check"), (1300ms, "ready 1")]
    for role in ["sensor", "feedback"] {
      expect ann.pings.filter(((_, ping)) => ping.contains(role))
        == List.filled_by(20, i => (50ms * i, "ping {role} {i + 1}\n"))
    }

    expect ann.reports().lines == [
      `{"event":"started","session":"ann","seed":7,"min_delay_ms":5.000,"max_delay_ms":400.000,"pairs":40}`,
      `{"event":"checked","session":"ann","role":"sensor","verdict":"ok","replies":20,"min_ms":6.000,"median_ms":6.000,"max_ms":6.000}`,
      `{"event":"checked","session":"ann","role":"feedback","verdict":"ok","replies":20,"min_ms":12.000,"median_ms":12.000,"max_ms":12.000}`,
    ]

    _ = ann.answer_or_guess(1)
    expect ann.cues.last() == (6412ms, "ask 1")
    expect ann.reports().lines[3..] == [
      `{"event":"answered","session":"ann","pair":1,"staircase":"ascending","delay_ms":5.000,"delayed":2,"choice":1,"link_ms":9.000}`,
    ]
  })
}

test "a check fails on either link, and is repeated until it passes" {
  (sensor_trip, feedback_trip, verdicts): (Duration, Duration, List<Text>) =
    each((51ms, 50ms, ["slow", "ok"]), (50ms, 51ms, ["ok", "slow"]))
  with_wireless((edit ann) => {
    (ann.sensor_trip, ann.feedback_trip) = (sensor_trip, feedback_trip)
    _ = ann.play_until("poor")
    (ann.sensor_trip, ann.feedback_trip) = (50ms, 50ms)
    expect ann.play_until("ready 1") == 7600ms
    expect ann.reports().members("checked", "verdict") == verdicts + ["ok", "ok"]
  })
}

test "a stranger's pongs, an earlier check's and copies don't count" {
  with_wireless((edit ann) => {
    stranger = Device.new()
    ann.feedback_trip = none
    for number in 1..=20 {
      _ = ann.play_until("ping feedback {number}")
      stranger.tell("pong feedback {number}")
      ann.devices.sensor.tell("pong feedback {number}")
    }

    expect ann.play_until("ping feedback 21") == 6300ms
    for number in 1..=20 { ann.devices.feedback.tell("pong feedback {number}") }
    for _ in 0..20 { ann.devices.feedback.tell("pong feedback 21") }
    expect ann.play_until("ping feedback 40") == 7250ms
    _ = ann.play_until("poor")
    expect ann.cues == [(0ms, "check"), (1300ms, "poor"), (6300ms, "check"), (7600ms, "poor")]
    expect ann.reports().lines[2]
      == `{"event":"checked","session":"ann","role":"feedback","verdict":"lossy","replies":0}`
    expect ann.reports().members("checked", "verdict") == ["ok", "lossy", "ok", "lossy"]
    expect ann.reports().members("checked", "replies") == ["20", "0", "20", "1"]
      and stranger.next() == ""
  })
}

test "without --max-link, nothing is checked and a pong is ignored" {
  with_wired((edit ann) => {
    ann.touch_after = 100ms
    expect ann.devices.sensor.ask("pong sensor 1") == ""
    _ = ann.answer_or_guess(1)
    expect ann.cues[0].1 == "ready 1" and ann.cues.has((5112ms, "ask 1")) and ann.pings.is_empty()
    expect ann.reports().lines[1..] == [
      `{"event":"answered","session":"ann","pair":1,"staircase":"ascending","delay_ms":5.000,"delayed":2,"choice":1}`,
    ]
  })
}

test "a touch is on target just if it's confirmed in the feedback link's window" {
  (ping_trip, touch_trip, errors): (Duration, Duration, List<Text>) = each(
    (12ms, 10ms, []),
    (12ms, 14ms, []),
    (12ms, 9ms, ["-1.000"]),
    (12ms, 15ms, ["5.000"]),
    (1ms, 0ms, []),
    (1ms, 4ms, []),
    (1ms, 5ms, ["5.000"]),
  )
  trial = each(1, 2)
  with_wireless((edit ann) => {
    ann.feedback_trip = ping_trip
    _ = ann.play_until("trial 1 {trial}")
    ann.feedback_trip = touch_trip
    _ = ann.play_until("touch {trial}")
    ann.feedback_trip = ping_trip
    expect ann.play_until(if errors.is_empty() { "ask 1" } else { "ready 2" }) == 6412ms
    expect ann.reports().members("missed", "error_ms") == errors
    expect ann.reports().members("missed", "trial") == errors.map(_ => "{trial}")
    expect ann.reports().members("missed", "reason").all(reason => reason == "off_target")
  })
}

test "on the slowest link, the last touch of the longest delay is still confirmed in time" {
  with_wireless(each(long_first, long_second), "--max-link 300ms", (edit ann) => {
    (ann.feedback_trip, ann.touch_after) = (300ms, 1499ms)
    _ = ann.play_until("ready 1")
    ann.feedback_trip = 302ms
    expect ann.play_until("ask 1") == 6412ms
  })
}

test "a session with one check has a total of its threshold plus its links' lag" {
  with_wireless((edit ann) => {
    for pair in 1..=80 { _ = ann.answer_or_guess(pair) }
    _ = ann.play_until("done")
    expect ann.reports().lines.last()
      == `{"event":"finished","session":"ann","finding":"threshold","threshold_ms":51.077,"total_ms":60.077}`
  })
}

// The sensor's link takes 2 ms each way until `ready 1`, and then `lag`.
fn with_slowing_sensor(lag: Duration, scene: fn(edit AutoBench)) {
  options = "--pairs 20 --max-delay 100ms --trial-time 150ms --gap 50ms --max-link 50ms"
  with_wireless(options: options, (edit ann) => {
    (ann.sensor_trip, ann.feedback_trip) = (4ms, 0ms)
    _ = ann.play_until("ready 1")
    ann.sensor_trip = lag * 2
    scene(edit ann)
  })
}

test "the links are checked after every tenth answer but the last, and the total follows them" {
  with_slowing_sensor(20ms, (edit ann) => {
    for pair in 1..=40 { ann.answer_right_only_over(30ms, pair) }
    _ = ann.play_until("done")
    expect ann.cues.count(((_, cue)) => cue == "check") == 4
    expect [10, 20, 30].all(pair => ann.cue_after("ask {pair}") == "check")
    expect ann.reports().members("answered", "link_ms")
      == List<Text>.filled(10, "2.000") + List<Text>.filled(30, "20.000")
    expect ann.reports().lines.last()
      == `{"event":"finished","session":"ann","finding":"threshold","threshold_ms":34.073,"total_ms":54.073}`
  })
}

test "a sensor's link that has become too slow fails the next check, and the answers are kept" {
  with_slowing_sensor(80ms, (edit ann) => {
    for pair in 1..=10 { ann.answer_right_only_over(30ms, pair) }
    _ = ann.play_until("poor")
    expect ann.cue_after("ask 10") == "check" and ann.cues[ann.cues.size - 2].1 == "check"
    ann.sensor_trip = 4ms
    for pair in 11..=40 { ann.answer_right_only_over(30ms, pair) }
    _ = ann.play_until("done")
    expect ann.reports().members("finished", "threshold_ms") == ["34.073"]
  })
}

test "three misses in a row lead to a new check, and leave the delays as they were" {
  without_relay(() => {
    start_relay()
    var wired = AutoBench.wired("bob"), expected = List<List<Duration>>()
    for pair in 1..=80 { expected.push(wired.answer_or_guess(pair)) }
    send_sigterm()

    start_relay(options: "--max-link 50ms")
    var ann = AutoBench.wireless("ann"), delays = List<List<Duration>>()
    for pair in 1..=10 { delays.push(ann.answer_or_guess(pair)) }
    _ = ann.play_until("ready 11")
    ann.feedback_trip = 30ms
    for pair in 14..=83 { delays.push(ann.answer_or_guess(pair)) }
    _ = ann.play_until("done")
    expect delays == expected and ann.cue_after("rest 13 2") == "check"
    expect ann.reports().members("missed", "pair") == ["11", "12", "13"]
    expect ann.reports().members("checked", "median_ms").join(" ")
      == "6.000 12.000 6.000 12.000" + " 6.000 30.000".repeat(7)
    expect ann.reports().members("answered", "link_ms")
      == List<Text>.filled(10, "9.000") + List<Text>.filled(70, "18.000")
    expect ann.reports().members("finished", "threshold_ms") == ["51.077"]
    expect ann.reports().members("finished", "total_ms") == ["69.077"]
  })
}

test "two misses in a row lead to no check, however often that happens" {
  with_wireless((edit ann) => {
    for pair in 1..=10 { _ = ann.answer_or_guess(pair) }
    _ = ann.play_until("ready 11")
    for pair in [13, 16] {
      ann.feedback_trip = 20ms
      _ = ann.play_until("ready {pair}")
      ann.feedback_trip = 12ms
      _ = ann.answer_or_guess(pair)
    }

    expect ann.reports().members("missed", "pair") == ["11", "12", "14", "15"]
      and ann.pings.size == 80
  })
}

test "misses of any kind lead to a check, and are counted afresh after it" {
  with_wireless((edit ann) => {
    for pair in [1, 4] {
      _ = ann.play_until("ready {pair}")
      ann.feedback_trip = none
      _ = ann.play_until("ready {pair + 1}")
      ann.feedback_trip = 20ms
      _ = ann.play_until("ready {pair + 2}")
      (ann.feedback_trip, ann.touch_after) = (12ms, 1600ms)
      _ = ann.play_until("check")
      expect ann.cue_after("trial {pair + 2} 1") == "check"
      ann.touch_after = 100ms
    }

    expect ann.reports().members("missed", "reason")[3..]
      == ["unconfirmed", "off_target", "no_touch"]
  })
}

test "benches that are checked at once each get their own window and lag" {
  with_relay(seed: none, options: "--max-link 50ms", () => {
    lags = tasks.map([("ann", 0ms), ("bob", 12ms), ("cat", 49ms)], ((name, trip)) => {
      var bench = AutoBench.wireless(name)
      bench.feedback_trip = trip
      _ = bench.answer_or_guess(1)
      bench.reports().members("answered", "link_ms").join(" ")
    })

    expect lags == ["3.000", "9.000", "27.500"]
  })
}

test "a check runs to its end though the sensor leaves" {
  with_wireless((edit ann) => {
    (ann.sensor_trip, ann.feedback_trip) = (0ms, 0ms)
    ann.play_to(220ms)
    ann.leave(:sensor)
    _ = ann.play_until("wait")
    expect ann.cues == [(0ms, "check"), (1300ms, "poor"), (6300ms, "wait")]
    reports = ann.reports()
    expect reports.members("checked", "role") == ["sensor", "feedback"]
    expect reports.members("checked", "verdict") == ["lossy", "ok"]
    expect reports.members("checked", "replies") == ["5", "20"]
  })
}
