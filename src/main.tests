// How the relay copes with its socket and its clocks. The tests in scenes/ have the other subjects.
import tasks
import server/scenarios { checkpoint, send_sigterm }
import ./helpers { at, long_first, long_second }
import ./protocol { Role }
import ./scenes/helpers/auto_bench { AutoBench, with_wired, with_wireless }
import ./scenes/helpers/devices { Device, Devices, new_peers, send }
import ./scenes/helpers/launch { exit_code_of, start_relay, with_relay, without_relay }
import ./scenes/helpers/reports { missed_line }
import ./scenes/helpers/timeline

with scenarios

// Some systems report a datagram that couldn't be delivered as an error from the next receive.
test "a device that has gone doesn't stop the relay" {
  Datagrams.receive.answer_next(:failed(each(:refused, :unreachable, :reset)))
  with_relay(() => { expect send("sensor", "join ann sensor") == "joined\n" })
}

test "a socket that fails ends the relay" {
  Datagrams.receive.answer_next(:failed(:closed))
  without_relay(() => { expect exit_code_of("") == 1 })
}

test "a shutdown is prompt" {
  with_relay(() => {
    expect send("sensor", "join ann sensor") == "joined\n"
    since = checkpoint()
    send_sigterm()
    expect since.exit_codes() == [0] and checkpoint().at - since.at < 1000
  })
}

test "a pair with a late confirmation is repeated, and can't be answered" {
  with_relay(() => {
    var ann = Devices.join("ann")
    expect ann.play(1, confirm_after: 5ms) == [0ms, 5ms]
    expect ann.play(2, confirm_after: 4ms) == [0ms, 5ms] and ann.button.next() == "ask 2\n"
    expect ann.button.ask("answer 1 2") == ""
  })
}

test "a datagram arrived when the kernel stamped it, but not in the future" {
  without_relay(() => {
    peer = new_peers(1)[0]
    header = sockets.Received { size: 0, sender: peer, sent_to: peer }
    now = Clock.monotonic()
    expect arrival_time(sockets.Received { ..header, time: Clock.now() - 30ms }) == now - 30ms
    expect arrival_time(sockets.Received { ..header, time: Clock.now() + 1h }) == now
    expect arrival_time(header) == now
  })
}

// The clocks of a relay that's stalled just before some of its readings of them.
type StallingClock { stalls: Deque<Duration>, elapsed: Duration = 0s }

StallingClock is Clock {
  fn now(edit self) -> Moment { Moment.from_ms(0) + @tick() }
  fn monotonic(edit self) -> MonotonicTime { at(@tick()) }
  fn monotonic_micros(edit self) -> Int { @tick().micros() }
}

fn StallingClock.tick(edit self) -> Duration {
  @elapsed += @stalls.pop_front() else 0s
  @elapsed
}

// How much later a datagram seems to have arrived than it did.
fn arrival_error(stalls: [Duration]) -> Duration {
  peer = new_peers(1)[0]
  header = sockets.Received { size: 0, sender: peer, sent_to: peer, time: Moment.from_ms(0) }
  with Clock = StallingClock { stalls: Deque.of(stalls) } { arrival_time(header) - at(0s) }
}

test "a stall between the readings of the two clocks doesn't hide a touch's wait" {
  without_relay(() => { expect arrival_error([0s, 300ms]) == 0s })
}

test "no two stalls, wherever they fall, change when a datagram seems to have arrived" (
  first_micros: u32,
  second_micros: u32,
) {
  var stalls = List.filled(8, 0s)
  stalls[each(0..8)] += 1us * first_micros
  stalls[each(0..8)] += 1us * second_micros
  without_relay(() => { expect arrival_error(stalls) == 0s })
}

test "with --max-link, both links are checked before the first pair" {
  with_wireless((edit ann) => {
    _ = ann.play_until("ready 1")
    expect ann.cues == [(0ms, "check"), (1300ms, "ready 1")]
    for role in ["sensor", "feedback"] {
      expect ann.pings.filter(((_, ping)) => ping.contains(role))
        == List.filled_by(20, i => (50ms * i, "ping {role} {i + 1}\n"))
    }

    expect ann.reports().lines == [
      `{"event":"started","session":"ann","seed":7,"min_delay_ms":5.000,"max_delay_ms":400.000,"pairs":40}`,
      `{"event":"checked","session":"ann","role":"sensor","verdict":"ok","replies":20,"min_ms":6.000,"median_ms":6.000,"max_ms":6.000}`,
      `{"event":"checked","session":"ann","role":"feedback","verdict":"ok","replies":20,"min_ms":12.000,"median_ms":12.000,"max_ms":12.000}`,
    ]

    _ = ann.answer_or_guess(1)
    expect ann.cues.last() == (6412ms, "ask 1")
    expect ann.reports().lines[3..] == [
      `{"event":"answered","session":"ann","pair":1,"staircase":"ascending","delay_ms":5.000,"delayed":2,"choice":1,"link_ms":9.000}`,
    ]
  })
}

test "a check fails on either link, and is repeated until it passes" {
  (sensor_trip, feedback_trip, verdicts): (Duration, Duration, List<Text>) =
    each((51ms, 50ms, ["slow", "ok"]), (50ms, 51ms, ["ok", "slow"]))
  with_wireless((edit ann) => {
    (ann.sensor_trip, ann.feedback_trip) = (sensor_trip, feedback_trip)
    _ = ann.play_until("poor")
    (ann.sensor_trip, ann.feedback_trip) = (50ms, 50ms)
    expect ann.play_until("ready 1") == 7600ms
    expect ann.reports().members("checked", "verdict") == verdicts + ["ok", "ok"]
  })
}

test "a stranger's pongs, an earlier check's and copies don't count" {
  with_wireless((edit ann) => {
    stranger = Device.new()
    ann.feedback_trip = none
    for number in 1..=20 {
      _ = ann.play_until("ping feedback {number}")
      stranger.tell("pong feedback {number}")
      ann.devices.sensor.tell("pong feedback {number}")
    }

    expect ann.play_until("ping feedback 21") == 6300ms
    for number in 1..=20 { ann.devices.feedback.tell("pong feedback {number}") }
    for _ in 0..20 { ann.devices.feedback.tell("pong feedback 21") }
    expect ann.play_until("ping feedback 40") == 7250ms
    _ = ann.play_until("poor")
    expect ann.cues == [(0ms, "check"), (1300ms, "poor"), (6300ms, "check"), (7600ms, "poor")]
    expect ann.reports().lines[2]
      == `{"event":"checked","session":"ann","role":"feedback","verdict":"lossy","replies":0}`
    expect ann.reports().members("checked", "verdict") == ["ok", "lossy", "ok", "lossy"]
    expect ann.reports().members("checked", "replies") == ["20", "0", "20", "1"]
      and stranger.next() == ""
  })
}

test "without --max-link, nothing is checked and a pong is ignored" {
  with_wired((edit ann) => {
    ann.touch_after = 100ms
    expect ann.devices.sensor.ask("pong sensor 1") == ""
    _ = ann.answer_or_guess(1)
    expect ann.cues[0].1 == "ready 1" and ann.cues.has((5112ms, "ask 1")) and ann.pings.is_empty()
    expect ann.reports().lines[1..] == [
      `{"event":"answered","session":"ann","pair":1,"staircase":"ascending","delay_ms":5.000,"delayed":2,"choice":1}`,
    ]
  })
}

test "a touch is on target just if it's confirmed in the feedback link's window" {
  (ping_trip, touch_trip, errors): (Duration, Duration, List<Text>) = each(
    (12ms, 10ms, []),
    (12ms, 14ms, []),
    (12ms, 9ms, ["-1.000"]),
    (12ms, 15ms, ["5.000"]),
    (1ms, 0ms, []),
    (1ms, 4ms, []),
    (1ms, 5ms, ["5.000"]),
  )
  trial = each(1, 2)
  with_wireless((edit ann) => {
    ann.feedback_trip = ping_trip
    _ = ann.play_until("trial 1 {trial}")
    ann.feedback_trip = touch_trip
    _ = ann.play_until("touch {trial}")
    ann.feedback_trip = ping_trip
    expect ann.play_until(if errors.is_empty() { "ask 1" } else { "ready 2" }) == 6412ms
    expect ann.reports().members("missed", "error_ms") == errors
    expect ann.reports().members("missed", "trial") == errors.map(_ => "{trial}")
    expect ann.reports().members("missed", "reason").all(reason => reason == "off_target")
  })
}

test "on the slowest link, the last touch of the longest delay is still confirmed in time" {
  with_wireless(each(long_first, long_second), "--max-link 300ms", (edit ann) => {
    (ann.feedback_trip, ann.touch_after) = (300ms, 1499ms)
    _ = ann.play_until("ready 1")
    ann.feedback_trip = 302ms
    expect ann.play_until("ask 1") == 6412ms
  })
}

test "a session with one check has a total of its threshold plus its links' lag" {
  with_wireless((edit ann) => {
    for pair in 1..=80 { _ = ann.answer_or_guess(pair) }
    _ = ann.play_until("done")
    expect ann.reports().lines.last()
      == `{"event":"finished","session":"ann","finding":"threshold","threshold_ms":51.077,"total_ms":60.077}`
  })
}

// The sensor's link takes 2 ms each way until `ready 1`, and then `lag`.
fn with_slowing_sensor(lag: Duration, scene: fn(edit AutoBench)) {
  options = "--pairs 20 --max-delay 100ms --trial-time 150ms --gap 50ms --max-link 50ms"
  with_wireless(options: options, (edit ann) => {
    (ann.sensor_trip, ann.feedback_trip) = (4ms, 0ms)
    _ = ann.play_until("ready 1")
    ann.sensor_trip = lag * 2
    scene(edit ann)
  })
}

test "the links are checked after every tenth answer but the last, and the total follows them" {
  with_slowing_sensor(20ms, (edit ann) => {
    for pair in 1..=40 { ann.answer_right_only_over(30ms, pair) }
    _ = ann.play_until("done")
    expect ann.cues.count(((_, cue)) => cue == "check") == 4
    expect [10, 20, 30].all(pair => ann.cue_after("ask {pair}") == "check")
    expect ann.reports().members("answered", "link_ms")
      == List<Text>.filled(10, "2.000") + List<Text>.filled(30, "20.000")
    expect ann.reports().lines.last()
      == `{"event":"finished","session":"ann","finding":"threshold","threshold_ms":34.073,"total_ms":54.073}`
  })
}

test "a sensor's link that has become too slow fails the next check, and the answers are kept" {
  with_slowing_sensor(80ms, (edit ann) => {
    for pair in 1..=10 { ann.answer_right_only_over(30ms, pair) }
    _ = ann.play_until("poor")
    expect ann.cue_after("ask 10") == "check" and ann.cues[ann.cues.size - 2].1 == "check"
    ann.sensor_trip = 4ms
    for pair in 11..=40 { ann.answer_right_only_over(30ms, pair) }
    _ = ann.play_until("done")
    expect ann.reports().members("finished", "threshold_ms") == ["34.073"]
  })
}

test "three misses in a row lead to a new check, and leave the delays as they were" {
  without_relay(() => {
    start_relay()
    var wired = AutoBench.wired("bob"), expected = List<List<Duration>>()
    for pair in 1..=80 { expected.push(wired.answer_or_guess(pair)) }
    send_sigterm()

    start_relay(options: "--max-link 50ms")
    var ann = AutoBench.wireless("ann"), delays = List<List<Duration>>()
    for pair in 1..=10 { delays.push(ann.answer_or_guess(pair)) }
    _ = ann.play_until("ready 11")
    ann.feedback_trip = 30ms
    for pair in 14..=83 { delays.push(ann.answer_or_guess(pair)) }
    _ = ann.play_until("done")
    expect delays == expected and ann.cue_after("rest 13 2") == "check"
    expect ann.reports().members("missed", "pair") == ["11", "12", "13"]
    expect ann.reports().members("checked", "median_ms").join(" ")
      == "6.000 12.000 6.000 12.000" + " 6.000 30.000".repeat(7)
    expect ann.reports().members("answered", "link_ms")
      == List<Text>.filled(10, "9.000") + List<Text>.filled(70, "18.000")
    expect ann.reports().members("finished", "threshold_ms") == ["51.077"]
    expect ann.reports().members("finished", "total_ms") == ["69.077"]
  })
}

test "two misses in a row lead to no check, however often that happens" {
  with_wireless((edit ann) => {
    for pair in 1..=10 { _ = ann.answer_or_guess(pair) }
    _ = ann.play_until("ready 11")
    for pair in [13, 16] {
      ann.feedback_trip = 20ms
      _ = ann.play_until("ready {pair}")
      ann.feedback_trip = 12ms
      _ = ann.answer_or_guess(pair)
    }

    expect ann.reports().members("missed", "pair") == ["11", "12", "14", "15"]
      and ann.pings.size == 80
  })
}

test "misses of any kind lead to a check, and are counted afresh after it" {
  with_wireless((edit ann) => {
    for pair in [1, 4] {
      _ = ann.play_until("ready {pair}")
      ann.feedback_trip = none
      _ = ann.play_until("ready {pair + 1}")
      ann.feedback_trip = 20ms
      _ = ann.play_until("ready {pair + 2}")
      (ann.feedback_trip, ann.touch_after) = (12ms, 1600ms)
      _ = ann.play_until("check")
      expect ann.cue_after("trial {pair + 2} 1") == "check"
      ann.touch_after = 100ms
    }

    expect ann.reports().members("missed", "reason")[3..]
      == ["unconfirmed", "off_target", "no_touch"]
  })
}

test "a new sensor or feedback device makes its pair miss as unchecked, and is then checked" {
  role = each(Role.sensor, Role.feedback)
  cue = each("ready 3", "trial 3 1", "rest 3 1", "trial 3 2", "rest 3 2")
  with_wireless((edit ann) => {
    for pair in 1..=2 { _ = ann.answer_or_guess(pair) }
    cued_at = ann.play_until(cue)
    ann.feedback_trip = each(12ms, 30ms)
    ann.play_to(cued_at + each(0ms, 150ms))  // That's before any touch, or after its confirmation.
    ann.replace(role)
    expect ann.answer_or_guess(4) == [0ms, 14ms]  // A simulated timer rounds up to a millisecond.
    expect ann.reports().members("answered", "delay_ms") == ["5.000", "400.000", "13.720"]
    expect ann.cue_after(cue) == "check" and ann.pings.size == 80
    expect ann.reports().misses()
      == [`{"event":"missed","session":"ann","pair":3,"trial":1,"reason":"unchecked"}`]
  })
}

test "a question stays open when a link changes, and its answer has the old lag" {
  with_wireless((edit ann) => {
    for pair in 1..=2 { _ = ann.answer_or_guess(pair) }
    _ = ann.play_until("ask 3")
    ann.replace(each(Role.sensor, Role.feedback))
    ann.feedback_trip = 30ms
    expect ann.reports().members("answered", "pair") == ["1", "2"]
    ann.devices.button.tell("answer 3 1")
    _ = ann.answer_or_guess(4)
    expect ann.cue_after("ask 3") == "check"
    expect ann.reports().members("answered", "link_ms") == ["9.000", "9.000", "9.000", "18.000"]
  })
}

test "a new button causes no check" {
  with_wireless((edit ann) => {
    _ = ann.play_until(each("ping sensor 5", "ready 1", "rest 1 1"))
    ann.replace(:button)
    expect ann.play_until("ask 1") == 6412ms
    ann.devices.button.tell("answer 1 1")
    _ = ann.answer_or_guess(2)
    expect ann.pings.size == 40
  })
}

test "a link that changes during a check drops it unreported, and it starts again" {
  with_wireless((edit ann) => {
    expect ann.play_until("ping feedback 5") == 200ms
    ann.replace(each(Role.sensor, Role.feedback))
    expect ann.play_until("ready 1") == 1500ms
    expect ann.pings.has((200ms, "ping sensor 6\n")) and ann.pings.has((1150ms, "ping sensor 25\n"))
    expect ann.pings.size == 50 and ann.reports().members("checked", "replies") == ["20", "20"]
  })
}

test "a new device doesn't cut the poor cue short" {
  with_wireless((edit ann) => {
    ann.feedback_trip = none
    _ = ann.play_until("poor")
    ann.replace(:feedback)
    expect ann.play_until("check") == 6300ms
  })
}

test "without --max-link, a new feedback device spoils nothing" {
  with_wired((edit ann) => {
    ann.touch_after = 100ms
    _ = ann.play_until("rest 1 1")
    ann.replace(:feedback)
    expect ann.play_until("ask 1") == 5112ms
  })
}

test "benches that are checked at once each get their own window and lag" {
  with_relay(seed: none, options: "--max-link 50ms", () => {
    lags = tasks.map([("ann", 0ms), ("bob", 12ms), ("cat", 49ms)], ((name, trip)) => {
      var bench = AutoBench.wireless(name)
      bench.feedback_trip = trip
      _ = bench.answer_or_guess(1)
      bench.reports().members("answered", "link_ms").join(" ")
    })

    expect lags == ["3.000", "9.000", "27.500"]
  })
}

test "a trial with no touch stops its pair when its trial time is up" {
  with_wired((edit ann) => {
    _ = ann.play_until("trial 2 1")
    expect ann.cues
      == [(0ms, "ready 1"), (704ms, "trial 1 1"), (2204ms, "ready 2"), (2908ms, "trial 2 1")]
    expect ann.reports().misses() == [missed_line(1, 1, "no_touch")]
  })
}

test "a pair that's stopped in its second trial is repeated with the same delays" {
  with_wired((edit ann) => {
    ann.touch_at(800ms, 1)
    _ = ann.play_until("ready 2")
    expect ann.cues.last_items(2) == [(2908ms, "trial 1 2"), (4408ms, "ready 2")]
    ann.touch_after = 100ms
    expect ann.answer_or_guess(2) == [0ms, 5ms] and ann.cues.last() == (9520ms, "ask 2")
    expect ann.reports().misses() == [missed_line(1, 2, "no_touch")]
  })
}

test "a touch at the last moment of each trial keeps its pair from being stopped" {
  with_wired((edit ann) => {
    ann.touch_at(2203ms, 1)
    ann.touch_at(4407ms, 2)
    _ = ann.play_until("ask 1")
    expect ann.cues[2..]
      == [(2608ms, "rest 1 1"), (2908ms, "trial 1 2"), (4812ms, "rest 1 2"), (5112ms, "ask 1")]
    expect ann.reports().misses().is_empty()
  })
}

test "a stopped pair is followed by wait if a device has left" {
  with_wired((edit ann) => {
    ann.silent = :sensor
    _ = ann.play_until("wait")
    expect ann.cues.filter(((_, cue)) => not cue.starts_with("trial"))
      == [(0ms, "ready 1"), (2204ms, "ready 2"), (4408ms, "ready 3"), (6612ms, "wait")]
    expect ann.reports().misses() == [1, 2, 3].map(pair => missed_line(pair, 1, "no_touch"))
  })
}

test "each stopped pair is one of the three misses that call for a check" {
  with_wireless((edit ann) => {
    ann.touch_after = none
    expect ann.play_until("ready 1") == 1300ms and ann.play_until("ready 2") == 3504ms
    expect ann.play_until("ready 3") == 5708ms and ann.play_until("check") == 7912ms
  })
}

test "a touch that's out of sequence in a rest stops its pair at once" {
  (number, time, cue): (Int, Duration, Text) =
    each((3, 2700ms, "ready 2"), (2, 2908ms, "trial 1 2"))
  with_wired((edit ann) => {
    ann.touch_at(800ms, 1)
    ann.touch_at(2700ms, number)
    expect ann.play_until(cue) == time and ann.cue_after("rest 1 1") == cue
    expect ann.reports().misses()
      == if number == 3 { [missed_line(1, 1, "out_of_sequence")] } else { [] }
  })
}

test "a new device stops a pair that's only ready, and the check begins at once" {
  with_wireless((edit ann) => {
    ann.play_to(1500ms)
    ann.replace(:feedback)
    _ = ann.play_until("ready 2")
    expect ann.cues == [(0ms, "check"), (1300ms, "ready 1"), (1500ms, "check"), (2800ms, "ready 2")]
    expect ann.pings[40..].filter(((_, ping)) => ping.contains("feedback"))
      == List.filled_by(20, i => (1500ms + 50ms * i, "ping feedback {i + 21}\n"))
    expect ann.reports().misses() == [missed_line(1, 1, "unchecked")]
  })
}

test "a spoiled pair takes no more touches, and still delivers those that it took" {
  (seed, lag) = each((long_first, 400ms), (long_second, 0ms))
  with_relay(seed, () => {
    expect timeline.of_a_pair([(100ms, "touch 1"), (200ms, "touch 3"), (300ms, "touch 4")], []) == [
      (0ms, "ready 1\n"),
      (704ms, "trial 1 1\n"),
      (804ms + lag, "touch 1"),
      (2608ms, "ready 2\n"),
    ]
  })
}

// The cues of a pair that misses when its second rest ends.
const whole_missed_pair: timeline.Timeline = [
  (0ms, "ready 1"),
  (704ms, "trial 1 1"),
  (2608ms, "rest 1 1"),
  (2908ms, "trial 1 2"),
  (4812ms, "rest 1 2"),
  (5112ms, "ready 2"),
]

test "a link that loses only the delayed touch cuts neither trial short" {
  (seed, delayed) = each((long_first, 1), (long_second, 2))
  with_wired(seed, (edit ann) => {
    for i, time in [800ms, 3000ms] {
      ann.touch_at(time, i + 1)
      ann.play_to(time + 200ms)
      ann.feedback_trip = none
      ann.play_to(time + 700ms)
      ann.feedback_trip = 0ms
    }

    ann.play_to(5080ms)
    expect ann.reports().misses().is_empty()
    _ = ann.play_until("ready 2")
    expect ann.cues == whole_missed_pair
    expect ann.reports().misses() == [missed_line(1, delayed, "unconfirmed")]
  })
}

test "a pair with late confirmations carries both touches, and misses as off target" {
  with_wired(each(long_first, long_second), (edit ann) => {
    ann.feedback_trip = 6ms
    for i, time in [800ms, 3000ms] {
      ann.touch_at(time, i + 1)
      _ = ann.play_until("touch {i + 1}")
    }

    _ = ann.play_until("ready 2")
    expect ann.cues == whole_missed_pair
    expect ann.reports().misses() == [
      `{"event":"missed","session":"ann","pair":1,"trial":1,"reason":"off_target","error_ms":6.000}`,
    ]
  })
}

test "a pair that's off target and is then stopped is reported once, for what stopped it" {
  with_wired(each(long_first, long_second), (edit ann) => {
    ann.feedback_trip = 6ms
    ann.touch_at(800ms, 1)
    expect ann.play_until("ready 2") == 4408ms
    ann.play_to(5200ms)
    expect ann.reports().misses() == [missed_line(1, 2, "no_touch")]
  })
}

test "a spoiled trial that has taken a touch is stopped in place of its rest" {
  (seed, time) = (each(long_first, long_second), each(800ms, 1400ms))
  with_wired(seed, (edit ann) => {
    ann.touch_at(time, 1)
    ann.touch_at(time + 100ms, 3)
    _ = ann.play_until("ready 2")
    expect ann.cues == [(0ms, "ready 1"), (704ms, "trial 1 1"), (2608ms, "ready 2")]
    expect ann.delays.size == 1 and ann.reports().misses() == [missed_line(1, 1, "out_of_sequence")]
  })
}

test "a spoiled trial that has taken no touch is stopped at once" {
  with_wired(each(long_first, long_second), (edit ann) => {
    ann.touch_at(800ms, 1)
    ann.touch_at(3000ms, 3)
    expect ann.play_until("ready 2") == 3000ms and ann.delays.size == 1
    expect ann.reports().misses() == [missed_line(1, 2, "out_of_sequence")]
  })
}

test "a new device doesn't cut short a trial that has taken a touch" {
  with_wireless((edit ann) => {
    ann.play_to(ann.play_until("trial 1 1") + each(150ms, 900ms))
    ann.replace(each(Role.sensor, Role.feedback))
    expect ann.play_until("check") == 3908ms and ann.cue_after("trial 1 1") == "check"
    expect ann.reports().misses() == [missed_line(1, 1, "unchecked")]
  })
}

test "a confirmation has until its trial's rest ends, whichever trial is delayed" {
  (seed, sent_at) = each((long_first, 1200ms), (long_second, 800ms))
  (confirmed_at, reason): (Duration?, Str) =
    each((2907ms, "off_target"), (2908ms, "unconfirmed"), (none, "unconfirmed"))
  with_wired(seed, (edit ann) => {
    ann.feedback_trip = confirmed_at.map(time => time - sent_at)
    ann.touch_at(800ms, 1)
    _ = ann.play_until("touch 1")
    ann.feedback_trip = 0ms
    ann.touch_at(3000ms, 2)
    _ = ann.play_until("ready 2")
    expect ann.cues == whole_missed_pair and ann.reports().members("missed", "trial") == ["1"]
    expect ann.reports().members("missed", "reason").join(" ") == reason
  })
}

test "a link that fails while the volunteer taps on changes neither the touches nor the cues" {
  with_wired(each(long_first, long_second), (edit ann) => {
    for i in 0..5 { ann.touch_at(800ms + 250ms * i, i + 1) }
    ann.touch_at(3000ms, 6)
    ann.play_to(1100ms)
    ann.feedback_trip = none
    _ = ann.play_until("ready 2")
    expect ann.delays.size == 6 and ann.cues == whole_missed_pair
  })
}
