// How the relay copes with its socket and its clocks. The tests in scenes/ have the other subjects.
import server/scenarios { checkpoint, send_sigterm }
import ./helpers { at, long_first, long_second }
import ./scenes/helpers/auto_bench { with_wired, with_wireless }
import ./scenes/helpers/devices { Devices, new_peers, send }
import ./scenes/helpers/launch { exit_code_of, with_relay, without_relay }
import ./scenes/helpers/reports { missed_line }
import ./scenes/helpers/timeline

with scenarios

// Some systems report a datagram that couldn't be delivered as an error from the next receive.
test "a device that has gone doesn't stop the relay" {
  Datagrams.receive.answer_next(:failed(each(:refused, :unreachable, :reset)))
  with_relay(() => { expect send("sensor", "join ann sensor") == "joined\n" })
}

test "a socket that fails ends the relay" {
  Datagrams.receive.answer_next(:failed(:closed))
  without_relay(() => { expect exit_code_of("") == 1 })
}

test "a shutdown is prompt" {
  with_relay(() => {
    expect send("sensor", "join ann sensor") == "joined\n"
    since = checkpoint()
    send_sigterm()
    expect since.exit_codes() == [0] and checkpoint().at - since.at < 1000
  })
}

test "a pair with a late confirmation is repeated, and can't be answered" {
  with_relay(() => {
    var ann = Devices.join("ann")
    expect ann.play(1, confirm_after: 5ms) == [0ms, 5ms]
    expect ann.play(2, confirm_after: 4ms) == [0ms, 5ms] and ann.button.next() == "ask 2\n"
    expect ann.button.ask("answer 1 2") == ""
  })
}

test "a datagram arrived when the kernel stamped it, but not in the future" {
  without_relay(() => {
    peer = new_peers(1)[0]
    header = sockets.Received { size: 0, sender: peer, sent_to: peer }
    now = Clock.monotonic()
    expect arrival_time(sockets.Received { ..header, time: Clock.now() - 30ms }) == now - 30ms
    expect arrival_time(sockets.Received { ..header, time: Clock.now() + 1h }) == now
    expect arrival_time(header) == now
  })
}

// The clocks of a relay that's stalled just before some of its readings of them.
type StallingClock { stalls: Deque<Duration>, elapsed: Duration = 0s }

StallingClock is Clock {
  fn now(edit self) -> Moment { Moment.from_ms(0) + @tick() }
  fn monotonic(edit self) -> MonotonicTime { at(@tick()) }
  fn monotonic_micros(edit self) -> Int { @tick().micros() }
}

fn StallingClock.tick(edit self) -> Duration {
  @elapsed += @stalls.pop_front() else 0s
  @elapsed
}

// How much later a datagram seems to have arrived than it did.
fn arrival_error(stalls: [Duration]) -> Duration {
  peer = new_peers(1)[0]
  header = sockets.Received { size: 0, sender: peer, sent_to: peer, time: Moment.from_ms(0) }
  with Clock = StallingClock { stalls: Deque.of(stalls) } { arrival_time(header) - at(0s) }
}

test "a stall between the readings of the two clocks doesn't hide a touch's wait" {
  without_relay(() => { expect arrival_error([0s, 300ms]) == 0s })
}

test "no two stalls, wherever they fall, change when a datagram seems to have arrived" (
  first_micros: u32,
  second_micros: u32,
) {
  var stalls = List.filled(8, 0s)
  stalls[each(0..8)] += 1us * first_micros
  stalls[each(0..8)] += 1us * second_micros
  without_relay(() => { expect arrival_error(stalls) == 0s })
}

test "a trial with no touch stops its pair when its trial time is up" {
  with_wired((edit ann) => {
    _ = ann.play_until("trial 2 1")
    expect ann.cues
      == [(0ms, "ready 1"), (704ms, "trial 1 1"), (2204ms, "ready 2"), (2908ms, "trial 2 1")]
    expect ann.reports().misses() == [missed_line(1, 1, "no_touch")]
  })
}

test "a pair that's stopped in its second trial is repeated with the same delays" {
  with_wired((edit ann) => {
    ann.touch_at(800ms, 1)
    _ = ann.play_until("ready 2")
    expect ann.cues.last_items(2) == [(2908ms, "trial 1 2"), (4408ms, "ready 2")]
    ann.touch_after = 100ms
    expect ann.answer_or_guess(2) == [0ms, 5ms] and ann.cues.last() == (9520ms, "ask 2")
    expect ann.reports().misses() == [missed_line(1, 2, "no_touch")]
  })
}

test "a touch at the last moment of each trial keeps its pair from being stopped" {
  with_wired((edit ann) => {
    ann.touch_at(2203ms, 1)
    ann.touch_at(4407ms, 2)
    _ = ann.play_until("ask 1")
    expect ann.cues[2..]
      == [(2608ms, "rest 1 1"), (2908ms, "trial 1 2"), (4812ms, "rest 1 2"), (5112ms, "ask 1")]
    expect ann.reports().misses().is_empty()
  })
}

test "a stopped pair is followed by wait if a device has left" {
  with_wired((edit ann) => {
    ann.silent = :sensor
    _ = ann.play_until("wait")
    expect ann.cues.filter(((_, cue)) => not cue.starts_with("trial"))
      == [(0ms, "ready 1"), (2204ms, "ready 2"), (4408ms, "ready 3"), (6612ms, "wait")]
    expect ann.reports().misses() == [1, 2, 3].map(pair => missed_line(pair, 1, "no_touch"))
  })
}

test "each stopped pair is one of the three misses that call for a check" {
  with_wireless((edit ann) => {
    ann.touch_after = none
    expect ann.play_until("ready 1") == 1300ms and ann.play_until("ready 2") == 3504ms
    expect ann.play_until("ready 3") == 5708ms and ann.play_until("check") == 7912ms
  })
}

test "a touch that's out of sequence in a rest stops its pair at once" {
  (number, time, cue): (Int, Duration, Text) =
    each((3, 2700ms, "ready 2"), (2, 2908ms, "trial 1 2"))
  with_wired((edit ann) => {
    ann.touch_at(800ms, 1)
    ann.touch_at(2700ms, number)
    expect ann.play_until(cue) == time and ann.cue_after("rest 1 1") == cue
    expect ann.reports().misses()
      == if number == 3 { [missed_line(1, 1, "out_of_sequence")] } else { [] }
  })
}

test "a spoiled pair takes no more touches, and still delivers those that it took" {
  (seed, lag) = each((long_first, 400ms), (long_second, 0ms))
  with_relay(seed, () => {
    expect timeline.of_a_pair([(100ms, "touch 1"), (200ms, "touch 3"), (300ms, "touch 4")], []) == [
      (0ms, "ready 1\n"),
      (704ms, "trial 1 1\n"),
      (804ms + lag, "touch 1"),
      (2608ms, "ready 2\n"),
    ]
  })
}

// The cues of a pair that misses when its second rest ends.
const whole_missed_pair: timeline.Timeline = [
  (0ms, "ready 1"),
  (704ms, "trial 1 1"),
  (2608ms, "rest 1 1"),
  (2908ms, "trial 1 2"),
  (4812ms, "rest 1 2"),
  (5112ms, "ready 2"),
]

test "a link that loses only the delayed touch cuts neither trial short" {
  (seed, delayed) = each((long_first, 1), (long_second, 2))
  with_wired(seed, (edit ann) => {
    for i, time in [800ms, 3000ms] {
      ann.touch_at(time, i + 1)
      ann.play_to(time + 200ms)
      ann.feedback_trip = none
      ann.play_to(time + 700ms)
      ann.feedback_trip = 0ms
    }

    ann.play_to(5080ms)
    expect ann.reports().misses().is_empty()
    _ = ann.play_until("ready 2")
    expect ann.cues == whole_missed_pair
    expect ann.reports().misses() == [missed_line(1, delayed, "unconfirmed")]
  })
}

test "a pair with late confirmations carries both touches, and misses as off target" {
  with_wired(each(long_first, long_second), (edit ann) => {
    ann.feedback_trip = 6ms
    for i, time in [800ms, 3000ms] {
      ann.touch_at(time, i + 1)
      _ = ann.play_until("touch {i + 1}")
    }

    _ = ann.play_until("ready 2")
    expect ann.cues == whole_missed_pair
    expect ann.reports().misses() == [
      `{"event":"missed","session":"ann","pair":1,"trial":1,"reason":"off_target","error_ms":6.000}`,
    ]
  })
}

test "a pair that's off target and is then stopped is reported once, for what stopped it" {
  with_wired(each(long_first, long_second), (edit ann) => {
    ann.feedback_trip = 6ms
    ann.touch_at(800ms, 1)
    expect ann.play_until("ready 2") == 4408ms
    ann.play_to(5200ms)
    expect ann.reports().misses() == [missed_line(1, 2, "no_touch")]
  })
}

test "a spoiled trial that has taken a touch is stopped in place of its rest" {
  (seed, time) = (each(long_first, long_second), each(800ms, 1400ms))
  with_wired(seed, (edit ann) => {
    ann.touch_at(time, 1)
    ann.touch_at(time + 100ms, 3)
    _ = ann.play_until("ready 2")
    expect ann.cues == [(0ms, "ready 1"), (704ms, "trial 1 1"), (2608ms, "ready 2")]
    expect ann.delays.size == 1 and ann.reports().misses() == [missed_line(1, 1, "out_of_sequence")]
  })
}

test "a spoiled trial that has taken no touch is stopped at once" {
  with_wired(each(long_first, long_second), (edit ann) => {
    ann.touch_at(800ms, 1)
    ann.touch_at(3000ms, 3)
    expect ann.play_until("ready 2") == 3000ms and ann.delays.size == 1
    expect ann.reports().misses() == [missed_line(1, 2, "out_of_sequence")]
  })
}

test "a confirmation has until its trial's rest ends, whichever trial is delayed" {
  (seed, sent_at) = each((long_first, 1200ms), (long_second, 800ms))
  (confirmed_at, reason): (Duration?, Str) =
    each((2907ms, "off_target"), (2908ms, "unconfirmed"), (none, "unconfirmed"))
  with_wired(seed, (edit ann) => {
    ann.feedback_trip = confirmed_at.map(time => time - sent_at)
    ann.touch_at(800ms, 1)
    _ = ann.play_until("touch 1")
    ann.feedback_trip = 0ms
    ann.touch_at(3000ms, 2)
    _ = ann.play_until("ready 2")
    expect ann.cues == whole_missed_pair and ann.reports().members("missed", "trial") == ["1"]
    expect ann.reports().members("missed", "reason").join(" ") == reason
  })
}

test "a link that fails while the volunteer taps on changes neither the touches nor the cues" {
  with_wired(each(long_first, long_second), (edit ann) => {
    for i in 0..5 { ann.touch_at(800ms + 250ms * i, i + 1) }
    ann.touch_at(3000ms, 6)
    ann.play_to(1100ms)
    ann.feedback_trip = none
    _ = ann.play_until("ready 2")
    expect ann.delays.size == 6 and ann.cues == whole_missed_pair
  })
}
