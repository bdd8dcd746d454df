// Misses that don't stop a pair: a touch whose confirmation is late or lost.
import server/scenarios
import /src/helpers { long_first, long_second }
import ./helpers/auto_bench { with_wired }
import ./helpers/devices { Devices }
import ./helpers/launch { with_relay }
import ./helpers/reports { missed_line }
import ./helpers/timeline

with scenarios

test "a pair with a late confirmation is repeated, and can't be answered" {
  with_relay(() => {
    var ann = Devices.join("ann")
    expect ann.play(1, confirm_after: 5ms) == [0ms, 5ms]
    expect ann.play(2, confirm_after: 4ms) == [0ms, 5ms] and ann.button.next() == "ask 2\n"
    expect ann.button.ask("answer 1 2") == ""
  })
}

// The cues of a pair that misses when its second rest ends.
const whole_missed_pair: timeline.Timeline = [
  (0ms, "ready 1"),
  (704ms, "trial 1 1"),
  (2608ms, "rest 1 1"),
  (2908ms, "trial 1 2"),
  (4812ms, "rest 1 2"),
  (5112ms, "ready 2"),
]

test "a link that loses only the delayed touch cuts neither trial short" {
  (seed, delayed) = each((long_first, 1), (long_second, 2))
  with_wired(seed, (edit ann) => {
    for i, time in [800ms, 3000ms] {
      ann.touch_at(time, i + 1)
      ann.play_to(time + 200ms)
      ann.feedback_trip = none
      ann.play_to(time + 700ms)
      ann.feedback_trip = 0ms
    }

    ann.play_to(5080ms)
    expect ann.reports().misses().is_empty()
    _ = ann.play_until("ready 2")
    expect ann.cues == whole_missed_pair
    expect ann.reports().misses() == [missed_line(1, delayed, "unconfirmed")]
  })
}

test "a pair with late confirmations carries both touches, and misses as off target" {
  with_wired(each(long_first, long_second), (edit ann) => {
    ann.feedback_trip = 6ms
    for i, time in [800ms, 3000ms] {
      ann.touch_at(time, i + 1)
      _ = ann.play_until("touch {i + 1}")
    }

    _ = ann.play_until("ready 2")
    expect ann.cues == whole_missed_pair
    expect ann.reports().misses() == [
      `{"event":"missed","session":"ann","pair":1,"trial":1,"reason":"off_target","error_ms":6.000}`,
    ]
  })
}

test "a pair that's off target and is then stopped is reported once, for what stopped it" {
  with_wired(each(long_first, long_second), (edit ann) => {
    ann.feedback_trip = 6ms
    ann.touch_at(800ms, 1)
    expect ann.play_until("ready 2") == 4408ms
    ann.play_to(5200ms)
    expect ann.reports().misses() == [missed_line(1, 2, "no_touch")]
  })
}

test "a confirmation has until its trial's rest ends, whichever trial is delayed" {
  (seed, sent_at) = each((long_first, 1200ms), (long_second, 800ms))
  (confirmed_at, reason): (Duration?, Str) =
    each((2907ms, "off_target"), (2908ms, "unconfirmed"), (none, "unconfirmed"))
  with_wired(seed, (edit ann) => {
    ann.feedback_trip = confirmed_at.map(time => time - sent_at)
    ann.touch_at(800ms, 1)
    _ = ann.play_until("touch 1")
    ann.feedback_trip = 0ms
    ann.touch_at(3000ms, 2)
    _ = ann.play_until("ready 2")
    expect ann.cues == whole_missed_pair and ann.reports().members("missed", "trial") == ["1"]
    expect ann.reports().members("missed", "reason").join(" ") == reason
  })
}

test "a link that fails while the volunteer taps on changes neither the touches nor the cues" {
  with_wired(each(long_first, long_second), (edit ann) => {
    for i in 0..5 { ann.touch_at(800ms + 250ms * i, i + 1) }
    ann.touch_at(3000ms, 6)
    ann.play_to(1100ms)
    ann.feedback_trip = none
    _ = ann.play_until("ready 2")
    expect ann.delays.size == 6 and ann.cues == whole_missed_pair
  })
}
