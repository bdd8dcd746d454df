// Misses that stop a pair early: a trial with no touch, or a touch that's out of sequence.
import server/scenarios
import /src/helpers { long_first, long_second }
import ./helpers/auto_bench { with_wired, with_wireless }
import ./helpers/launch { with_relay }
import ./helpers/reports { missed_line }
import ./helpers/timeline

with scenarios

test "a trial with no touch stops its pair when its trial time is up" {
  with_wired((edit ann) => {
    _ = ann.play_until("trial 2 1")
    expect ann.cues
      == [(0ms, "ready 1"), (704ms, "trial 1 1"), (2204ms, "ready 2"), (2908ms, "trial 2 1")]
    expect ann.reports().misses() == [missed_line(1, 1, "no_touch")]
  })
}

test "a pair that's stopped in its second trial is repeated with the same delays" {
  with_wired((edit ann) => {
    ann.touch_at(800ms, 1)
    _ = ann.play_until("ready 2")
    expect ann.cues.last_items(2) == [(2908ms, "trial 1 2"), (4408ms, "ready 2")]
    ann.touch_after = 100ms
    expect ann.answer_or_guess(2) == [0ms, 5ms] and ann.cues.last() == (9520ms, "ask 2")
    expect ann.reports().misses() == [missed_line(1, 2, "no_touch")]
  })
}

test "a touch at the last moment of each trial keeps its pair from being stopped" {
  with_wired((edit ann) => {
    ann.touch_at(2203ms, 1)
    ann.touch_at(4407ms, 2)
    _ = ann.play_until("ask 1")
    expect ann.cues[2..]
      == [(2608ms, "rest 1 1"), (2908ms, "trial 1 2"), (4812ms, "rest 1 2"), (5112ms, "ask 1")]
    expect ann.reports().misses().is_empty()
  })
}

test "a stopped pair is followed by wait if a device has left" {
  with_wired((edit ann) => {
    ann.silent = :sensor
    _ = ann.play_until("wait")
    expect ann.cues.filter(((_, cue)) => not cue.starts_with("trial"))
      == [(0ms, "ready 1"), (2204ms, "ready 2"), (4408ms, "ready 3"), (6612ms, "wait")]
    expect ann.reports().misses() == [1, 2, 3].map(pair => missed_line(pair, 1, "no_touch"))
  })
}

test "each stopped pair is one of the three misses that call for a check" {
  with_wireless((edit ann) => {
    ann.touch_after = none
    expect ann.play_until("ready 1") == 1300ms and ann.play_until("ready 2") == 3504ms
    expect ann.play_until("ready 3") == 5708ms and ann.play_until("check") == 7912ms
  })
}

test "a touch that's out of sequence in a rest stops its pair at once" {
  (number, time, cue): (Int, Duration, Text) =
    each((3, 2700ms, "ready 2"), (2, 2908ms, "trial 1 2"))
  with_wired((edit ann) => {
    ann.touch_at(800ms, 1)
    ann.touch_at(2700ms, number)
    expect ann.play_until(cue) == time and ann.cue_after("rest 1 1") == cue
    expect ann.reports().misses()
      == if number == 3 { [missed_line(1, 1, "out_of_sequence")] } else { [] }
  })
}

test "a spoiled pair takes no more touches, and still delivers those that it took" {
  (seed, lag) = each((long_first, 400ms), (long_second, 0ms))
  with_relay(seed, () => {
    expect timeline.of_a_pair([(100ms, "touch 1"), (200ms, "touch 3"), (300ms, "touch 4")], []) == [
      (0ms, "ready 1\n"),
      (704ms, "trial 1 1\n"),
      (804ms + lag, "touch 1"),
      (2608ms, "ready 2\n"),
    ]
  })
}

test "a spoiled trial that has taken a touch is stopped in place of its rest" {
  (seed, time) = (each(long_first, long_second), each(800ms, 1400ms))
  with_wired(seed, (edit ann) => {
    ann.touch_at(time, 1)
    ann.touch_at(time + 100ms, 3)
    _ = ann.play_until("ready 2")
    expect ann.cues == [(0ms, "ready 1"), (704ms, "trial 1 1"), (2608ms, "ready 2")]
    expect ann.delays.size == 1 and ann.reports().misses() == [missed_line(1, 1, "out_of_sequence")]
  })
}

test "a spoiled trial that has taken no touch is stopped at once" {
  with_wired(each(long_first, long_second), (edit ann) => {
    ann.touch_at(800ms, 1)
    ann.touch_at(3000ms, 3)
    expect ann.play_until("ready 2") == 3000ms and ann.delays.size == 1
    expect ann.reports().misses() == [missed_line(1, 2, "out_of_sequence")]
  })
}

test "one swap of two touches stops two pairs" {
  with_wired((edit ann) => {
    for (time, number) in [(800ms, 1), (900ms, 3), (910ms, 2), (3400ms, 4)] {
      ann.touch_at(time, number)
    }

    _ = ann.play_until("touch 1")
    _ = ann.play_until("ready 3")
    expect ann.cues == [
      (0ms, "ready 1"),
      (704ms, "trial 1 1"),
      (2608ms, "ready 2"),
      (3312ms, "trial 2 1"),
      (3400ms, "ready 3"),
    ]
    expect ann.reports().misses() == [1, 2].map(pair => missed_line(pair, 1, "out_of_sequence"))
    expect ann.delays.size == 1
  })
}

test "a pair counts though its last touch was too long, and it's the next that's stopped" {
  with_wired(long_first, (edit ann) => {
    for (time, number) in [(800ms, 1), (3000ms, 2), (6000ms, 4)] { ann.touch_at(time, number) }
    ann.play_to(3300ms)
    ann.devices.sensor.tell("touch 3 ".pad_end(600, 'x'))
    expect ann.play_until("ask 1") == 5112ms
    ann.play_to(5200ms)
    ann.devices.button.tell("answer 1 2")
    expect ann.play_until("ready 3") == 6000ms
    expect ann.reports().lines[1..] == [
      `{"event":"answered","session":"ann","pair":1,"staircase":"descending","delay_ms":400.000,"delayed":1,"choice":2}`,
      missed_line(2, 1, "out_of_sequence"),
    ]
    expect ann.delays.size == 2
  })
}

test "a pair whose sensor has left plays on until a trial has no touch" {
  with_wired((edit ann) => {
    ann.touch_at(800ms, 1)
    ann.play_to(1300ms)
    ann.leave(:sensor)
    _ = ann.play_until("wait")
    expect ann.cues[2..] == [(2608ms, "rest 1 1"), (2908ms, "trial 1 2"), (4408ms, "wait")]
    expect ann.reports().misses() == [missed_line(1, 2, "no_touch")]
  })
}
