// What becomes of a pair or a check when a new device takes a seat.
import server/scenarios
import /src/helpers { long_first }
import /src/protocol { Role }
import ./helpers/auto_bench { with_wired, with_wireless }
import ./helpers/devices { Device }
import ./helpers/reports { missed_line }

with scenarios

test "a new sensor or feedback device makes its pair miss as unchecked, and is then checked" {
  role = each(Role.sensor, Role.feedback)
  cue = each("ready 3", "trial 3 1", "rest 3 1", "trial 3 2", "rest 3 2")
  with_wireless((edit ann) => {
    for pair in 1..=2 { _ = ann.answer_or_guess(pair) }
    cued_at = ann.play_until(cue)
    ann.feedback_trip = each(12ms, 30ms)
    ann.play_to(cued_at + each(0ms, 150ms))  // That's before any touch, or after its confirmation.
    ann.replace(role)
    expect ann.answer_or_guess(4) == [0ms, 14ms]  // A simulated timer rounds up to a millisecond.
    expect ann.reports().members("answered", "delay_ms") == ["5.000", "400.000", "13.720"]
    expect ann.cue_after(cue) == "check" and ann.pings.size == 80
    expect ann.reports().misses()
      == [`{"event":"missed","session":"ann","pair":3,"trial":1,"reason":"unchecked"}`]
  })
}

test "a question stays open when a link changes, and its answer has the old lag" {
  with_wireless((edit ann) => {
    for pair in 1..=2 { _ = ann.answer_or_guess(pair) }
    _ = ann.play_until("ask 3")
    ann.replace(each(Role.sensor, Role.feedback))
    ann.feedback_trip = 30ms
    expect ann.reports().members("answered", "pair") == ["1", "2"]
    ann.devices.button.tell("answer 3 1")
    _ = ann.answer_or_guess(4)
    expect ann.cue_after("ask 3") == "check"
    expect ann.reports().members("answered", "link_ms") == ["9.000", "9.000", "9.000", "18.000"]
  })
}

test "a new button causes no check" {
  with_wireless((edit ann) => {
    _ = ann.play_until(each("ping sensor 5", "ready 1", "rest 1 1"))
    ann.replace(:button)
    expect ann.play_until("ask 1") == 6412ms
    ann.devices.button.tell("answer 1 1")
    _ = ann.answer_or_guess(2)
    expect ann.pings.size == 40
  })
}

test "a link that changes during a check drops it unreported, and it starts again" {
  with_wireless((edit ann) => {
    expect ann.play_until("ping feedback 5") == 200ms
    ann.replace(each(Role.sensor, Role.feedback))
    expect ann.play_until("ready 1") == 1500ms
    expect ann.pings.has((200ms, "ping sensor 6\n")) and ann.pings.has((1150ms, "ping sensor 25\n"))
    expect ann.pings.size == 50 and ann.reports().members("checked", "replies") == ["20", "20"]
  })
}

test "a new device doesn't cut the poor cue short" {
  with_wireless((edit ann) => {
    ann.feedback_trip = none
    _ = ann.play_until("poor")
    ann.replace(:feedback)
    expect ann.play_until("check") == 6300ms
  })
}

test "without --max-link, a new feedback device spoils nothing" {
  with_wired((edit ann) => {
    ann.touch_after = 100ms
    _ = ann.play_until("rest 1 1")
    ann.replace(:feedback)
    expect ann.play_until("ask 1") == 5112ms
  })
}

test "a new device stops a pair that's only ready, and the check begins at once" {
  with_wireless((edit ann) => {
    ann.play_to(1500ms)
    ann.replace(:feedback)
    _ = ann.play_until("ready 2")
    expect ann.cues == [(0ms, "check"), (1300ms, "ready 1"), (1500ms, "check"), (2800ms, "ready 2")]
    expect ann.pings[40..].filter(((_, ping)) => ping.contains("feedback"))
      == List.filled_by(20, i => (1500ms + 50ms * i, "ping feedback {i + 21}\n"))
    expect ann.reports().misses() == [missed_line(1, 1, "unchecked")]
  })
}

test "a new device doesn't cut short a trial that has taken a touch" {
  with_wireless((edit ann) => {
    ann.play_to(ann.play_until("trial 1 1") + each(150ms, 900ms))
    ann.replace(each(Role.sensor, Role.feedback))
    expect ann.play_until("check") == 3908ms and ann.cue_after("trial 1 1") == "check"
    expect ann.reports().misses() == [missed_line(1, 1, "unchecked")]
  })
}

test "a spoiled pair is reported as unchecked if a new device comes while its stop waits" {
  (is_replaced, miss, cue): (Bool, Text, Text) = each(
    (false, missed_line(1, 2, "out_of_sequence"), "ready 2"),
    (true, missed_line(1, 1, "unchecked"), "check"),
  )
  with_wireless((edit ann) => {
    (ann.sensor_trip, ann.feedback_trip, ann.touch_after) = (0ms, 0ms, none)
    for (time, number) in [(2100ms, 1), (4300ms, 2), (4400ms, 4)] { ann.touch_at(time, number) }
    ann.play_to(4800ms)
    if is_replaced { ann.replace(:feedback) }
    ann.play_to(6080ms)
    expect ann.reports().misses().is_empty()
    expect ann.play_until(cue) == 6112ms and ann.cue_after("trial 1 2") == cue
    expect ann.reports().misses() == [miss]
  })
}

test "a stranger who takes a silent button's seat can answer, and the results don't show it" {
  with_wired(long_first, (edit ann) => {
    ann.silent = :button
    for (time, number) in [(800ms, 1), (3000ms, 2)] { ann.touch_at(time, number) }
    ann.play_to(5300ms)
    stranger = Device.new()
    for text in ["join ann button", "answer 1 2"] { stranger.tell(text) }
    expect ann.reports().lines == [
      `{"event":"started","session":"ann","seed":2,"min_delay_ms":5.000,"max_delay_ms":400.000,"pairs":40}`,
      `{"event":"answered","session":"ann","pair":1,"staircase":"descending","delay_ms":400.000,"delayed":1,"choice":2}`,
    ]
  })
}
