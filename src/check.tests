import ./helpers { at }

test "a check has 20 pings, 50 ms apart" {
  var check = Check.new(at(0s))
  for i in 0..20 {
    due = at(50ms * i)
    expect check.next_ping() == due and (i == 0 or check.ping(due - 1us) is none)
    expect check.ping(due) == u32(i + 1)
  }

  expect check.next_ping() is none and check.ping(at(1h)) is none
}

test "only the first reply to a ping counts, and just for its own link" {
  var check = Check.new(at(0s))
  expect check.ping(at(0ms)) == 1 and check.ping(at(50ms)) == 2
  check.pong(:feedback, 2, at(62ms))
  check.pong(:feedback, 1, at(63ms))
  check.pong(:feedback, 2, at(64ms))
  check.pong(:sensor, 2, at(65ms))
  expect check.round_trips(:feedback) == [63ms, 12ms] and check.round_trips(:sensor) == [15ms]
}

test "a ping that's sent late is timed from then, and can't be answered before" {
  var check = Check.new(at(0s))
  check.pong(:sensor, 1, at(10ms))
  expect check.ping(at(30ms)) == 1
  check.pong(:sensor, 1, at(29ms))
  check.pong(:sensor, 1, at(36ms))
  expect check.round_trips(:sensor) == [6ms] and check.next_ping() == at(50ms)
}

test "the next check's numbers follow on, and it takes no reply to an earlier one's ping" {
  first_number = each(u32(1), u32.max_value())
  var check = Check { began_at: at(0s), first_number }
  expect check.ping(at(0s)) == first_number
  check = check.next(at(10ms))
  expect check.ping(at(10ms)) == first_number +% 1
  check.pong(:sensor, first_number, at(12ms))
  check.pong(:sensor, first_number +% 1, at(22ms))
  expect check.round_trips(:sensor) == [12ms]
}

test "the links' lag is half the sum of their medians, rounded down" {
  expect Medians { sensor: 6001us, feedback: 12ms }.lag() == 9ms
  expect Medians { sensor: 6001us, feedback: 12_001us }.lag() == 9001us
}
