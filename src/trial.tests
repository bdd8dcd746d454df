import ./helpers { at }

const tolerance = 4ms

fn touch(number: u32, time: Duration) -> Touch {
  Touch { number, arrived_at: at(time), bytes: copy "touch {number}".bytes }
}

// A trial with a target of 50 ms, which has sent touches that arrived at 0 ms and 10 ms.
fn with_two_sent(first_number: u32 = 7) -> Trial {
  var trial = Trial.new(50ms)
  trial.hold(touch(first_number, 0ms))
  trial.hold(touch(first_number +% 1, 10ms))
  expect trial.release(at(50ms)) is not none and trial.release(at(60ms)) is not none
  trial
}

test "touches leave in order, each after the target delay" {
  var trial = Trial.new(50ms)
  trial.hold(touch(7, 0ms))
  trial.hold(touch(8, 10ms))
  expect trial.next_release() == at(50ms)
  expect trial.release(at(49_999us)) is none
  expect trial.release(at(50ms)) == copy "touch 7".bytes
  expect trial.release(at(50ms)) is none
  expect trial.release(at(60ms)) == copy "touch 8".bytes
  expect trial.next_release() is none
}

test "a trial hits its target if every touch is confirmed within the tolerance" {
  first = each(u32(7), u32.max_value())
  var trial = with_two_sent(first)
  trial.confirm(first +% 1, at(60ms))
  expect trial.miss(tolerance) == :unconfirmed
  trial.confirm(first, at(54ms))
  expect trial.miss(tolerance) is none
}

test "one touch that's late or early is a miss" {
  error = each(4001us, -1us)
  var trial = with_two_sent()
  trial.confirm(7, at(51ms))
  trial.confirm(8, at(60ms + error))
  expect trial.miss(tolerance) == :off_target(error)
}

test "a link's allowance doesn't let the relay hold a touch any longer" {
  (held_for, miss): (Duration, Miss?) = each((54ms, none), (54_001us, :off_target(4001us)))
  var trial = Trial.new(50ms)
  trial.hold(touch(7, 0ms))
  expect trial.release(at(held_for)) is not none
  trial.confirm(7, at(62ms))
  expect trial.miss(tolerance, allowance: 10ms) == miss
}

test "a second copy of a confirmation changes nothing" {
  var trial = with_two_sent()
  trial.confirm(7, at(51ms))
  trial.confirm(8, at(61ms))
  trial.confirm(8, at(90ms))
  expect trial.miss(tolerance) is none
}

test "a touch can't be confirmed before it's sent, or by another number" {
  var trial = Trial.new(50ms)
  trial.hold(touch(7, 0ms))
  trial.confirm(7, at(50ms))
  expect trial.release(at(50ms)) is not none
  trial.confirm(each(u32(6), u32(8)), at(51ms))
  expect trial.miss(tolerance) == :unconfirmed
}

test "a trial in which nothing was touched is a miss" {
  expect Trial.new(0s).miss(tolerance) == :no_touch
}

test "a trial holds 10,000 touches, and misses if there are more" {
  var trial = Trial.new(0s)
  for number in 0..10_000 {
    trial.hold(touch(u32(number), 0s))
    expect trial.release(at(0s)) is not none
    trial.confirm(u32(number), at(1ms))
  }

  expect trial.miss(tolerance) is none
  trial.hold(touch(10_000, 0s))
  expect trial.release(at(0s)) is none and trial.miss(tolerance) == :too_many_touches
}

test "a touch that's read too late spoils nothing, and the sensor's first fault outranks it" {
  var trial = Trial.new(0s)
  trial.note(:read_too_late)
  expect not trial.is_spoiled() and trial.miss(tolerance) == :unconfirmed
  trial.note(:out_of_sequence)
  trial.note(each(Fault.all))
  expect trial.is_spoiled() and trial.miss(tolerance) == :out_of_sequence
}
