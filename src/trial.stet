// One trial: it holds each touch back for its target delay, and measures how long each really took.

// This bounds a session's memory. It's over two seconds of a sensor that reports at 4 kHz.
const max_touches = 10_000

// Why a trial didn't deliver its target delay.
pub type Miss =
  | unchecked  // a new device took a seat, and its link has yet to be checked
  | no_touch
  | too_many_touches
  | out_of_sequence       // a touch was lost or reordered on its way from the sensor
  | unconfirmed           // the feedback device never said that it got a touch
  | off_target(Duration)  // how far the first touch to miss was from its window's start

// What keeps a trial from counting, whatever its confirmations say. The sensor's faults spoil the
// pair, which then takes no more touches and is stopped.
//
// A touch that came in time, but was read too late to be sent, mustn't spoil it. That lateness is
// the relay's own, and when the relay wakes depends on the delay. The devices can see a stop, so
// like any late touch it shows only when the pair's second rest ends.
pub table Fault    | spoils: Bool | miss: Miss {
  out_of_sequence  | true         | :out_of_sequence
  too_many_touches | true         | :too_many_touches
  read_too_late    | false        | :unconfirmed
}

pub data Touch { number: u32, arrived_at: MonotonicTime, bytes: List<u8> }

// `measured` runs from a touch's arrival to its confirmation's, so it covers any lateness in the
// relay, and the trip to the feedback device and back.
type Delivery {
  number: u32,
  arrived_at: MonotonicTime,
  held_for: Duration,
  measured: Duration? = none,
}

pub type Trial {
  pub readonly target: Duration,
  held: Deque<Touch> = Deque(),
  sent: List<Delivery> = [],
  pub readonly fault: Fault? = none,
}
  claim @held.size + @sent.size <= 10_000

  claim every method { @target == old @target }

  // A fault is never cleared, and the first to spoil the trial is kept.
  claim every method { old @fault is none or @fault is not none }
  claim every method { not (old self).is_spoiled() or @fault == old @fault }

  // Nothing mends a touch that missed. `confirm` only measures one that has yet to be measured.
  claim every method except [confirm] { (old @sent).is_prefix_of(@sent) }

pub fn Trial.new(target: Duration) -> Trial { Trial { target } }

pub fn Trial.is_spoiled(self) -> Bool { @fault is some(fault) and fault.spoils }
pub spec fn Trial.is_full(self) -> Bool { @held.size + @sent.size >= 10_000 }
pub spec fn Trial.last_held(self) -> Touch? { @held.items().last() }
pub spec fn Trial.unsent(self) -> [Touch] { @held.items() }
pub fn Trial.touch_count(self) -> Int { @held.size + @sent.size }
pub spec fn Trial.is_fresh(self) -> Bool { @touch_count() == 0 and not @is_spoiled() }

// By `time`, each touch that has yet to be confirmed will have had `wait` since it arrived.
pub spec fn Trial.is_awaited_until(self, time: MonotonicTime, wait: Duration) -> Bool {
  (every touch in @held.items() { touch.arrived_at + wait <= time }) and every delivery in @sent {
    delivery.measured is not none or delivery.arrived_at + wait <= time
  }
}

pub fn Trial.hold(edit self, take touch: Touch) {
  // A touch is held just as it came, or else the trial is spoiled.
  claim @is_spoiled() or @held.items() == (old @held).items() + [touch]
  claim @sent == old @sent

  if @held.size + @sent.size >= max_touches { return @note(:too_many_touches) }
  @held.push_back(touch)
}

pub fn Trial.note(edit self, fault: Fault) {
  if not @is_spoiled() { @fault = fault }
}

pub fn Trial.next_release(self) -> MonotonicTime? { (try @held.first()).arrived_at + @target }

// The touches that have waited out their delay, from the front of the queue.
pub spec fn Trial.due(self, now: MonotonicTime) -> [List<u8>] {
  due_among(@held.items(), @target, now)
}

spec fn due_among(held: [Touch], delay: Duration, now: MonotonicTime) -> [List<u8>] {
  touch = held.first() else return []
  if now < touch.arrived_at + delay { [] } else { [touch.bytes] + due_among(held[1..], delay, now) }
}

// Returns the next touch to send to the feedback device, if it's due.
pub fn Trial.release(edit self, now: MonotonicTime) -> List<u8>? {
  // A touch leaves once its delay is over and no sooner, with the bytes that it came with.
  claim match (old @held).first() {
    some(touch) if now >= touch.arrived_at + @target => result == touch.bytes
    else => result is none
  }

  claim match result {
    some(bytes) => (old self).due(now) == [bytes] + @due(now)
    none => (old self).due(now).size == 0 and identical(self, old self)
  }

  // Its delay is timed from its arrival, and has yet to be measured.
  claim if result is not none and (old @held).first() is some(touch) {
    held_for = now - touch.arrived_at
    @held.items() == (old @held).items()[1..]
      and @sent
        == old @sent + [Delivery { number: touch.number, arrived_at: touch.arrived_at, held_for }]
  }

  if now < try @next_release() { return none }
  Touch { number, arrived_at, bytes } = try @held.pop_front()
  @sent.push(Delivery { number, arrived_at, held_for: now - arrived_at })
  bytes
}

// Ignores a number that this trial hasn't sent, and any copy of a confirmation.
pub fn Trial.confirm(edit self, number: u32, arrived_at: MonotonicTime) {
  // A touch is measured by the first confirmation of its own number, from arrival to arrival.
  claim @sent.size == (old @sent).size and identical(@held, old @held)
  claim every i, was in old @sent {
    is_awaited = was.number == number and was.measured is none
    @sent[i] == was
      or (is_awaited and @sent[i] == Delivery { ..was, measured: arrived_at - was.arrived_at })
  }

  // The numbers are consecutive, or else the trial is already spoiled.
  first = @sent.first()?.number else return
  edit delivery = @sent.get(Int(number -% first)) else return
  if delivery.number == number and delivery.measured is none {
    delivery.measured = arrived_at - delivery.arrived_at
  }
}

// The volunteer touched the sensor, and every touch was measured to have the target delay, once
// the link's allowance is taken off. Whatever the feedback device says, the relay held none for
// longer than it should.
pub spec fn Trial.hit_target(self, tolerance: Duration, allowance: Duration) -> Bool {
  @fault is none and @held.size == 0 and @sent.size > 0 and every delivery in @sent {
    delivery.measured is some(delay)
      and @target + allowance <= delay <= @target + allowance + tolerance
      and delivery.held_for <= @target + tolerance
  }
}

pub fn Trial.miss(self, tolerance: Duration, allowance: Duration = 0s) -> Miss? {
  claim (result is none) == @hit_target(tolerance, allowance)

  if @fault is some(fault) { return fault.miss }
  if @held.size > 0 { return :unconfirmed }
  if @sent.is_empty() { return :no_touch }

  earliest = @target + allowance
  for delivery in @sent {
    measured = delivery.measured else return :unconfirmed
    if measured < earliest or measured > earliest + tolerance {
      return :off_target(measured - earliest)
    }

    // A confirmation may have been sent too soon, and waited in the socket along with its touch.
    if delivery.held_for > @target + tolerance { return :off_target(delivery.held_for - @target) }
  }

  none
}
