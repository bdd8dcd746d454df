// Plays a whole session by the clock, and notes every datagram that each device is sent. What they
// should be sent is worked out from the protocol alone. That never looks at the seed, the delays or
// which answers were right, so a datagram that depends on any of them shows up as a difference.
import random
import tasks
import ./devices { Device }

pub const options = "--pairs 20 --trial-time 500ms --gap 96ms"
const trial_time = 500ms
const gap = 96ms
const delivery_time = 404ms  // the default --max-delay and --tolerance
const write_time = 2ms       // for each line, in a simulation
const answer_count = 40

// The times are from the start of the session.
type Heard = List<(Duration, Text)>

// The feedback device's times are left out, since they have the lag that it's meant to pass on.
data Transcript {
  sensor: Heard = [],
  feedback: List<Text> = [],
  button: Heard = [],
  stranger: Heard = [],
  touches: List<Text> = [],
  pings: List<Duration> = [],
}

data Cast { sensor: Device, feedback: Device, button: Device, stranger: Device }

// What becomes of a touch. It carries this after its number, for the feedback device to act on.
type Fate = clean | after_a_gap | late | unconfirmed

// The devices' side of a session, and what it should get from the relay.
type Script {
  cast: read Cast,
  start: MonotonicTime,
  luck: random.Rng,
  checks_links: Bool,
  pair: Int = 0,
  touch_number: Int = 0,
  is_spoiled: Bool = false,
  has_missed: Bool = false,
  is_touched: Bool = false,  // whether the latest trial has carried a touch
  trial_end: Duration = 0s,  // of the latest trial's cue
  stop_at: Duration? = none,
  expected: Transcript = Transcript {},
}

fn Script.elapsed(self) -> Duration { Clock.monotonic() - @start }

fn Script.join(edit self, cue: Str) {
  @cast.sensor.tell("join ann sensor")
  @expected.sensor.push((@elapsed(), "joined\n"))
  @cast.feedback.tell("join ann feedback")
  @expected.feedback.push("joined\n")
  @cast.button.tell("join ann button")
  @expected.button.extend([(@elapsed(), "joined\n"), (@elapsed(), "{cue}\n")])
}

// Tries to learn something from the relay by asking out of turn.
fn Script.pry(edit self) {
  @cast.stranger.tell("join ann {["sensor", "feedback", "button"][@luck.below(3)]}")
  @expected.stranger.push((@elapsed(), "refused taken\n"))
  for text in ["touch {@touch_number + 1}", "got {@touch_number}", "answer {@pair} 1", "hello"] {
    @cast.stranger.tell(text)
  }

  for choice in 1..=2 { @cast.button.tell("answer {@pair - 1} {choice}") }
  @cast.feedback.tell("got {@touch_number + 1}")
}

fn Script.touch(edit self, is_in_time: Bool) {
  is_unlucky = is_in_time and @luck.chance(0.1)
  fate: Fate = if is_unlucky { Fate.all[@luck.between(1, 3)] } else { :clean }
  @touch_number += if fate == :after_a_gap { 2 } else { 1 }
  touch = "touch {@touch_number} {fate}"
  @cast.sensor.tell(touch)
  if @is_spoiled or not is_in_time { return }
  if fate == :after_a_gap {
    @is_spoiled = true
    @stop_at = if @is_touched { @trial_end } else { @elapsed() }
  } else {
    @expected.touches.push(touch)
    @is_touched = true
  }

  if is_unlucky { @has_missed = true }
}

fn Script.is_stopped(self) -> Bool { @stop_at is some(time) and @elapsed() >= time }

// Returns sooner if the pair is stopped.
fn Script.sleep_until(self, time: Duration) {
  if not @is_stopped() { _ = tasks.sleep(min(time, @stop_at else time) - @elapsed()) }
}

// Acts at two random moments of a stretch of time, and returns as that ends or the pair is stopped.
fn Script.spend(edit self, cue: Str, time: Duration, takes_touches: Bool = false) {
  end = @elapsed() + time
  for _ in 0..2 {
    @sleep_until(@elapsed() + 1ms * @luck.between(1, time.ms() / 2 - 1))
    if @is_stopped() { return }
    @join(cue)
    @pry()
    @touch(is_in_time: takes_touches)
  }

  @sleep_until(end)
}

fn Script.next_phase(edit self, cue: Str, time: Duration = 500ms, takes_touches: Bool = false) {
  if @is_stopped() { return }
  @expected.button.push((@elapsed(), "{cue}\n"))
  @spend(cue, time, takes_touches)
}

// The first cue comes with the first joins.
fn Script.begin(edit self, cue: Str, time: Duration) {
  if not @expected.button.is_empty() { return @next_phase(cue, time) }
  @join(cue)
  @spend(cue, time)
}

fn Script.play_any_check(edit self) {
  if not @checks_links { return }
  for i in 0..20 { @expected.pings.push(@elapsed() + 50ms * i) }
  @begin("check", 1s + gap)
}

// Returns whether the pair was asked about.
fn Script.play_pair(edit self) -> Bool {
  @pair += 1
  @begin("ready {@pair}", delivery_time + gap)
  for position in 1..=2 {
    (@is_touched, @trial_end) = (false, @elapsed() + trial_time + delivery_time)
    @next_phase("trial {@pair} {position}", trial_time, takes_touches: true)
    @spend("trial {@pair} {position}", delivery_time)
    @next_phase("rest {@pair} {position}", gap)
  }

  if @has_missed {
    (@has_missed, @is_spoiled, @stop_at) = (false, false, none)
    return false
  }

  @next_phase("ask {@pair}")
  @cast.button.tell("answer {@pair} {1 + @luck.below(2)}")
  true
}

fn Script.play(edit self) {
  for answers in 0..answer_count {
    if answers % 10 == 0 { @play_any_check() }
    var misses = 0
    while not @play_pair() {
      misses += 1
      if misses % 3 == 0 { @play_any_check() }
    }
  }

  _ = tasks.sleep(2 * write_time)  // for the last answer and the finding
  @next_phase("done")

  // Nothing more comes, even when the session is forgotten.
  _ = tasks.sleep(10s)
}

// Answers any touches and pings until the task is canceled, and returns all that the device was
// sent.
fn listen(device: Device, start: MonotonicTime) -> Heard {
  var heard: Heard = []
  loop {
    text = device.next(forever)
    if tasks.is_canceled() { return heard }
    heard.push((Clock.monotonic() - start, text))
    if text.strip_prefix("ping ") is some(rest) { device.tell("pong {rest}") }
    if text.words().list() is ["touch", number, fate] and fate != "unconfirmed" {
      if fate == "late" { _ = tasks.sleep(5ms) }
      device.tell("got {number}")
    }
  }
}

// Expects pings at just these times, and returns the rest of what the device was sent.
fn without_pings(heard: Heard, role: Str, times: [Duration]) -> Heard {
  expect heard.filter(((_, text)) => text.starts_with("ping "))
    == List.filled_by(times.size, i => (times[i], "ping {role} {i + 1}\n"))
  heard.filter(((_, text)) => not text.starts_with("ping "))
}

// Plays the session, with its timing, losses and answers drawn from `script_seed`.
pub fn expect_just_the_protocol(script_seed: Int, checks_links: Bool = false) {
  cast = Cast {
    sensor: Device.new(),
    feedback: Device.new(),
    button: Device.new(),
    stranger: Device.new(),
  }

  start = Clock.monotonic()
  var script = Script { cast, start, luck: random.new(script_seed), checks_links }
  (_, sensor, feedback, button, stranger) = tasks.race(
    () => script.play(),
    () => listen(cast.sensor, start),
    () => listen(cast.feedback, start),
    () => listen(cast.button, start),
    () => listen(cast.stranger, start),
  )

  expected = script.expected
  expect without_pings(sensor, "sensor", expected.pings) == expected.sensor
  expect button == expected.button
  expect stranger == expected.stranger

  texts = without_pings(feedback, "feedback", expected.pings).map(((_, text)) => copy text)
  expect texts.filter(text => text.starts_with("touch ")) == expected.touches
  expect texts.filter(text => not text.starts_with("touch ")) == expected.feedback
}
