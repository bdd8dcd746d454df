// A bench that runs by itself while a test plays it forward. Its devices repeat their joins, answer
// pings and confirm touches, and its volunteer touches the sensor once in each trial. All of a
// link's lag is on the way back, which the relay can't tell from any other split.
import tasks
import server/scenarios { Checkpoint, checkpoint }
import /src/experiment { Seed }
import /src/helpers { short_second }
import /src/protocol { Role }
import ./devices { Device, Devices }
import ./launch { with_relay }
import ./reports { Reports }
import ./timeline { Timeline }

data Pending { due: Duration, role: Role, text: Text }

// Its times are from the first joins.
pub type AutoBench {
  pub devices: Devices,
  pub sensor_trip: Duration? = 0ms,  // With none, the device doesn't reply.
  pub feedback_trip: Duration? = 0ms,
  pub touch_after: Duration? = 100ms,  // from a trial's cue, if the volunteer follows those
  pub silent: Role? = none,            // a device that doesn't repeat its join
  pub readonly cues: Timeline = [],    // each change of cue
  pub readonly pings: Timeline = [],
  former: List<Device> = [],  // These stay open, so that no new device gets an old one's address.
  since: Checkpoint,
  start: MonotonicTime,
  next_join: Duration = 1s,
  pending: List<Pending> = [],
  touch_number: Int = 0,
  touched_at: Duration = 0s,
  pub readonly delays: List<Duration> = [],  // of each touch
  answer_count: Int = 0,
}

// Its links have no lag.
pub fn AutoBench.wired(session: Str) -> AutoBench {
  since = checkpoint()
  AutoBench { devices: Devices.join(session), since, start: Clock.monotonic() }
}

pub fn AutoBench.wireless(session: Str) -> AutoBench {
  AutoBench { ..AutoBench.wired(session), sensor_trip: 6ms, feedback_trip: 12ms }
}

// Gives the scene a wired bench, with no checks, whose sensor is touched only by the test.
pub fn with_wired(seed: Seed = short_second, scene: fn(edit AutoBench)) {
  with_relay(seed, () => {
    var ann = AutoBench { ..AutoBench.wired("ann"), touch_after: none }
    scene(edit ann)
  })
}

// Gives the scene a wireless bench, on a relay that checks its links.
pub fn with_wireless(
  seed: Seed = short_second,
  options: Str = "--max-link 50ms",
  scene: fn(edit AutoBench),
) {
  with_relay(seed, options, () => {
    var ann = AutoBench.wireless("ann")
    scene(edit ann)
  })
}

fn AutoBench.now(self) -> Duration { Clock.monotonic() - @start }

fn AutoBench.device(self, role: Role) -> edit Device {
  match role {
    :sensor => @devices.sensor
    :feedback => @devices.feedback
    :button => @devices.button
  }
}

fn AutoBench.send_after(edit self, wait: Duration?, role: Role, text: Str) {
  if wait is some(time) { @pending.push(Pending { due: @now() + time, role, text }) }
}

pub fn AutoBench.touch_at(edit self, time: Duration, number: Int) {
  (@touched_at, @touch_number) = (time, number)
  @send_after(time - @now(), :sensor, "touch {number}")
}

// The role's device joins another session, and doesn't come back.
pub fn AutoBench.leave(edit self, role: Role) {
  @device(role).tell("join other {role}")
  @silent = role
}

// The role's device leaves for another session, and a new one takes its seat.
pub fn AutoBench.replace(edit self, role: Role) {
  @device(role).tell("join other {role}")
  @former.push(replace(edit @device(role), Device.new()))
  @device(role).tell("join {@devices.session} {role}")
}

// Acts on a datagram. Returns false if it has no news.
fn AutoBench.hear(edit self, role: Role, text: Str) -> Bool {
  trip = if role == :sensor { @sensor_trip } else { @feedback_trip }
  match text.words().list() {
    [] | ["joined"] => return false
    ["ping", name, number] => {
      expect name == role.name
      @pings.push((@now(), text))
      @send_after(trip, role, "pong {name} {number}")
    }
    ["touch", number] => {
      @delays.push(@now() - @touched_at)
      @send_after(trip, role, "got {number}")
    }
    [cue, ..] => {
      expect role == :button
      if @cues.last() is some((_, last)) and last == text.trim() { return false }
      @cues.push((@now(), text.trim()))
      if cue == "trial" and @touch_after is some(wait) {
        @touch_at(@now() + wait, @touch_number + 1)
      }
    }
  }

  true
}

// Sends what's due, and waits until `end` at most. Returns the news that came meanwhile.
fn AutoBench.step(edit self, end: Duration) -> List<Text> {
  now = @now()
  if now >= @next_join {
    for role in Role.all {
      if role != @silent { @device(role).tell("join {@devices.session} {role}") }
    }

    @next_join += 1s
  }

  for datagram in @pending {
    if datagram.due <= now { @device(datagram.role).tell(datagram.text) }
  }

  @pending.retain(datagram => datagram.due > now)
  limit = min(@pending.map(datagram => datagram.due).min() else end, min(@next_join, end)) - now
  devices = @devices
  (sensor, feedback, button) = tasks.race(
    () => devices.sensor.next(limit),
    () => devices.feedback.next(limit),
    () => devices.button.next(limit),
  )

  var news = List<Text>()
  for (role, text) in [(Role.sensor, sensor), (Role.feedback, feedback), (Role.button, button)] {
    if @hear(role, text) { news.push(text.trim()) }
  }

  news
}

pub fn AutoBench.play_to(edit self, end: Duration) {
  while @now() < end { _ = @step(end) }
}

// Plays until a device is sent this, and returns when that was.
pub fn AutoBench.play_until(edit self, text: Str) -> Duration {
  end = @now() + 1m
  while not @step(end).has(text) {
    if @now() >= end { panic("never got {text}, and the cues were {@cues}") }
  }

  @now()
}

// Plays until this pair's question, and answers as a volunteer who notices 50 ms, and otherwise
// guesses each trial in turn. Returns the delay of each trial.
pub fn AutoBench.answer_or_guess(edit self, pair: Int) -> List<Duration> {
  _ = @play_until("ask {pair}")
  delays = copy @delays.last_items(2)
  choice = delays.find_where(delay => delay >= 50ms) else (@answer_count % 2)
  @devices.button.tell("answer {pair} {choice + 1}")
  @answer_count += 1
  delays
}

// Plays until this pair's question, and answers as a volunteer who never has a lucky guess.
pub fn AutoBench.answer_right_only_over(edit self, threshold: Duration, pair: Int) {
  _ = @play_until("ask {pair}")
  [first, second] = @delays.last_items(2) else panic("a touch is missing")
  is_right = max(first, second) > threshold
  @devices.button.tell("answer {pair} {if (first > second) == is_right { 1 } else { 2 }}")
}

pub fn AutoBench.cue_after(self, cue: Str) -> Text? {
  (try @cues.get(try @cues.find_where(((_, text)) => text == cue) + 1)).1
}

// Plays on while the relay writes, and then returns the session's lines of results.
pub fn AutoBench.reports(edit self) -> Reports {
  @play_to(@now() + 20ms)
  Reports(@since.output()).of(@devices.session)
}
