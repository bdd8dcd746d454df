// Devices that a test drives step by step. They use plain sockets, because the scene's own steps
// take tens of milliseconds, and these tests time single ones.
import net
import tasks
import server/scenarios { udp_connect_to, write_bytes }

pub const relay_host = "127.0.0.1"
pub const relay_port = 8090

// Sends a datagram from the named device, unless it's empty, and returns the next that it gets.
// This is one of the scene's own steps, for a test that times nothing so short.
pub fn send(device: Str, text: Str, limit: Duration = 10ms) -> Text {
  udp_connect_to(device, relay_port)
  write_bytes(device, text, limit).bytes().utf8_lossy()
}

pub type Device { socket: net.Socket }

pub fn Device.new() -> Device {
  :ok(socket) = Udp.connect(relay_host, relay_port) else panic("there's no socket")
  Device { socket }
}

pub fn Device.tell(self, text: Str) { expect Udp.write(@socket, text) is :sent }

// Returns the next datagram, or "" if none comes in time.
pub fn Device.next(self, limit: Duration = 2s) -> Text {
  var bytes = List<u8>()
  _ = tasks.limit_waits(limit, () => Udp.receive(@socket, edit bytes, 2000))
  bytes.utf8_lossy()
}

pub fn Device.ask(self, text: Str) -> Text {
  @tell(text)
  @next(10ms)
}

pub data Devices {
  session: Text,
  sensor: Device,
  feedback: Device,
  button: Device,
  touch_number: Int = 0,
  cues: List<(MonotonicTime, Text)> = [],
}

pub fn Devices.join(session: Str) -> Devices {
  devices = Devices { session, sensor: Device.new(), feedback: Device.new(), button: Device.new() }
  expect devices.sensor.ask("join {session} sensor") == "joined\n"
  expect devices.feedback.ask("join {session} feedback") == "joined\n"
  expect devices.button.ask("join {session} button") == "joined\n"
  devices
}

pub fn Devices.expect_cue(edit self, cue: Str) {
  expect @button.next() == cue
  @cues.push((Clock.monotonic(), cue))
}

// Touches the sensor, and returns how long that took to reach the feedback device.
pub fn Devices.tap(edit self, confirm_after: Duration = 0s) -> Duration {
  @touch_number += 1
  touch = "touch {@touch_number} firm"
  start = Clock.monotonic()
  @sensor.tell(touch)
  expect @feedback.next() == touch
  elapsed = Clock.monotonic() - start
  _ = tasks.sleep(confirm_after)
  @feedback.tell("got {@touch_number}")
  elapsed
}

// Plays a pair from its first cue to its last rest, and returns the delay of each trial.
pub fn Devices.play(edit self, pair: Int, confirm_after: Duration = 0s) -> List<Duration> {
  var delays = List<Duration>()
  @expect_cue("ready {pair}\n")
  for position in 1..=2 {
    @expect_cue("trial {pair} {position}\n")
    delays.push(@tap(confirm_after))
    @expect_cue("rest {pair} {position}\n")

    // These two would otherwise be taken for gone.
    expect @feedback.ask("join {@session} feedback") == "joined\n"
    expect @button.ask("join {@session} button") == "joined\n"
    @expect_cue("rest {pair} {position}\n")
  }

  delays
}

// How many answers an unfinished session of 40 pairs may have.
pub type AnswerCount = Int where 0 <= it < 40

// Plays these pairs, and names the first trial of each.
pub fn Devices.answer_pairs(edit self, first: Int, last: Int) {
  for pair in first..=last {
    _ = @play(pair)
    @expect_cue("ask {pair}\n")
    @button.tell("answer {pair} 1")
  }
}

// Returns the devices once they've answered one pair, and the next is about to begin. If they then
// go silent, pairs 2 and 3 miss.
pub fn Devices.after_one_answer(session: Str) -> Devices {
  var devices = Devices.join(session)
  _ = devices.play(1)
  expect devices.button.next() == "ask 1\n"
  expect devices.button.ask("answer 1 2") == "ready 2\n"
  devices
}

// Repeats the button's join, and returns the cue that follows.
pub fn Devices.current_cue(self) -> Text {
  expect @button.ask("join {@session} button") == "joined\n"
  @button.next()
}

// Plays a whole session as a volunteer who notices any delay of at least `threshold`, and otherwise
// names each trial in turn. Returns the delays of each pair.
pub fn Devices.play_session(
  edit self,
  pair_count: Int,
  threshold: Duration,
) -> List<List<Duration>> {
  var pairs = List<List<Duration>>()
  for pair in 1..=pair_count {
    delays = @play(pair)
    @expect_cue("ask {pair}\n")
    choice = delays.find_where(delay => delay >= threshold) else (pair % 2)
    @button.tell("answer {pair} {choice + 1}")
    pairs.push(delays)
  }

  @expect_cue("done\n")
  pairs
}

// Returns the addresses of new devices, for a test that calls the relay's functions itself. Only a
// socket can make one, so this needs a scene in which the relay isn't running.
pub fn new_peers(count: Size) -> List<net.Peer> {
  socket = net.listen_udp(relay_host, relay_port)
  devices = List.filled_by(count, _ => Device.new())
  devices.map(device => {
    var bytes = List<u8>()
    device.tell("hello")
    :ok(_, peer) = Udp.receive(socket, edit bytes, 2000) else panic("nothing came")
    peer
  })
}
