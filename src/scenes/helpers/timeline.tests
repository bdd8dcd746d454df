// Plays a pair with one address as both the feedback device and the button, which sees the order of
// the touches and the cues.
import ./devices { Device }

// Datagrams, each with its time from a cue.
pub type Timeline = List<(Duration, Text)>

// Joins, and returns what that address is sent from `ready 1` until the pair's question or its
// repeat. It confirms each touch at once. `first` and `second` are what to send after each trial's
// cue, in order. The sensor sends the touches, and that address sends anything else.
pub fn of_a_pair(first: Timeline, second: Timeline) -> Timeline {
  (sensor, panel) = (Device.new(), Device.new())
  expect sensor.ask("join ann sensor") == "joined\n"
  expect panel.ask("join ann feedback") == "joined\n"
  expect panel.ask("join ann button") == "joined\n"

  start = Clock.monotonic()
  var heard: Timeline = [], to_send = Deque<(MonotonicTime, Text)>()
  while heard.last()?.1 is not some("ask 1\n" | "ready 2\n") {
    next_send = to_send.first()?.0
    text = panel.next(if next_send is some(time) { time - Clock.monotonic() } else { 10s })
    now = Clock.monotonic()
    if text != "" { heard.push((now - start, text)) }
    match text.words().list() {
      [] => {
        (_, message) = to_send.pop_front() else panic("the cues stopped")
        if message.starts_with("touch ") { sensor.tell(message) } else { panel.tell(message) }
      }
      ["trial", _, trial] if heard.count(((_, cue)) => cue == text) == 1 => {
        for (delay, message) in if trial == "1" { first } else { second } {
          to_send.push_back((now + delay, message))
        }
      }
      ["touch", number] => panel.tell("got {number}")
      ["rest", ..] => sensor.tell("join ann sensor")
      ["wait"] => {
        panel.tell("join ann feedback")
        panel.tell("join ann button")
      }
      else => {}
    }
  }

  heard
}

pub fn texts(timeline: Timeline) -> List<Text> { timeline.map(((_, text)) => copy text) }
