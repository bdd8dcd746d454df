// These tests call the relay as main does, but choose when each datagram arrives and when it's
// read.
import json
import net
import server/scenarios
import ./helpers { at, long_first, long_second, short_second, usual_plan }
import ./report { Report }
import ./scenes/helpers/devices

with scenarios

// One session on a relay, with a clock.
type RelayRig {
  relay: Relay,
  peers: List<net.Peer>,  // one for each role
  now: MonotonicTime = at(0s),
  output: Output = Output.new(),
}

fn with_rig(test_body: fn(edit RelayRig), plan: Plan = usual_plan) {
  scenarios.run(() => 0, autostart: false, () => {
    var rig = RelayRig { relay: Relay.new(plan, short_second), peers: devices.new_peers(3) }
    for role in Role.all { rig.tell(role, "join ann {role}") }
    test_body(edit rig)
  })
}

// The datagram arrives now, and the relay reads it after `stall`.
fn RelayRig.tell(edit self, role: Role, text: Str, stall: Duration = 0s) {
  datagram = Incoming { device: @peers[Int(role)], bytes: text.bytes, arrived_at: @now }
  @now += stall
  @relay.receive(datagram, edit @output)
  @relay.advance(@now, edit @output)
}

// Lets time pass until the relay sends this.
fn RelayRig.wait_for(edit self, text: Str) {
  while @output.datagrams.last()?.bytes != copy text.bytes {
    @now = @relay.next_event() else panic("never sent {text}")
    @relay.advance(@now, edit @output)
  }
}

// Lets time pass, and has the relay do all that falls due before then.
fn RelayRig.wait_until(edit self, end: MonotonicTime) {
  while @relay.next_event() is some(time) and time < end {
    @now = max(@now, time)
    @relay.advance(@now, edit @output)
  }

  @now = end
}

// Plays the first pair, in which each touch and each confirmation is read after a stall. Returns
// the report of any miss.
fn RelayRig.play(edit self, touch_stall: Duration, got_stall: Duration) -> Report? {
  for trial in 1..=2 {
    @wait_for("trial 1 {trial}\n")
    @tell(:sensor, "touch {trial}", touch_stall)
    @wait_for("touch {trial}")
    @tell(:feedback, "got {trial}", got_stall)
  }

  @wait_for("rest 1 2\n")
  @wait_until(@now + 300ms)
  @output.reports.filter(report => report is :missed(_)).first()
}

test "a confirmation that came in time counts, however long it waited to be read" {
  with_rig((edit rig) => {
    expect rig.play(touch_stall: 0s, got_stall: each(0s, 5ms, 1s)) is none
    expect rig.output.datagrams.last()?.bytes == copy "ask 1\n".bytes
  })
}

test "a touch may wait to be read for as long as the tolerance" {
  with_rig((edit rig) => { expect rig.play(touch_stall: 4ms, got_stall: 0s) is none })
}

test "a touch that waits any longer to be read is late" {
  with_rig((edit rig) => {
    expect rig.play(touch_stall: 4001us, got_stall: 0s) is some(miss)
      and json.encode(miss).contains(`"trial":1,"reason":"off_target","error_ms":4.001`)
  })
}

test "a confirmation that came before its touch was sent doesn't hide that the touch was late" {
  with_rig((edit rig) => {
    rig.wait_for("trial 1 1\n")
    too_soon = Incoming {
      device: rig.peers[Int(Role.feedback)],
      bytes: "got 1".bytes,
      arrived_at: rig.now + 1ms,
    }

    rig.tell(:sensor, "touch 1", stall: 400ms)
    rig.relay.receive(too_soon, edit rig.output)
    rig.tell(:feedback, "got 1")
    rig.wait_for("trial 1 2\n")
    for role in Role.all { rig.tell(role, "join ann {role}") }
    rig.tell(:sensor, "touch 2")
    rig.wait_for("ready 2\n")
    expect rig.output.reports.last() is some(miss)
      and json.encode(miss).contains(`"trial":1,"reason":"off_target","error_ms":400.000`)
  })
}

// The devices other than `away` repeat their joins, for the given number of seconds.
fn RelayRig.stay(edit self, away: Role, seconds: Int) {
  for _ in 0..seconds {
    @wait_until(@now + 1s)
    for role in Role.all {
      if role != away { @tell(role, "join ann {role}") }
    }
  }
}

fn RelayRig.has_sent(self, text: Str) -> Bool {
  @output.datagrams.any(sent => sent.bytes == text.bytes)
}

// Nobody touches the sensor, so three pairs begin before a silent device is taken to have left.
test "no pair begins while any one device is away" {
  away = each(Role.all)
  with_rig((edit rig) => {
    rig.stay(away, seconds: 20)
    expect rig.has_sent("wait\n") and not rig.has_sent("ready 4\n")
    rig.tell(away, "join ann {away}")
    expect rig.has_sent("ready 4\n")
  })
}

test "a touch or an answer keeps its device's seat, but a confirmation doesn't" {
  (role, text): (Role, Str) =
    each((:sensor, "touch 1"), (:button, "answer 1 1"), (:feedback, "got 1"))
  with_rig((edit rig) => {
    for _ in 0..20 {
      rig.stay(away: role, seconds: 1)
      rig.tell(role, text)
    }

    expect rig.has_sent("ready 4\n") == (role != :feedback)
  })
}

// That happens if the wall clock is set forward while a datagram waits to be read.
test "a join that seems to be old loses neither its seat nor its session" {
  with_rig((edit rig) => {
    long_ago = rig.now
    rig.stay(away: :button, seconds: 20)
    sensor = rig.peers[Int(Role.sensor)]
    join = Incoming { device: sensor, bytes: "join ann sensor".bytes, arrived_at: long_ago }
    rig.relay.receive(join, edit rig.output)
    rig.relay.advance(rig.now, edit rig.output)
    rig.tell(:button, "join ann button")
    expect rig.has_sent("ready 4\n")
  })
}

test "a session with answers is kept for just ten minutes of silence" {
  with_rig((edit rig) => {
    expect rig.play(touch_stall: 0s, got_stall: 0s) is none
    rig.tell(:button, "answer 1 2")
    rig.relay.advance(rig.now + 10m - 1us, edit rig.output)
    expect not rig.output.reports.any(report => report is :abandoned(_))
    rig.relay.advance(rig.now + 10m, edit rig.output)
    expect rig.output.reports.last() is some(:abandoned(_)) and rig.relay.next_event() is none
  })
}

// Its first check has just begun, and lasts 1296 ms.
fn with_checking_rig(test_body: fn(edit RelayRig)) {
  with_rig(test_body, Plan { ..usual_plan, max_link: 50ms })
}

// Both devices answer each of these pings at once.
fn RelayRig.answer_pings(edit self, first: Int, last: Int) {
  for number in first..=last {
    @wait_for("ping feedback {number}\n")
    for role in [Role.sensor, Role.feedback] { @tell(role, "pong {role} {number}") }
  }
}

fn RelayRig.last_line(self) -> Text {
  json.encode(@output.reports.last() else panic("there's no report"))
}

test "a pong counts if it arrived before the check's end, however long it waited to be read" {
  (arrival, replies) = each((1_295_999us, 20), (1296ms, 19))
  with_checking_rig((edit rig) => {
    rig.answer_pings(1, 19)
    rig.wait_for("ping feedback 20\n")
    rig.now = at(arrival)
    rig.tell(:feedback, "pong feedback 20", stall: each(0s, 1s))
    rig.wait_for("ready 1\n")
    expect rig.last_line().contains("\"replies\":{replies},")
  })
}

test "a relay that's stalled past a check's end sends no more of its pings, and the check fails" {
  with_checking_rig((edit rig) => {
    rig.answer_pings(1, 10)
    rig.tell(:button, "join ann button", stall: 1s)
    expect rig.has_sent("poor\n") and not rig.has_sent("ping feedback 11\n")
    expect rig.last_line().contains(`"verdict":"lossy","replies":10,`)
  })
}

test "no check begins while any one device is away, even if it sends pongs" {
  away = each(Role.all)
  with_checking_rig((edit rig) => {
    rig.wait_for("poor\n")
    for _ in 0..20 {
      rig.stay(away, seconds: 1)
      rig.tell(away, "pong {away} 1")
    }

    expect rig.has_sent("wait\n") and not rig.has_sent("ping sensor 21\n")
    rig.tell(away, "join ann {away}")
    expect rig.has_sent("ping sensor 21\n")
  })
}

test "a device is checked again if it left for another session, but not if it was only silent" {
  (role, has_left) = (each(Role.sensor, Role.feedback), each(false, true))
  with_checking_rig((edit rig) => {
    rig.answer_pings(1, 20)
    rig.wait_for("ready 1\n")
    if has_left { rig.tell(role, "join bob {role}") }
    rig.stay(away: role, seconds: 20)
    rig.tell(role, "join ann {role}")
    expect rig.has_sent("ping sensor 21\n") == has_left and rig.has_sent("ready 3\n") != has_left
  })
}

test "one touch too many stops its pair, in place of its trial's rest" {
  with_rig((edit rig) => {
    rig.wait_for("trial 1 1\n")
    for number in 1..=10_000 { rig.tell(:sensor, "touch {number}") }
    rig.now += 100ms
    rig.tell(:sensor, "touch 10001")
    rig.wait_for("ready 2\n")
    expect rig.now == at(2604ms) and rig.has_sent("touch 10000") and not rig.has_sent("touch 10001")
    expect rig.last_line().contains(`"trial":1,"reason":"too_many_touches"`)
  })
}

// What happens next in a pair. The first four are touches, named for when they're confirmed.
type Step = window_start | window_end | too_late | unconfirmed | skip_a_number | change_seat

type PauseMicros = Int where 0 <= it < 900_000

// The feedback link is down for this long, from this far into the pair. Which touches that loses
// depends on their delay.
data Outage { start: PairMicros, length: PauseMicros }
type PairMicros = Int where 0 <= it < 4_400_000

// Plays the first pair on links of 40 ms, so the window is from 38 to 42 ms. Returns each new cue
// with its time, and the touches in their places among them. Replies to joins are left out, since
// they'd serve as a clock.
fn RelayRig.watch(edit self, steps: [(PauseMicros, Step)], outages: [Outage]) -> List<Text> {
  for number in 1..=20 {
    @wait_for("ping feedback {number}\n")
    @now += 40ms
    for role in [Role.sensor, Role.feedback] { @tell(role, "pong {role} {number}") }
  }

  @wait_for("trial 1 1\n")
  began_at = @now
  var plot = List<(MonotonicTime, Role, Text)>(), time = @now, number = 0, seen = List<Text>()
  for second in 0..5 {
    for role in Role.all { plot.push((time + 1s * second, role, "join ann {role}")) }
  }

  for (pause, step) in steps {
    time += 1us * pause
    match step {
      :skip_a_number => number += 1
      :change_seat => for name in ["bob", "ann"] {
        plot.push((time, :sensor, "join {name} sensor"))
      }
      else => {
        number += 1
        plot.push((time, :sensor, "touch {number} {step}"))
      }
    }
  }

  var cue = ""
  while not seen.any(text => text.cut(' ').0 is "ask" | "ready" | "check") {
    _ = @output.take_datagrams()
    plot.sort_by(((arrival, _, _)) => arrival)
    wake = @relay.next_event() else panic("the session is gone")
    if plot.first() is some((arrival, _, _)) and arrival < wake {
      @now = arrival
      (_, role, text) = plot.remove(0)
      @tell(role, text)
    } else {
      @now = wake
      @relay.advance(@now, edit @output)
    }

    for datagram in @output.datagrams {
      text = datagram.bytes.utf8_lossy()
      if text.starts_with("touch") {
        seen.push(text)
      } else if text != "joined\n" and text != cue {
        cue = text
        seen.push("{cue.trim()} at {@now - at(0s)}")
      }

      elapsed = (@now - began_at).micros()
      if outages.any(outage => outage.start <= elapsed < outage.start + outage.length) { continue }
      match text.words().list() {
        ["touch", sent, "window_start"] => plot.push((@now + 38ms, :feedback, "got {sent}"))
        ["touch", sent, "window_end"] => plot.push((@now + 42ms, :feedback, "got {sent}"))
        ["touch", sent, "too_late"] => plot.push((@now + 42_001us, :feedback, "got {sent}"))
        else => {}
      }
    }
  }

  is_asked = seen.any(text => text.starts_with("ask"))
  expect @output.reports.count(report => report is :missed(_)) == if is_asked { 0 } else { 1 }
  seen
}

fn watch_each_delay(steps: [(PauseMicros, Step)], outages: [Outage] = []) -> List<List<Text>> {
  peers = devices.new_peers(3)
  [long_first, long_second, short_second].map(seed => {
    var rig = RelayRig { relay: Relay.new(Plan { ..usual_plan, max_link: 50ms }, seed), peers }
    for role in Role.all { rig.tell(role, "join ann {role}") }
    rig.watch(steps, outages)
  })
}

fn watch_with_any_delay(steps: [(PauseMicros, Step)]) -> List<Text> {
  seen = watch_each_delay(steps)
  expect seen[0] == seen[1] and seen[1] == seen[2]
  seen[0]
}

test "whatever goes wrong and when, the cues and the touches' order are the same for any delay" (
  good: [PauseMicros; 8],
  mixed: [(PauseMicros, Step); 4],
) {
  steps = good[..each(0, 2, 8)].map(pause => (pause, Step.window_end)) + mixed[..]
  scenarios.run(() => 0, autostart: false, () => { _ = watch_with_any_delay(steps) })
}

test "whenever the link is down, nothing differs by the delay until the second rest ends" (
  pauses: [PauseMicros; 8],
  outages: [Outage; 2],
) {
  steps = pauses.map(pause => (PauseMicros(300_000 + pause / 2), Step.window_end))
  scenarios.run(() => 0, autostart: false, () => {
    seen = watch_each_delay(steps, outages).map(texts => {
      texts.map(text => text.replace("ready 2 at 6.396s", "ask 1 at 6.396s"))
    })

    expect seen[0] == seen[1] and seen[1] == seen[2] and seen[0].last() == "ask 1 at 6.396s"
  })
}

test "a touch that's confirmed just after its window makes its pair miss, but stops nothing" {
  (pause, step, ending): (PauseMicros, Step, Text) = each(
    (100_000, :window_end, "ask 1 at 6.396s"),
    (100_000, :too_late, "ready 2 at 6.396s"),
    (699_999, :too_late, "ready 2 at 6.396s"),
  )
  good: (PauseMicros, Step) = (800_000, :window_start)
  scenarios.run(() => 0, autostart: false, () => {
    seen = watch_with_any_delay([good, (pause, step), good, good])
    expect seen.last_items(2) == ["rest 1 2 at 6.1s", ending]
  })
}
