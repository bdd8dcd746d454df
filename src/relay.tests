// These tests call the relay as main does, but choose when each datagram arrives and when it's
// read.
import json
import net
import server/scenarios
import ./devices
import ./helpers { at, usual_plan }
import ./report { Report }

with scenarios

// One session on a relay with seed 7, whose first pair adds 5 ms to its second trial.
type Rig {
  relay: Relay,
  peers: List<net.Peer>,  // one for each role
  now: MonotonicTime = at(0s),
  output: Output = Output.new(),
}

fn with_rig(test_body: fn(edit Rig), plan: Plan = usual_plan) {
  scenarios.run(() => 0, autostart: false, () => {
    var rig = Rig { relay: Relay.new(plan, 7), peers: devices.new_peers(3) }
    for role in Role.all { rig.tell(role, "join ann {role}") }
    test_body(edit rig)
  })
}

// The datagram arrives now, and the relay reads it after `stall`.
fn Rig.tell(edit self, role: Role, text: Str, stall: Duration = 0s) {
  datagram = Incoming { device: @peers[Int(role)], bytes: text.bytes, arrived_at: @now }
  @now += stall
  @relay.receive(datagram, edit @output)
  @relay.advance(@now, edit @output)
}

// Lets time pass until the relay sends this.
fn Rig.wait_for(edit self, text: Str) {
  while @output.datagrams.last()?.bytes != copy text.bytes {
    @now = @relay.next_event() else panic("never sent {text}")
    @relay.advance(@now, edit @output)
  }
}

// Lets time pass, and has the relay do all that falls due before then.
fn Rig.wait_until(edit self, end: MonotonicTime) {
  while @relay.next_event() is some(time) and time < end {
    @now = max(@now, time)
    @relay.advance(@now, edit @output)
  }

  @now = end
}

// Plays the first pair, in which each touch and each confirmation is read after a stall. Returns
// the report of any miss.
fn Rig.play(edit self, touch_stall: Duration, got_stall: Duration) -> Report? {
  for trial in 1..=2 {
    if @has_sent("ready 2\n") { break }
    @wait_for("trial 1 {trial}\n")
    @tell(:sensor, "touch {trial}", touch_stall)
    @wait_for("touch {trial}")
    @tell(:feedback, "got {trial}", got_stall)
    @wait_until(@now + 500ms)
  }

  if not @has_sent("ready 2\n") { @wait_for("ask 1\n") }
  @output.reports.filter(report => report is :missed(_)).first()
}

test "a confirmation that came in time counts, however long it waited to be read" {
  with_rig((edit rig) => {
    expect rig.play(touch_stall: 0s, got_stall: each(0s, 5ms, 1s)) is none
    expect rig.output.datagrams.last()?.bytes == copy "ask 1\n".bytes
  })
}

test "a touch may wait to be read for as long as the tolerance" {
  with_rig((edit rig) => { expect rig.play(touch_stall: 4ms, got_stall: 0s) is none })
}

test "a touch that waits any longer to be read is late" {
  with_rig((edit rig) => {
    expect rig.play(touch_stall: 4001us, got_stall: 0s) is some(miss)
      and json.encode(miss).contains(`"trial":1,"reason":"off_target","error_ms":4.001`)
  })
}

test "a confirmation that came before its touch was sent doesn't hide that the touch was late" {
  with_rig((edit rig) => {
    rig.wait_for("trial 1 1\n")
    too_soon = Incoming {
      device: rig.peers[Int(Role.feedback)],
      bytes: "got 1".bytes,
      arrived_at: rig.now + 1ms,
    }

    rig.tell(:sensor, "touch 1", stall: 400ms)
    rig.relay.receive(too_soon, edit rig.output)
    rig.tell(:feedback, "got 1")
    rig.wait_for("ready 2\n")
    expect rig.output.reports.last() is some(miss)
      and json.encode(miss).contains(`"trial":1,"reason":"off_target","error_ms":400.000`)
  })
}

// The devices other than `away` repeat their joins, for the given number of seconds.
fn Rig.stay(edit self, away: Role, seconds: Int) {
  for _ in 0..seconds {
    @wait_until(@now + 1s)
    for role in Role.all {
      if role != away { @tell(role, "join ann {role}") }
    }
  }
}

fn Rig.has_sent(self, text: Str) -> Bool { @output.datagrams.any(sent => sent.bytes == text.bytes) }

// Nobody touches the sensor, so three pairs begin before a silent device is taken to have left.
test "no pair begins while any one device is away" {
  away = each(Role.all)
  with_rig((edit rig) => {
    rig.stay(away, seconds: 20)
    expect rig.has_sent("wait\n") and not rig.has_sent("ready 4\n")
    rig.tell(away, "join ann {away}")
    expect rig.has_sent("ready 4\n")
  })
}

test "a touch or an answer keeps its device's seat, but a confirmation doesn't" {
  (role, text): (Role, Str) =
    each((:sensor, "touch 1"), (:button, "answer 1 1"), (:feedback, "got 1"))
  with_rig((edit rig) => {
    for _ in 0..20 {
      rig.stay(away: role, seconds: 1)
      rig.tell(role, text)
    }

    expect rig.has_sent("ready 4\n") == (role != :feedback)
  })
}

// That happens if the wall clock is set forward while a datagram waits to be read.
test "a join that seems to be old loses neither its seat nor its session" {
  with_rig((edit rig) => {
    long_ago = rig.now
    rig.stay(away: :button, seconds: 20)
    sensor = rig.peers[Int(Role.sensor)]
    join = Incoming { device: sensor, bytes: "join ann sensor".bytes, arrived_at: long_ago }
    rig.relay.receive(join, edit rig.output)
    rig.relay.advance(rig.now, edit rig.output)
    rig.tell(:button, "join ann button")
    expect rig.has_sent("ready 4\n")
  })
}

test "a session with answers is kept for just ten minutes of silence" {
  with_rig((edit rig) => {
    expect rig.play(touch_stall: 0s, got_stall: 0s) is none
    rig.tell(:button, "answer 1 2")
    rig.relay.advance(rig.now + 10m - 1us, edit rig.output)
    expect not rig.output.reports.any(report => report is :abandoned(_))
    rig.relay.advance(rig.now + 10m, edit rig.output)
    expect rig.output.reports.last() is some(:abandoned(_)) and rig.relay.next_event() is none
  })
}

// Its first check has just begun, and lasts 1296 ms.
fn with_checking_rig(test_body: fn(edit Rig)) {
  with_rig(test_body, Plan { ..usual_plan, max_link: 50ms })
}

// Both devices answer each of these pings at once.
fn Rig.answer_pings(edit self, first: Int, last: Int) {
  for number in first..=last {
    @wait_for("ping feedback {number}\n")
    for role in [Role.sensor, Role.feedback] { @tell(role, "pong {role} {number}") }
  }
}

fn Rig.last_line(self) -> Text {
  json.encode(@output.reports.last() else panic("there's no report"))
}

test "a pong counts if it arrived before the check's end, however long it waited to be read" {
  (arrival, replies) = each((1_295_999us, 20), (1296ms, 19))
  with_checking_rig((edit rig) => {
    rig.answer_pings(1, 19)
    rig.wait_for("ping feedback 20\n")
    rig.now = at(arrival)
    rig.tell(:feedback, "pong feedback 20", stall: each(0s, 1s))
    rig.wait_for("ready 1\n")
    expect rig.last_line().contains("\"replies\":{replies},")
  })
}

test "a relay that's stalled past a check's end sends no more of its pings, and the check fails" {
  with_checking_rig((edit rig) => {
    rig.answer_pings(1, 10)
    rig.tell(:button, "join ann button", stall: 1s)
    expect rig.has_sent("poor\n") and not rig.has_sent("ping feedback 11\n")
    expect rig.last_line().contains(`"verdict":"lossy","replies":10,`)
  })
}

test "no check begins while any one device is away, even if it sends pongs" {
  away = each(Role.all)
  with_checking_rig((edit rig) => {
    rig.wait_for("poor\n")
    for _ in 0..20 {
      rig.stay(away, seconds: 1)
      rig.tell(away, "pong {away} 1")
    }

    expect rig.has_sent("wait\n") and not rig.has_sent("ping sensor 21\n")
    rig.tell(away, "join ann {away}")
    expect rig.has_sent("ping sensor 21\n")
  })
}

test "a device is checked again if it left for another session, but not if it was only silent" {
  (role, has_left) = (each(Role.sensor, Role.feedback), each(false, true))
  with_checking_rig((edit rig) => {
    rig.answer_pings(1, 20)
    rig.wait_for("ready 1\n")
    if has_left { rig.tell(role, "join bob {role}") }
    rig.stay(away: role, seconds: 20)
    rig.tell(role, "join ann {role}")
    expect rig.has_sent("ping sensor 21\n") == has_left and rig.has_sent("ready 3\n") != has_left
  })
}

test "one touch too many stops its pair, once the others have been sent" {
  with_rig((edit rig) => {
    rig.wait_for("trial 1 1\n")
    for number in 1..=10_000 { rig.tell(:sensor, "touch {number}") }
    rig.now += 100ms
    rig.tell(:sensor, "touch 10001")
    rig.wait_for("ready 2\n")
    expect rig.now == at(1104ms) and rig.has_sent("touch 10000") and not rig.has_sent("touch 10001")
    expect rig.last_line().contains(`"trial":1,"reason":"too_many_touches"`)
  })
}
