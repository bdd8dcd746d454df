// Whole sessions: their seeds and findings, breaks, and how they end.
import tasks
import server/scenarios { checkpoint, send_sigterm, wait }
import /src/experiment { Seed }
import ./helpers/devices { Device, Devices }
import ./helpers/launch { start_relay, with_relay }
import ./helpers/reports { Reports, wait_for_reports }

with scenarios

test "volunteers who take part at once each get their own result" {
  with_relay(() => {
    since = checkpoint()
    _ = tasks.map(
      [("ann", 30ms), ("bob", 120ms), ("cat", 1ms), ("dan", 1s)],
      ((name, threshold)) => {
        var devices = Devices.join(name)
        devices.play_session(80, threshold)
      },
    )

    printed = Reports(since.output())
    expect 24.0 <= printed.of("ann").only("finished").at("threshold_ms").float() <= 36.0
    expect 96.0 <= printed.of("bob").only("finished").at("threshold_ms").float() <= 144.0
    expect printed.of("cat").only("finished").at("finding").text() == "too_easy"
    expect printed.of("dan").only("finished").at("finding").text() == "too_hard"
  })
}

test "a session gets a fresh seed unless one is given, and its reported seed replays it" {
  with_relay(seed: none, options: "--pairs 20", () => {
    since = checkpoint()
    var ann = Devices.join("ann")
    _ = Devices.join("bob")
    delays = ann.play_session(40, 50ms)
    printed = Reports(since.output())
    seed = printed.of("ann").only("started").at("seed").int()
    expect seed != printed.of("bob").only("started").at("seed").int()

    send_sigterm()
    start_relay(Seed(seed), "--pairs 20")
    var again = Devices.join("again")
    expect again.play_session(40, 50ms) == delays
  })
}

// A device that could try every seed would know each pair's delayed trial after the first few.
test "fresh seeds are drawn from the whole range" {
  with_relay(seed: none, () => {
    since = checkpoint()
    for i in 0..64 { _ = Devices.join("s{i}") }
    wait_for_reports()
    printed = Reports(since.output())
    seeds = List.filled_by(64, i => printed.of("s{i}").only("started").at("seed").int())
    for bit in 0..53 {
      expect 0 < seeds.count(seed => ((seed >> bit) & 1) == 1) < 64
    }
  })
}

test "a session waits through a break, and goes on with new devices where it left off" {
  with_relay(() => {
    _ = Devices.after_one_answer("ann")
    wait(9m)
    _ = Devices.join("bob")
    var ann = Devices.join("ann")
    expect ann.play(4) == [0ms, 400ms]
  })
}

// The old sensor's last touch was number 2.
test "a new sensor may start from any number" {
  first_number = each(0, 1, 2, 3, 1000)
  with_relay(() => {
    _ = Devices.after_one_answer("ann")
    wait(1m)
    var ann = Devices { ..Devices.join("ann"), touch_number: first_number - 1 }
    expect ann.play(4) == [0ms, 400ms] and ann.button.next() == "ask 4\n"
  })
}

test "a session that's deserted for ten minutes is abandoned, and its name starts afresh" {
  with_relay(() => {
    since = checkpoint()
    _ = Devices.after_one_answer("ann")
    wait(10m)
    wait(1s)
    expect Reports(since.output()).of("ann").only("abandoned").at("answers").int() == 1
    var ann = Devices.join("ann")
    expect ann.play(1) == [0ms, 5ms]
  })
}

test "a shutdown reports the sessions that it cuts short, with no threshold" {
  with_relay(() => {
    _ = Devices.after_one_answer("ann")
    expect Device.new().ask("join bob sensor") == "joined\n"
    wait_for_reports()
    since = checkpoint()
    send_sigterm()
    expect since.output().lines() == [`{"event":"abandoned","session":"ann","answers":1}`]
  })
}

test "a session that began is reported as abandoned even if it has no answers" {
  with_relay(() => {
    _ = Devices.join("ann")
    wait_for_reports()
    since = checkpoint()
    send_sigterm()
    expect since.output().lines() == [`{"event":"abandoned","session":"ann","answers":0}`]
  })
}

test "a finished session takes no more answers, and is forgotten with no further line" {
  with_relay(() => {
    var ann = Devices.join("ann")
    _ = ann.play_session(80, 50ms)
    since = checkpoint()
    expect ann.button.ask("answer 80 1") == ""
    expect ann.button.ask("join ann button") == "joined\n" and ann.button.next() == "done\n"
    wait(601s)
    expect since.output() == ""
    expect Devices.join("ann").button.next() == "ready 1\n"
  })
}

test "a finished session is kept through ten minutes of silence, and isn't played again" {
  (silence, cue): (Duration, Text) = each((5500ms, "done\n"), (590s, "done\n"), (610s, "ready 1\n"))
  with_relay(() => {
    var ann = Devices.join("ann")
    _ = ann.play_session(80, 50ms)
    since = checkpoint()
    wait(silence)
    expect ann.sensor.ask("join ann sensor") == "joined\n"
    expect ann.feedback.ask("join ann feedback") == "joined\n"
    expect ann.current_cue() == cue and ann.current_cue() == cue
    wait_for_reports()
    expect (since.output() == "") == (cue == "done\n")
  })
}

test "finished sessions don't count toward the 64" {
  with_relay(seed: none, options: "--pairs 20", () => {
    finished = tasks.map_index(64, i => {
      var devices = Devices.join("f{i}")
      _ = devices.play_session(40, 50ms)
      devices
    })

    others = List.filled_by(64, i => Devices.join("s{i}"))
    late = Device.new()
    expect late.ask("join ann sensor") == "refused full\n"
    expect finished.all(devices => devices.current_cue() == "done\n") and others.size == 64
  })
}
