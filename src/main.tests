// These tests run the real main on a simulated network and clock.
import tasks
import server/scenarios { checkpoint, send_sigterm, udp_connect_to, wait, write_bytes }

with scenarios

fn with_server(scenario: fn()) {
  scenarios.run(main, settings: ["--listen", "127.0.0.1:8090"], scenario)
}

// Sends a datagram from the named device, unless it's empty, and returns the next that it gets.
fn send(device: Str, text: Str, limit: Duration = 10ms) -> Text {
  udp_connect_to(device, 8090)
  write_bytes(device, text, limit).bytes().utf8_lossy()
}

test "a seat stays with its device until that has been silent for five seconds" {
  with_server(() => {
    expect send("first", "join ann sensor") == "joined\n"
    wait(4s)
    expect send("first", "join ann sensor") == "joined\n"
    wait(4s)
    expect send("second", "join ann sensor") == "refused taken\n"
    expect send("second", "join ann feedback") == "joined\n"
    wait(1s)
    expect send("second", "join ann sensor") == "joined\n"
    expect send("first", "join ann sensor") == "refused taken\n"
  })
}

test "a device that joins another session gives up its old seat" {
  with_server(() => {
    expect send("first", "join ann sensor") == "joined\n"
    expect send("first", "join bob sensor") == "joined\n"
    expect send("second", "join ann sensor") == "joined\n"
    expect send("second", "join bob sensor") == "refused taken\n"
  })
}

test "of the devices that want one seat at once, just one gets it" {
  with_server(() => {
    replies = simulate(only: [], () => tasks.map_index(3, i => send("d{i}", "join ann sensor", 1s)))
    expect replies.sorted() == ["joined\n", "refused taken\n", "refused taken\n"]
  })
}

test "there is room for 64 sessions, and one that's deserted makes way" {
  with_server(() => {
    for i in 0..64 { expect send("d{i}", "join s{i} sensor") == "joined\n" }
    expect send("late", "join ann sensor") == "refused full\n"
    expect send("late", "join s0 feedback") == "joined\n"
    wait(5s)
    expect send("late", "join ann sensor") == "joined\n"
  })
}

test "a datagram that isn't a message gets no reply" {
  with_server(() => {
    expect send("stranger", each("joined\n", "refused full\n", "join", "\0\0")) == ""
  })
}

test "a shutdown is prompt" {
  with_server(() => {
    expect send("sensor", "join ann sensor") == "joined\n"
    since = checkpoint()
    send_sigterm()
    expect since.exit_codes() == [0] and checkpoint().at - since.at < 1000
  })
}
