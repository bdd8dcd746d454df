// Joins and seats, and which datagrams the relay heeds.
import tasks
import server/scenarios { wait }
import ./helpers/devices { Device, Devices, send }
import ./helpers/launch { with_relay }

with scenarios

test "a seat stays with its device until that has been silent for five seconds" {
  with_relay(() => {
    expect send("first", "join ann sensor") == "joined\n"
    wait(4s)
    expect send("first", "join ann sensor") == "joined\n"
    wait(4s)
    expect send("second", "join ann sensor") == "refused taken\n"
    expect send("second", "join ann feedback") == "joined\n"
    wait(1s)
    expect send("second", "join ann sensor") == "joined\n"
    expect send("first", "join ann sensor") == "refused taken\n"
  })
}

test "a device that joins another session gives up its old seat" {
  with_relay(() => {
    expect send("first", "join ann sensor") == "joined\n"
    expect send("first", "join bob sensor") == "joined\n"
    expect send("second", "join ann sensor") == "joined\n"
    expect send("second", "join bob sensor") == "refused taken\n"
  })
}

test "of the devices that want one seat at once, just one gets it" {
  with_relay(() => {
    replies = simulate(only: [], () => tasks.map_index(3, i => send("d{i}", "join ann sensor", 1s)))
    expect replies.sorted() == ["joined\n", "refused taken\n", "refused taken\n"]
  })
}

test "there is room for 64 sessions, and one that's deserted makes way" {
  with_relay(() => {
    for i in 0..64 { expect send("d{i}", "join s{i} sensor") == "joined\n" }
    expect send("late", "join ann sensor") == "refused full\n"
    expect send("late", "join s0 feedback") == "joined\n"
    wait(5s)
    expect send("late", "join ann sensor") == "joined\n"
  })
}

test "the button is told to wait until all three devices are there" {
  with_relay(() => {
    (button, sensor, feedback) = (Device.new(), Device.new(), Device.new())
    expect button.ask("join ann button") == "joined\n" and button.next() == "wait\n"
    expect sensor.ask("join ann sensor") == "joined\n" and button.next() == ""
    expect feedback.ask("join ann feedback") == "joined\n" and button.next() == "ready 1\n"
  })
}

test "a stranger, or a device in another role or session, can't touch, confirm or answer" {
  with_relay(() => {
    var ann = Devices.join("ann")
    (stranger, bob) = (Device.new(), Devices.join("bob"))
    expect ann.button.next() == "ready 1\n" and ann.button.next() == "trial 1 1\n"
    stranger.tell("touch 1")
    bob.sensor.tell("touch 1")
    ann.button.tell("touch 1")
    expect ann.feedback.next(500ms) == ""

    // If any of these confirmations counted, the pair wouldn't be repeated.
    ann.sensor.tell("touch 0")
    expect ann.feedback.next() == "touch 0"
    stranger.tell("got 0")
    bob.feedback.tell("got 0")
    ann.sensor.tell("got 0")
    expect ann.button.next() == "rest 1 1\n" and ann.button.next() == "trial 1 2\n"
    expect ann.tap() == 5ms and ann.button.ask("join ann button") == "joined\n"
    expect ann.feedback.ask("join ann feedback") == "joined\n"
    expect ann.button.next() == "trial 1 2\n" and ann.button.next() == "rest 1 2\n"

    expect ann.play(2) == [0ms, 5ms] and ann.button.next() == "ask 2\n"
    stranger.tell("answer 2 1")
    bob.button.tell("answer 2 1")
    ann.sensor.tell("answer 2 1")
    expect ann.button.next() == "" and stranger.next() == ""
  })
}

test "a datagram may have 512 bytes, and no more" {
  with_relay(() => {
    expect send("sensor", "join ann sensor".pad_end(513)) == ""
    expect send("sensor", "join ann sensor".pad_end(512)) == "joined\n"
  })
}

test "a datagram that isn't a message gets no reply" {
  with_relay(() => {
    expect send("stranger", each("joined\n", "refused full\n", "join", "\0\0")) == ""
  })
}
