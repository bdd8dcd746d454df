// How the relay copes with its socket, and with a signal. The tests in scenes/ have the rest.
import server/scenarios { checkpoint, send_sigterm }
import ./scenes/helpers/devices { send }
import ./scenes/helpers/launch { exit_code_of, with_relay, without_relay }

with scenarios

// Some systems report a datagram that couldn't be delivered as an error from the next receive.
test "a device that has gone doesn't stop the relay" {
  Datagrams.receive.answer_next(:failed(each(:refused, :unreachable, :reset)))
  with_relay(() => { expect send("sensor", "join ann sensor") == "joined\n" })
}

test "a socket that fails ends the relay" {
  Datagrams.receive.answer_next(:failed(:closed))
  without_relay(() => { expect exit_code_of("") == 1 })
}

test "a shutdown is prompt" {
  with_relay(() => {
    expect send("sensor", "join ann sensor") == "joined\n"
    since = checkpoint()
    send_sigterm()
    expect since.exit_codes() == [0] and checkpoint().at - since.at < 1000
  })
}
