// How the relay copes with its socket and its clocks. The tests in scenes/ have the other subjects.
import server/scenarios { checkpoint, send_sigterm }
import ./helpers { at }
import ./scenes/helpers/devices { new_peers, send }
import ./scenes/helpers/launch { exit_code_of, with_relay, without_relay }

with scenarios

// Some systems report a datagram that couldn't be delivered as an error from the next receive.
test "a device that has gone doesn't stop the relay" {
  Datagrams.receive.answer_next(:failed(each(:refused, :unreachable, :reset)))
  with_relay(() => { expect send("sensor", "join ann sensor") == "joined\n" })
}

test "a socket that fails ends the relay" {
  Datagrams.receive.answer_next(:failed(:closed))
  without_relay(() => { expect exit_code_of("") == 1 })
}

test "a shutdown is prompt" {
  with_relay(() => {
    expect send("sensor", "join ann sensor") == "joined\n"
    since = checkpoint()
    send_sigterm()
    expect since.exit_codes() == [0] and checkpoint().at - since.at < 1000
  })
}

test "a datagram arrived when the kernel stamped it, but not in the future" {
  without_relay(() => {
    peer = new_peers(1)[0]
    header = sockets.Received { size: 0, sender: peer, sent_to: peer }
    now = Clock.monotonic()
    expect arrival_time(sockets.Received { ..header, time: Clock.now() - 30ms }) == now - 30ms
    expect arrival_time(sockets.Received { ..header, time: Clock.now() + 1h }) == now
    expect arrival_time(header) == now
  })
}

// The clocks of a relay that's stalled just before some of its readings of them.
type StallingClock { stalls: Deque<Duration>, elapsed: Duration = 0s }

StallingClock is Clock {
  fn now(edit self) -> Moment { Moment.from_ms(0) + @tick() }
  fn monotonic(edit self) -> MonotonicTime { at(@tick()) }
  fn monotonic_micros(edit self) -> Int { @tick().micros() }
}

fn StallingClock.tick(edit self) -> Duration {
  @elapsed += @stalls.pop_front() else 0s
  @elapsed
}

// How much later a datagram seems to have arrived than it did.
fn arrival_error(stalls: [Duration]) -> Duration {
  peer = new_peers(1)[0]
  header = sockets.Received { size: 0, sender: peer, sent_to: peer, time: Moment.from_ms(0) }
  with Clock = StallingClock { stalls: Deque.of(stalls) } { arrival_time(header) - at(0s) }
}

test "a stall between the readings of the two clocks doesn't hide a touch's wait" {
  without_relay(() => { expect arrival_error([0s, 300ms]) == 0s })
}

test "no two stalls, wherever they fall, change when a datagram seems to have arrived" (
  first_micros: u32,
  second_micros: u32,
) {
  var stalls = List.filled(8, 0s)
  stalls[each(0..8)] += 1us * first_micros
  stalls[each(0..8)] += 1us * second_micros
  without_relay(() => { expect arrival_error(stalls) == 0s })
}
