import server/scenarios
import ./helpers { at }
import ./scenes/helpers/devices { new_peers }
import ./scenes/helpers/launch { without_relay }

with scenarios

test "a datagram arrived when the kernel stamped it, but not in the future" {
  without_relay(() => {
    peer = new_peers(1)[0]
    header = sockets.Received { size: 0, sender: peer, sent_to: peer }
    now = Clock.monotonic()
    expect arrival_time(sockets.Received { ..header, time: Clock.now() - 30ms }) == now - 30ms
    expect arrival_time(sockets.Received { ..header, time: Clock.now() + 1h }) == now
    expect arrival_time(header) == now
  })
}

// The clocks of a relay that's stalled just before some of its readings of them.
type StallingClock { stalls: Deque<Duration>, elapsed: Duration = 0s }

StallingClock is Clock {
  fn now(edit self) -> Moment { Moment.from_ms(0) + @tick() }
  fn monotonic(edit self) -> MonotonicTime { at(@tick()) }
  fn monotonic_micros(edit self) -> Int { @tick().micros() }
}

fn StallingClock.tick(edit self) -> Duration {
  @elapsed += @stalls.pop_front() else 0s
  @elapsed
}

// How much later a datagram seems to have arrived than it did.
fn arrival_error(stalls: [Duration]) -> Duration {
  peer = new_peers(1)[0]
  header = sockets.Received { size: 0, sender: peer, sent_to: peer, time: Moment.from_ms(0) }
  with Clock = StallingClock { stalls: Deque.of(stalls) } { arrival_time(header) - at(0s) }
}

test "a stall between the readings of the two clocks doesn't hide a touch's wait" {
  without_relay(() => { expect arrival_error([0s, 300ms]) == 0s })
}

test "no two stalls, wherever they fall, change when a datagram seems to have arrived" (
  first_micros: u32,
  second_micros: u32,
) {
  var stalls = List.filled(8, 0s)
  stalls[each(0..8)] += 1us * first_micros
  stalls[each(0..8)] += 1us * second_micros
  without_relay(() => { expect arrival_error(stalls) == 0s })
}
