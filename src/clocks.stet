// Waiting for a time, and telling when a datagram arrived.
import clock { Timer }
import sockets

// This uses Timer, since other waits may be rounded up by a millisecond.
pub fn sleep_until(time: MonotonicTime?) {
  _ = Timer.sleep(if time is some(end) { max(end - Clock.monotonic(), 0s) } else { forever })
}

// Without the kernel's timestamp, a touch that sat in the socket while the relay was stalled would
// seem to be on time.
pub fn arrival_time(header: sockets.Received) -> MonotonicTime {
  stamp = header.time else return Clock.monotonic()

  // A stall between its readings of the two clocks makes one try too early.
  max(to_monotonic(stamp), max(to_monotonic(stamp), to_monotonic(stamp)))
}

// The stamp is from the wall clock, which may just have been set back.
fn to_monotonic(stamp: Moment) -> MonotonicTime {
  now = Clock.monotonic()
  now - max(Clock.now() - stamp, 0s)
}
