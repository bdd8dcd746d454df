// A UDP relay that finds the smallest delay between a touch and its feedback that a volunteer can
// notice. This file has all of its contact with the network and the clock.
must not panic

import cli
import clock { Timer }
import json
import net
import serving
import sockets { Datagrams }
import tasks
import ./bench { Bench, Incoming, Output }
import ./experiment { Seed }
import ./plan { Delay, PairCount, Plan }
import ./relay { Relay }

// Every datagram comes from one of these two, whose claims say all that they send.
claim never uses Output.send except [Relay.receive, Bench.advance]
claim never uses network except [net.listen_udp, Datagrams.set_option, Datagrams.receive, carry_out]

// Other ways to print can lose a line without saying so.
claim never uses Console.print except [Stdout.write_unbuffered, cli.read]

// The relay is given just what the operator chose.
claim before Relay.new(plan, seed) {
  any cli.read<Options>(_, _, _, _, _) returned options {
    seed == options.seed
      and plan.min_delay == options.min_delay
      and plan.max_delay == options.max_delay
      and plan.tolerance == options.tolerance
      and plan.pairs == options.pairs
      and plan.trial_time == options.trial_time
      and plan.gap == options.gap
  }
}

// The relay reads even a datagram that's too long to be a message. A socket that was left to drop a
// run of them would seem to be empty.
const max_udp_size = 65_535

// Finds the smallest delay between a touch and its feedback that a volunteer can notice.
data Options is cli.Cli {
  listen: net.Address,         // where the devices dial in
  seed: Seed?,                 // for every session; without it, each gets a fresh one
  min_delay: Delay = 5ms,      // the shortest delay to add
  max_delay: Delay = 400ms,    // the longest delay to add
  tolerance: Delay = 4ms,      // how far past its target a measured delay may be
  pairs: PairCount = 40,       // how many pairs each of the two staircases gets
  trial_time: Delay = 1500ms,  // how long a trial takes touches
  gap: Delay = 300ms,          // how long a rest lasts
}
  where min_delay < max_delay, "--min-delay must be less than --max-delay",
    tolerance < min_delay, "--tolerance must be less than --min-delay"

fn Options.plan(self) -> Plan {
  Plan {
    min_delay: @min_delay,
    max_delay: @max_delay,
    tolerance: @tolerance,
    pairs: @pairs,
    trial_time: @trial_time,
    gap: @gap,
  }
}

// This uses Timer, since other waits may be rounded up by a millisecond.
fn sleep_until(time: MonotonicTime?) {
  _ = Timer.sleep(if time is some(end) { max(end - Clock.monotonic(), 0s) } else { forever })
}

// Without the kernel's timestamp, a touch that sat in the socket while the relay was stalled would
// seem to be on time.
fn arrival_time(header: sockets.Received) -> MonotonicTime {
  stamp = header.time else return Clock.monotonic()

  // A stall between its readings of the two clocks makes one try too early.
  max(to_monotonic(stamp), max(to_monotonic(stamp), to_monotonic(stamp)))
}

// The stamp is from the wall clock, which may just have been set back.
fn to_monotonic(stamp: Moment) -> MonotonicTime {
  now = Clock.monotonic()
  now - max(Clock.now() - stamp, 0s)
}

// Returns none if the socket is still empty at `limit`, or the task is canceled.
fn next_datagram(socket: net.Socket, limit: MonotonicTime?) -> Incoming? {
  loop {
    var bytes = List<u8>()
    (received, _) = tasks.race(
      () => Datagrams.receive(socket, edit bytes, max_udp_size),
      () => sleep_until(limit),
    )
    match received {
      :ok(header) => return Incoming {
        device: header.sender,
        bytes,
        arrived_at: arrival_time(header),
      }
      :timed_out | :canceled => return none
      :failed(:refused | :unreachable | :reset) => {}
      :failed(_) | :malformed => fail SocketFailed {}
    }
  }
}

// Waits for a datagram or the relay's next event, and returns the time at which it woke. It gives
// the relay every datagram that had arrived by then, of which there may be many after a stall.
fn catch_up(socket: net.Socket, edit relay: Relay, edit output: Output) -> MonotonicTime {
  if next_datagram(socket, relay.next_event()) is some(datagram) {
    relay.receive(datagram, edit output)
  }

  now = Clock.monotonic()
  while next_datagram(socket, now) is some(datagram) {
    relay.receive(datagram, edit output)
    if datagram.arrived_at >= now { break }
  }

  now
}

// Returns when it's canceled, or if the socket fails.
fn serve(socket: net.Socket, edit relay: Relay) {
  claim before Relay.receive(_, datagram, _) {
    last arrival_time(header) returned arrived_at
      and datagram.arrived_at == arrived_at
      and datagram.device == header.sender
  }

  // No deadline passes while a datagram that beat it may still be waiting in the socket.
  claim before Relay.advance(_, now, _) {
    last Datagrams.receive returned received and match received {
      :ok(header) => last arrival_time(header) returned arrived_at and arrived_at >= now
      else => received is :timed_out | :canceled
    }
  }

  while not tasks.is_canceled() {
    var output = Output.new()
    now = catch_up(socket, edit relay, edit output) catch _ { return carry_out(socket, output) }
    relay.advance(now, edit output)
    carry_out(socket, output)
  }
}

fn carry_out(socket: net.Socket, output: Output) {
  // It sends just what it's given, once and in order.
  claim Udp.reply.calls.map(call => (call.args.to, call.args.bytes))
    == output.datagrams.map(datagram => (datagram.device, datagram.bytes))

  // A datagram that can't be sent is no different from one that the network loses.
  for datagram in output.datagrams { _ = Udp.reply(socket, datagram.device, datagram.bytes) }
  for report in output.reports { Console.print(json.encode(report)) }
}

data SocketFailed {}

SocketFailed is Shown {
  fn text(self) -> LogLine { "the socket failed" }
}

// The exit code is 2 for a bad option, 101 if reports were lost, and 1 for any other failure.
fn main() {
  options = cli.read<Options>("delay-relay")
  _serving = serving.begin()
  socket = net.listen_udp(options.listen.host, options.listen.port)
  if Datagrams.set_option(socket, :timestamps, :on) is not :done {
    Log.line("this system doesn't timestamp datagrams, so time spent in the socket isn't measured")
  }

  Log.line("listening on {options.listen}")
  var relay = Relay.new(options.plan(), options.seed)
  was_told_to_stop = tasks.cancel_when(
    () => {
      serve(socket, edit relay)
      tasks.is_canceled()
    },
    () => { _ = Signal.wait_for_term() },
  )

  var output = Output.new()
  relay.close(edit output)
  carry_out(socket, output)
  if not was_told_to_stop { fail SocketFailed {} }
}
