// A UDP relay that finds the smallest delay between a touch and its feedback that a volunteer can
// notice. This file has its main loop, and the claims about all that it sends and writes.
must not panic

import cli
import io
import net
import serving
import sockets { Datagrams }
import tasks
import ./bench { Bench }
import ./clocks { arrival_time }
import ./options { Options }
import ./output { Output }
import ./relay { Relay }
import ./report
import ./results { ResultsLost, shutdown_patience, write_report }
import ./udp { SocketFailed, next_datagram, send_all }

// Every datagram comes from one of these two, whose claims say all that they send.
claim never uses Output.send except [Relay.receive, Bench.advance]
claim never uses network except [net.listen_udp, Datagrams.set_option, Datagrams.receive, send_all]

// Nothing is added on the way to the socket.
claim before send_all(_, datagrams) {
  last Output.take_datagrams(_) returned taken and datagrams == taken
}

// Other ways to print can lose a line without saying so.
claim never uses Console.print except [Stdout.write_unbuffered, cli.read]

// A file is only ever added to, so no line in it is erased or overwritten.
claim never uses files except [io.append_lines, io.read]

// A miss is reported only as its pair ends.
claim never uses report.missed except [Bench.advance]

// A report is forgotten only once it's written.
claim never uses Output.mark_written except [write_report]
claim before Output.new() { Output.new never called }

// Each line goes where the operator chose.
claim before results.write_line(_, file) {
  any cli.read<Options>(_, _, _, _, _) returned options { file == options.results }
}

// The relay is given just what the operator chose.
claim before Relay.new(plan, seed) {
  any cli.read<Options>(_, _, _, _, _) returned options {
    seed == options.seed
      and plan.min_delay == options.min_delay
      and plan.max_delay == options.max_delay
      and plan.tolerance == options.tolerance
      and plan.pairs == options.pairs
      and plan.trial_time == options.trial_time
      and plan.gap == options.gap
      and plan.max_link == options.max_link
  }
}

// Waits for a datagram, which it gives to the relay, or for the relay's next event.
fn wait_for_event(socket: net.Socket, edit relay: Relay, edit output: Output) {
  if next_datagram(socket, relay.next_event()) is some(datagram) {
    relay.receive(datagram, edit output)
  }
}

// Gives the relay every datagram that has arrived by now, of which there may be many after a stall.
// Then it does whatever is due.
fn catch_up(socket: net.Socket, edit relay: Relay, edit output: Output) {
  // After a cancel, the socket would seem to be empty and nothing could be sent.
  tasks.uncanceled(forever, () => {
    now = Clock.monotonic()
    while next_datagram(socket, now) is some(datagram) {
      relay.receive(datagram, edit output)
      if datagram.arrived_at >= now { break }
    }

    relay.advance(now, edit output)
    send_all(socket, output.take_datagrams())
  })
}

// Runs the sessions until it's canceled, and leaves their reports in `output`.
fn run_sessions(socket: net.Socket, edit relay: Relay, edit output: Output) {
  while not tasks.is_canceled() {
    wait_for_event(socket, edit relay, edit output)
    catch_up(socket, edit relay, edit output)
  }
}

// Runs the sessions and writes their reports. Returns when it's canceled, or if the socket fails.
fn serve(socket: net.Socket, file: cli.File?, edit relay: Relay, edit output: Output) {
  claim before Relay.receive(_, datagram, _) {
    last arrival_time(header) returned arrived_at
      and datagram.arrived_at == arrived_at
      and datagram.device == header.sender
  }

  // No deadline passes while a datagram that beat it may still be waiting in the socket.
  claim before Relay.advance(_, now, _) {
    last Datagrams.receive returned received and match received {
      :ok(header) => last arrival_time(header) returned arrived_at and arrived_at >= now
      else => received is :timed_out | :canceled
    }
  }

  while not tasks.is_canceled() {
    if output.reports.is_empty() {
      wait_for_event(socket, edit relay, edit output) catch _ { return }
    } else {
      // The sessions go on while the reader is slow.
      is_written = write_report(edit output, file, (edit pending) => {
        run_sessions(socket, edit relay, edit pending) catch _ {}
      })

      if not is_written { return }
    }

    catch_up(socket, edit relay, edit output) catch _ { return }
  }
}

// Serves until it's told to stop, and then reports the sessions that it cut short. It fails as soon
// as a line is lost.
fn run(socket: net.Socket, file: cli.File?, edit relay: Relay) {
  claim if succeeds { write_report never failed }

  var output = Output.new()
  was_told_to_stop = tasks.cancel_when(
    () => {
      serve(socket, file, edit relay, edit output)
      tasks.is_canceled()
    },
    () => { _ = Signal.wait_for_term() },
  )

  relay.close(edit output)
  send_all(socket, output.take_datagrams())
  while not output.reports.is_empty() {
    is_written = write_report(edit output, file, (edit _) => { _ = tasks.sleep(shutdown_patience) })
    if not is_written { fail ResultsLost.unfinished }
  }

  if not was_told_to_stop { fail SocketFailed {} }
}

// The exit code is 2 for a bad option, 101 if reports were lost, and 1 for any other failure.
fn main() -> u8 {
  options = cli.read<Options>("delay-relay")
  _serving = serving.begin()
  if options.results is some(file) {
    results.prepare(file.path()) catch e { return io.report(2, "--results can't be written: {e}") }
  }

  socket = udp.listen(options.listen)
  Log.line("listening on {options.listen}")
  var relay = Relay.new(options.plan(), options.seed)
  run(socket, options.results, edit relay) catch ResultsLost(e) {
    Log.line(e.explain(options.results))
    return 101
  }

  0
}
