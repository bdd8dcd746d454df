// A UDP relay that finds the smallest delay between a touch and its feedback that a volunteer can
// notice. This file has all of its contact with the network and the clock.
import cli
import net
import serving
import tasks
import ./protocol
import ./relay { Datagram, Output, Relay }

// Finds the smallest delay between a touch and its feedback that a volunteer can notice.
data Options is cli.Cli {
  listen: net.Address,  // where the devices dial in
}

// Returns when it's canceled, or if the socket fails.
fn serve(socket: net.Socket) {
  var relay = Relay.new()
  loop {
    var bytes = List<u8>(), output = Output {}
    match Udp.receive(socket, edit bytes, protocol.max_datagram_size) {
      :ok(_, device) => relay.receive(Datagram { device, bytes }, Clock.monotonic(), edit output)
      :refused | :timed_out => {}
      :closed | :canceled | :malformed => return
    }

    // A datagram that can't be sent is no different from one that the network loses.
    for datagram in output.datagrams { _ = Udp.reply(socket, datagram.device, datagram.bytes) }
  }
}

data SocketFailed {}

SocketFailed is Shown {
  fn text(self) -> LogLine { "the socket failed" }
}

// The exit code is 2 for a bad option, and 1 for any other failure.
fn main() {
  options = cli.read<Options>("delay-relay")
  _serving = serving.begin()
  socket = net.listen_udp(options.listen.host, options.listen.port)
  Log.line("listening on {options.listen}")
  tasks.cancel_when(
    () => {
      serve(socket)
      if not tasks.is_canceled() { fail SocketFailed {} }
    },
    () => { _ = Signal.wait_for_term() },
  )
}
