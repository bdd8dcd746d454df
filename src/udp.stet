// The relay's one socket.
import net
import sockets { Datagrams }
import tasks
import ./bench { Incoming }
import ./clocks { arrival_time, sleep_until }
import ./output { Outgoing }

// The relay reads even a datagram that's too long to be a message. A socket that was left to drop a
// run of them would seem to be empty.
const max_udp_size = 65_535

pub data SocketFailed {}

pub SocketFailed is Shown {
  fn text(self) -> LogLine { "the socket failed" }
}

pub fn listen(address: net.Address) -> net.Socket {
  socket = net.listen_udp(address.host, address.port)
  if Datagrams.set_option(socket, :timestamps, :on) is not :done {
    Log.line("this system doesn't timestamp datagrams, so time spent in the socket isn't measured")
  }

  socket
}

// Returns none if the socket is still empty at `limit`, or the task is canceled.
pub fn next_datagram(socket: net.Socket, limit: MonotonicTime?) -> Incoming? {
  loop {
    var bytes = List<u8>()
    (received, _) = tasks.race(
      () => Datagrams.receive(socket, edit bytes, max_udp_size),
      () => sleep_until(limit),
    )
    match received {
      :ok(header) => return Incoming {
        device: header.sender,
        bytes,
        arrived_at: arrival_time(header),
      }
      :timed_out | :canceled => return none
      :failed(:refused | :unreachable | :reset) => {}
      :failed(_) | :malformed => fail SocketFailed {}
    }
  }
}

pub fn send_all(socket: net.Socket, datagrams: [Outgoing]) {
  // It sends just what it's given, once and in order.
  claim Udp.reply.calls.map(call => (call.args.to, call.args.bytes))
    == datagrams.map(datagram => (datagram.device, datagram.bytes))

  // A datagram that can't be sent is no different from one that the network loses.
  for datagram in datagrams { _ = Udp.reply(socket, datagram.device, datagram.bytes) }
}
