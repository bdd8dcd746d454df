// All of the sessions, and the routing of datagrams between them and their devices.
import net
import ./protocol { JoinReply, Role }
import ./seats { Seats }

const max_sessions = 64

pub data Datagram { device: net.Peer, bytes: List<u8> }

// What the relay wants done, which main does after each call.
pub data Output { datagrams: List<Datagram> = [] }

fn Output.send(edit self, device: net.Peer, bytes: [u8]) {
  @datagrams.push(Datagram { device, bytes })
}

pub type Relay { benches: Map<Text, Seats> = Map() }

pub fn Relay.new() -> Relay { Relay {} }

pub fn Relay.receive(
  edit self,
  datagram: Datagram,
  arrived_at: MonotonicTime,
  edit output: Output,
) {
  match protocol.parse(datagram.bytes) else return {
    :join(name, role) => {
      reply = @join(name, role, datagram.device, arrived_at)
      output.send(datagram.device, reply.text)
    }
  }
}

fn Relay.join(edit self, name: Str, role: Role, device: net.Peer, now: MonotonicTime) -> JoinReply {
  @benches.retain((_, seats) => seats.is_anyone_present(now))
  if not @benches.has(name) and @benches.size >= max_sessions { return :too_many_sessions }
  if not @benches.get_or_insert(name, Seats.new()).sit(role, device, now) { return :seat_taken }

  // Only a join names its session, so a device can play a role in just one at a time.
  for other_name, edit other in @benches {
    if other_name != name { other.vacate(role, device) }
  }

  :joined
}
