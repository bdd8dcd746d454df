// All of the sessions, and the routing of datagrams to them.
import net
import ./bench { Bench, Incoming, Output }
import ./experiment { Seed, seed_count }
import ./plan { Plan }
import ./protocol { JoinReply, Role }
import ./session { Session }

const max_sessions = 64

pub type Relay { plan: Plan, seed: Seed?, benches: Map<Text, Bench> = Map() }

// Without a seed, each session gets a fresh one.
pub fn Relay.new(plan: Plan, seed: Seed?) -> Relay { Relay { plan, seed } }

pub fn Relay.receive(edit self, datagram: Incoming, now: MonotonicTime, edit output: Output) {
  match protocol.parse(datagram.bytes) else return {
    :join(name, role) => {
      reply = @join(name, role, datagram.device, now)
      output.send(datagram.device, reply.text.bytes)
    }
    :act(action) => for _, edit bench in @benches { bench.act(action, datagram, now, edit output) }
  }
}

fn Relay.join(edit self, name: Str, role: Role, device: net.Peer, now: MonotonicTime) -> JoinReply {
  if not @benches.has(name) and @benches.size >= max_sessions { return :too_many_sessions }
  edit bench = @benches.get_or_insert_by(name, () => {
    Bench.new(name, Session.new(@plan, @seed else Random.below(seed_count), now), now)
  })

  if not bench.join(role, device, now) { return :seat_taken }

  // Only a join names its session, so a device can play a role in just one at a time.
  for other_name, edit other in @benches {
    if other_name != name { other.vacate(role, device) }
  }

  :joined
}

// Does whatever is due. Call it after each `receive`, and at `next_event`.
pub fn Relay.advance(edit self, now: MonotonicTime, edit output: Output) {
  for _, edit bench in @benches {
    if now < bench.expiry() { bench.advance(now, edit output) } else { bench.close(edit output) }
  }

  @benches.retain((_, bench) => now < bench.expiry())
}

pub fn Relay.next_event(self) -> MonotonicTime? {
  @benches.map((_, bench) => bench.next_event()).min()
}

pub fn Relay.close(self, edit output: Output) {
  for _, bench in @benches { bench.close(edit output) }
}
