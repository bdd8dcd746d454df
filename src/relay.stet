// All of the sessions, and the routing of datagrams to them.
import net
import ./bench { Bench, Incoming }
import ./check { Check }
import ./experiment { Seed, seed_count }
import ./output { Outgoing, Output }
import ./plan { Plan }
import ./protocol { JoinReply, Role }
import ./seats { Seats }
import ./session { Session }
import ./trial { Trial }

const max_sessions = 64  // not counting those that have finished

pub type Relay { plan: Plan, seed: Seed?, benches: Map<Text, Bench> = Map() }
  // Every session follows the operator's plan, with its limits and its tolerance, and any seed.
  claim every _, bench in @benches {
    bench.plan() == @plan and (@seed is none or bench.seed() == @seed)
  }

  // A device plays each role in at most one session, so what it sends can't count in two.
  claim every name, bench in @benches {
    every other_name, other in @benches {
      every role: Role {
        name == other_name or bench.holder(role) is none or bench.holder(role) != other.holder(role)
      }
    }
  }

  claim every method { @plan == old @plan and @seed == old @seed }

// Without a seed, each session gets a fresh one.
pub fn Relay.new(plan: Plan, seed: Seed?) -> Relay {
  claim result.plan == plan and result.seed == seed

  Relay { plan, seed }
}

pub fn Relay.receive(edit self, datagram: Incoming, edit output: Output) {
  // A join gets one reply, which goes to its sender. Nothing else gets any.
  claim if protocol.parse(datagram.bytes) is some(:join(name, role)) {
    reply = (old self).reply_to_join(name, role, datagram.device, datagram.arrived_at)
    output.datagrams
      == (old output).datagrams + [Outgoing { device: datagram.device, bytes: reply.text.bytes }]
  } else {
    output.datagrams == (old output).datagrams
  }

  // No datagram changes a session in which its sender had no seat, unless it gets one by that.
  claim every name, was in old @benches {
    @benches.get(name) is some(bench)
      and (identical(bench, was) or any role: Role {
        was.holder(role) == datagram.device or bench.holder(role) == datagram.device
      })
  }

  // A bench is given just what the datagram says, and its claims say what it does with that.
  claim never uses Trial.hold except [Bench.act]
  claim never uses Trial.confirm except [Bench.act]
  claim never uses Check.pong except [Bench.act]
  claim never uses Session.answer except [Bench.act]
  claim before Bench.act(_, action, given, _) {
    protocol.parse(datagram.bytes) == :act(action) and given == datagram
  }

  // A join is timed by when it arrived, however long it then waited to be read.
  claim before Seats.sit(_, _, _, time) { time == datagram.arrived_at } except [Bench.act]

  match protocol.parse(datagram.bytes) else return {
    :join(name, role) => {
      reply = @join(name, role, datagram.device, datagram.arrived_at)
      output.send(datagram.device, reply.text.bytes)
    }
    :act(action) => for _, edit bench in @benches { bench.act(action, datagram, edit output) }
  }
}

// This depends on just the seats and the number of unfinished sessions.
spec fn Relay.reply_to_join(
  self,
  name: Str,
  role: Role,
  device: net.Peer,
  now: MonotonicTime,
) -> JoinReply {
  match @benches.get(name) {
    some(bench) => if bench.has_room_for(role, device, now) { :joined } else { :seat_taken }
    none => if @unfinished_count() < 64 { :joined } else { :too_many_sessions }
  }
}

fn Relay.unfinished_count(self) -> Int { @benches.count((_, bench) => not bench.is_finished()) }

fn Relay.join(edit self, name: Str, role: Role, device: net.Peer, now: MonotonicTime) -> JoinReply {
  claim result == (old self).reply_to_join(name, role, device, now)

  // A join ends no session, and changes just those in which the device had the seat or gets it.
  claim every key, was in old @benches {
    @benches.get(key) is some(kept)
      and (identical(kept, was) or was.holder(role) == device or kept.holder(role) == device)
  }

  if not @benches.has(name) and @unfinished_count() >= max_sessions { return :too_many_sessions }
  edit bench = @benches.get_or_insert_by(name, () => {
    Bench.new(name, Session.new(@plan, @seed else Random.below(seed_count), now), now)
  })

  if not bench.join(role, device, now) { return :seat_taken }

  // Only a join names its session, so a device can play a role in just one at a time.
  spec seated = @benches
  for other_name, edit other in @benches {
    invariant every key, now_there in @benches {
      seated.get(key) is some(was) and every each_role: Role {
        is_vacated =
          key != name and not _rest.has(key) and each_role == role and was.holder(role) == device
        now_there.holder(each_role) == if is_vacated { none } else { was.holder(each_role) }
      }
    }

    if other_name != name { other.vacate(role, device) }
  }

  :joined
}

// Does whatever is due. Call it after `receive`, after a report is written and at `next_event`,
// once it has been given every datagram that arrived before `now`.
pub fn Relay.advance(edit self, now: MonotonicTime, edit output: Output) {
  // A session with answers, finished or not, keeps them until it has been silent for ten minutes.
  // So its name can't start a second one.
  claim every name, was in old @benches {
    if was.answer_count() > 0 and now < was.last_heard() + 10m {
      @benches.get(name) is some(kept) and kept.answer_count() == was.answer_count()
    }
  }

  for _, edit bench in @benches {
    if now < bench.expiry() { bench.advance(now, edit output) } else { bench.close(edit output) }
  }

  @benches.retain((_, bench) => now < bench.expiry())
}

pub fn Relay.next_event(self) -> MonotonicTime? {
  @benches.map((_, bench) => bench.next_event()).min()
}

pub fn Relay.close(self, edit output: Output) {
  for _, bench in @benches { bench.close(edit output) }
}
