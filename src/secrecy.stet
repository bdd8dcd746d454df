// Proves that what the devices are sent, apart from the touches, can't show which trial was
// delayed. It takes any two benches that look alike from outside, whatever their seeds, delays and
// past answers, and does the same thing to both. They send the same datagrams and still look alike,
// so that holds for a whole session too. Nothing calls this code.
part of bench

// All that the relay can do to a bench. Add a case for each new method that edits one, or sends.
pub type Event =
  | join(role: Role, device: net.Peer)
  | vacate(role: Role, device: net.Peer)
  | act(action: Action, datagram: Incoming)
  | advance
  | close

// Returns false if it's a join that's refused.
fn Bench.undergo(edit self, event: Event, now: MonotonicTime, edit output: Output) -> Bool {
  match event {
    :join(role, device) => return @join(role, device, now)
    :vacate(role, device) => @vacate(role, device)
    :act(action, datagram) => @act(action, datagram, now, edit output)
    :advance => @advance(now, edit output)
    :close => @close(edit output)
  }

  true
}

// This leaves out the experiment and the trials, which hold all of the secrets.
spec fn Bench.looks_like(self, other: Bench) -> Bool {
  @session.schedule == other.session.schedule
    and identical(@seats, other.seats)
    and @heard_at == other.heard_at
    and @sent_cue == other.sent_cue
}

pub fn secrets_change_nothing_but_the_touches(
  edit one: Bench,
  edit other: Bench,
  event: Event,
  now: MonotonicTime,
) -> ProofOnly<Bool> fails nothing {
  proved require one.looks_like(other)

  // A miss is the one thing that may show, and only once both trials are over.
  proved require if event is :advance and one.session.schedule.phase is :rest(:second) {
    one.session.both_hit() == other.session.both_hit()
  }

  claim result

  spec ones_touches = if event is :advance { one.touches_due(now).size } else { 0 }
  spec others_touches = if event is :advance { other.touches_due(now).size } else { 0 }
  var ones = Output {}, others = Output {}
  is_same_reply = one.undergo(event, now, edit ones) == other.undergo(event, now, edit others)
  proof_only(
    is_same_reply
      and ones.datagrams[ones_touches..] == others.datagrams[others_touches..]
      and one.looks_like(other)
      and one.expiry() == other.expiry()
  )
}
