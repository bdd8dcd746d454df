// Proves that what the devices are sent, apart from the touches, can't show which trial was
// delayed. It takes any two benches that look alike from outside, whatever their seeds, delays and
// past answers, and does the same thing to both. They send the same datagrams and still look alike,
// so that holds for a whole session too. Their touches leave and are confirmed at different times,
// so the last two proofs show that those steps can't be seen at all. Nothing calls this code.
part of bench

// All that the relay can do to a bench. Add a case for each new method that edits one, or sends.
pub type Event =
  | join(role: Role, device: net.Peer)
  | vacate(role: Role, device: net.Peer)
  | act(action: Action, datagram: Incoming)
  | advance
  | close

// This leaves out the experiment, and all of the trials but how many touches they've taken and
// whether the sensor spoiled them. Those hold all of the secrets.
spec fn Bench.looks_like(self, other: Bench) -> Bool {
  @session.schedule == other.session.schedule
    and @session.check == other.session.check
    and @session.has_touches_like(other.session)
    and identical(@seats, other.seats)
    and @heard_at == other.heard_at
    and @sent_cue == other.sent_cue
}

pub proof fn new_benches_look_alike(
  name: Str,
  plan: Plan,
  seed: Seed,
  other_seed: Seed,
  now: MonotonicTime,
) {
  claim Bench.new(name, Session.new(plan, seed, now), now)
    .looks_like(Bench.new(name, Session.new(plan, other_seed, now), now))
}

pub proof fn both_are_stopped_at_once(one: Bench, other: Bench) {
  require one.looks_like(other)

  claim one.session.stop_time() == other.session.stop_time()
}

// Both benches undergo any one event. The match has no `else`, so it covers every case of Event.
pub fn secrets_change_nothing_but_the_touches(
  edit one: Bench,
  edit other: Bench,
  edit ones: Output,
  edit others: Output,
  event: Event,
  now: MonotonicTime,
) -> ProofOnly<Bool> fails nothing {
  proved require one.looks_like(other)
  proved require ones.datagrams.size == 0 and others.datagrams.size == 0

  // Once a session is over, `done` shows when its reports were written.
  proved require if one.session.schedule.phase is :done {
    ones.has_reports_of(one.name) == others.has_reports_of(other.name)
  }

  // Whether a pair missed is the one thing that may show, and only when its second rest ends.
  proved require if event is :advance and one.session.schedule.is_pair_over(now) {
    one.session.is_fit_to_ask() == other.session.is_fit_to_ask()
  }

  claim result

  spec ones_touches = if event is :advance { one.touches_due(now).size } else { 0 }
  spec others_touches = if event is :advance { other.touches_due(now).size } else { 0 }
  var is_same_reply = true
  match event {
    :join(role, device) => is_same_reply = both_join(edit one, edit other, role, device, now)
    :vacate(role, device) => {
      one.vacate(role, device)
      other.vacate(role, device)
    }
    :act(action, datagram) =>
      both_act(edit one, edit other, edit ones, edit others, action, datagram)
    :advance => both_advance(edit one, edit other, edit ones, edit others, now)
    :close => {
      one.close(edit ones)
      other.close(edit others)
    }
  }

  proof_only(
    is_same_reply
      and ones.datagrams[ones_touches..] == others.datagrams[others_touches..]
      and one.looks_like(other)
      and one.expiry() == other.expiry()
  )
}

// The three longest cases are proved on their own. This one returns whether the replies agree.
fn both_join(
  edit one: Bench,
  edit other: Bench,
  role: Role,
  device: net.Peer,
  now: MonotonicTime,
) -> Bool {
  proved require one.looks_like(other)

  claim result and one.looks_like(other)

  one.join(role, device, now) == other.join(role, device, now)
}

fn both_act(
  edit one: Bench,
  edit other: Bench,
  edit ones: Output,
  edit others: Output,
  action: Action,
  datagram: Incoming,
) {
  proved require one.looks_like(other)

  claim one.looks_like(other)
  claim ones.datagrams == (old ones).datagrams and others.datagrams == (old others).datagrams

  one.act(action, datagram, edit ones)
  other.act(action, datagram, edit others)
  prove one.session.check == other.session.check
  prove one.session.has_touches_like(other.session)
}

fn both_advance(
  edit one: Bench,
  edit other: Bench,
  edit ones: Output,
  edit others: Output,
  now: MonotonicTime,
) {
  proved require one.looks_like(other)
  proved require one.session.has_pair_missed(now) == other.session.has_pair_missed(now)
  proved require ones.datagrams.size == 0 and others.datagrams.size == 0
  proved require if one.session.schedule.phase is :done {
    ones.has_reports_of(one.name) == others.has_reports_of(other.name)
  }

  claim one.looks_like(other)
  claim ones.datagrams[(old one).touches_due(now).size..]
    == others.datagrams[(old other).touches_due(now).size..]

  one.advance(now, edit ones)
  other.advance(now, edit others)
  prove one.session.schedule == other.session.schedule
  prove one.session.check == other.session.check
  prove one.cue(ones) == other.cue(others)
}

// Nothing but a touch is due. Of two benches that look alike, both are idle or neither is.
spec fn Bench.is_idle(self, now: MonotonicTime, output: Output) -> Bool {
  not @session.schedule.is_due(now)
    and not @session.is_stop_due(now)
    and not (@session.schedule.phase is :waiting and @seats.is_everyone_present(now))
    and not (@session.next_ping() is some(time) and now >= time)
    and @cue_after(@sent_cue, output).size == 0
}

// A delay decides when the relay wakes to pass a touch on.
pub fn passing_a_touch_on_leaves_no_trace(
  edit bench: Bench,
  edit output: Output,
  now: MonotonicTime,
) fails nothing {
  proved require bench.is_idle(now, output) and output.datagrams.size == 0

  claim output.datagrams.size == (old bench).touches_due(now).size
  claim bench.looks_like(old bench) and bench.expiry() == (old bench).expiry()

  bench.advance(now, edit output)
}

// It also decides when the confirmation comes back.
pub fn a_confirmation_leaves_no_trace(
  edit bench: Bench,
  edit output: Output,
  number: u32,
  datagram: Incoming,
) fails nothing {
  proved require output.datagrams.size == 0

  claim output.datagrams.size == 0
  claim bench.looks_like(old bench) and bench.expiry() == (old bench).expiry()

  bench.act(:got(number), datagram, edit output)
}
