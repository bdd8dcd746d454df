// Freezes the built relay while datagrams arrive. A simulation can't show what follows, since its
// network stamps a datagram when that's read, and the kernel does when it arrives.
import clock { Timer }
import exec
import ./helpers/harness { Device, Devices, check, is_report, with_devices, with_relay }

fn while_frozen<E>(relay: exec.Child, work: fn() fails E) {
  check(Exec.signal(relay, :stop, false) is :done, "the relay is frozen")
  _ = Timer.sleep(50ms)
  work()
  check(Exec.signal(relay, :cont, false) is :done, "the relay is thawed")
}

// Freezes the relay while `work` runs. What that sends waits behind a stranger's datagrams, most of
// which are too long to be messages.
fn with_backlog(relay: exec.Child, work: fn()) {
  while_frozen(relay, () => {
    stranger = Device.new()
    stranger.tell("hello")
    for _ in 0..100 { stranger.tell("x".repeat(513)) }
    work()
  })
}

// The relay is frozen while a touch arrives. Once it has read the touch, it passes it on at once.
fn check_a_stall_is_measured() {
  reports = with_relay("--min-delay 150ms --tolerance 100ms", relay => with_devices(ann => {
    ann.button.wait_for("trial 1 1\n")
    while_frozen(relay, () => {
      ann.sensor.tell("touch 1")
      _ = Timer.sleep(300ms)
    })

    ann.feedback.wait_for("touch 1")
    ann.feedback.tell("got 1")
    ann.button.wait_for("trial 1 2\n")
    ann.sensor.tell("touch 2")
    ann.feedback.wait_for("touch 2")
    ann.feedback.tell("got 2")
    ann.button.wait_for("rest 1 2\n")
    check(ann.button.next() == "wait\n", "the pair ends with no question")
  }))

  miss = reports.first_where(r => is_report(r, "missed", "ann")) else panic("nothing missed")
  check(miss.at("trial").int() == 1, "the stalled trial missed")
  check(miss.at("error_ms").float() >= 300.0, "the whole stall was measured")
}

// The relay is frozen while a confirmation arrives, for longer than the tolerance.
fn check_a_confirmation_is_timed_by_its_arrival() {
  options = "--min-delay 501ms --max-delay 502ms --tolerance 500ms --trial-time 2s"
  _ = with_relay(options, relay => with_devices(ann => {
    ann.button.wait_for("trial 1 1\n")
    ann.sensor.tell("touch 1")
    ann.feedback.wait_for("touch 1")
    while_frozen(relay, () => {
      ann.feedback.tell("got 1")
      _ = Timer.sleep(700ms)
    })

    ann.button.wait_for("trial 1 2\n")
    ann.sensor.tell("touch 2")
    ann.feedback.wait_for("touch 2")
    ann.feedback.tell("got 2")
    ann.button.wait_for("rest 1 2\n")
    check(ann.button.next() == "ask 1\n", "the pair counts")
  }))
}

fn check_a_confirmation_outlasts_its_trial() {
  options = "--min-delay 1s --max-delay 1001ms --tolerance 500ms --trial-time 1s"
  _ = with_relay(options, relay => with_devices(ann => {
    ann.button.wait_for("trial 1 1\n")
    ann.sensor.tell("touch 1")
    ann.feedback.wait_for("touch 1")
    ann.feedback.tell("got 1")
    ann.button.wait_for("trial 1 2\n")
    ann.sensor.tell("touch 2")
    ann.feedback.wait_for("touch 2")
    with_backlog(relay, () => {
      ann.feedback.tell("got 2")
      _ = Timer.sleep(2s)
    })

    check(ann.button.next() == "rest 1 2\n", "the trial ends")
    check(ann.button.next() == "ask 1\n", "a confirmation that waits past its trial counts")
  }))
}

fn check_a_rest_waits_for_the_backlog() {
  _ = with_relay("", relay => {
    (sensor, panel) = (Device.new(), Device.new())
    sensor.tell("join ann sensor")
    for role in ["feedback", "button"] { panel.tell("join ann {role}") }
    panel.wait_for("trial 1 1\n")
    with_backlog(relay, () => {
      sensor.tell("touch 1")
      _ = Timer.sleep(2s)
    })

    check(panel.next() == "touch 1", "a touch that waits past its trial's end is sent")
    check(panel.next() == "rest 1 1\n", "its rest comes after it")
  })
}

fn check_waiting_joins_keep_their_seat() {
  _ = with_relay("", relay => with_devices(ann => {
    stranger = Device.new()
    ann.button.wait_for("ready 1\n")
    with_backlog(relay, () => {
      stranger.tell("join ann sensor")
      _ = Timer.sleep(6s)
    })

    check(stranger.next() == "refused taken\n", "the sensor keeps its seat")
    ann.button.wait_for("wait\n")
  }))
}

fn main() {
  check_a_stall_is_measured()
  check_a_confirmation_is_timed_by_its_arrival()
  check_a_confirmation_outlasts_its_trial()
  check_a_rest_waits_for_the_backlog()
  check_waiting_joins_keep_their_seat()
}
