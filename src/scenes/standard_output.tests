// Results on standard output, whose reader may leave or be slow.
import tasks
import server/scenarios { checkpoint, send_sigterm, wait }
import /src/main
import ./helpers/devices { AnswerCount, Device, Devices }
import ./helpers/launch { spawn_relay, with_relay, without_relay }
import ./helpers/reader { Reader, ReadersPipe, SlowReader }
import ./helpers/reports { Reports, wait_for_reports }

with scenarios

test "the operator is told of the seed, each miss and each answer" {
  with_relay(() => {
    since = checkpoint()
    var ann = Devices.join("ann")
    _ = ann.play(1, confirm_after: 6ms)
    _ = ann.play(2)
    expect ann.button.next() == "ask 2\n" and not since.output().contains(`"delayed"`)
    expect ann.button.ask("answer 2 1") == "ready 3\n"
    wait_for_reports()
    expect since.output().lines() == [
      `{"event":"started","session":"ann","seed":7,"min_delay_ms":5.000,"max_delay_ms":400.000,"pairs":40}`,
      `{"event":"missed","session":"ann","pair":1,"trial":1,"reason":"off_target","error_ms":6.000}`,
      `{"event":"answered","session":"ann","pair":2,"staircase":"ascending","delay_ms":5.000,"delayed":2,"choice":1}`,
    ]
  })
}

test "if the reader leaves during the last question, the relay ends without saying done" {
  without_relay(() => {
    process = spawn_relay("--pairs 20")
    var ann = Devices.join("ann")
    for pair in 1..=40 {
      _ = ann.play(pair)
      ann.expect_cue("ask {pair}\n")
      if pair == 40 { process.close_output() }
      ann.button.tell("answer {pair} 1")
    }

    expect ann.button.next(1s) == "" and process.exit_code() == 101
    expect process.stderr().contains("results were lost")
  })
}

// What the devices do next, each of which makes a line of results.
type LineCause = start_a_session | miss_a_pair | answer_a_pair | leave

// Returns once the relay has had cause to write the line.
fn LineCause.perform(self, edit ann: Devices, pair: Int) {
  match self {
    :start_a_session => {
      device = Device.new()
      for role in ["sensor", "feedback", "button"] { device.tell("join bob {role}") }
    }
    :miss_a_pair => {
      _ = ann.play(pair, confirm_after: 5ms)
      ann.expect_cue("ready {pair + 1}\n")
    }
    :answer_a_pair => ann.answer_pairs(pair, pair)
    :leave => {
      _ = ann.play(pair)
      ann.expect_cue("ask {pair}\n")
      longest_silence = if pair == 1 { 5s } else { 10m }
      _ = tasks.sleep(longest_silence - 300ms)
    }
  }
}

test "whichever line is lost, the relay says so and ends within a second" (
  answers: AnswerCount,
  cause: LineCause,
) {
  without_relay(() => {
    process = spawn_relay("--pairs 20")
    var ann = Devices.join("ann")
    ann.answer_pairs(1, answers)
    wait_for_reports()
    expect process.exit_code() is none and process.stdout().lines().size == 1 + answers

    process.close_output()
    cause.perform(edit ann, pair: answers + 1)
    _ = tasks.sleep(1s)
    expect process.exit_code() == 101 and process.stderr().contains("results were lost")
    expect ann.button.next() != "done\n"
  })
}

test "however a write fails, the relay ends, and writes nothing more" {
  Stdout.write_unbuffered.answer_next(each(:failed(:full), :failed(:other), :torn(9), :malformed))
  without_relay(() => {
    process = spawn_relay()
    ann = Devices.join("ann")
    expect process.wait_for_exit(1s) == 101 and process.stderr().contains("results were lost")
    expect ann.button.next() == "ready 1\n" and ann.button.next(10s) == ""
    expect process.stdout() == ""
  })
}

fn main_with_slow_reader() -> u8 {
  with Stdout = ReadersPipe {} { main.main() }
}

fn with_slow_reader(scene: fn()) {
  settings = launch.command_line("--pairs 20")
  scenarios.run(main_with_slow_reader, settings: settings.words().list(), scene)
}

test "a reader that pauses for three pairs gets every line" with Reader = SlowReader {} {
  with_slow_reader(() => {
    since = checkpoint()
    var ann = Devices.join("ann")
    ann.answer_pairs(1, 3)
    Reader.allow(100)
    ann.answer_pairs(4, 40)
    ann.expect_cue("done\n")
    send_sigterm()
    Reports(Reader.text()).expect_a_whole_session()
    expect since.exit_codes() == [0]
  })
}

test "the last question stays until the last line is written" with Reader = SlowReader {} {
  Reader.allow(each(0, 1, 40, 41))
  with_slow_reader(() => {
    var ann = Devices.join("ann")
    ann.answer_pairs(1, 40)
    for _ in 0..10 {
      expect ann.button.next() == "" and ann.current_cue() == "ask 40\n"
    }

    expect ann.button.ask("answer 40 2") == ""
    Reader.allow(42)
    expect ann.button.next() == "done\n" and Reports(Reader.text()).events().last() == "finished"
  })
}

test "a button waits for its own session's lines, and no later ones" with Reader = SlowReader {} {
  with_slow_reader(() => {
    var ann = Devices.join("ann")
    ann.answer_pairs(1, 40)
    _ = Devices.join("bob")
    Reader.allow(42)
    expect ann.button.next() == "done\n"
  })
}

test "an earlier session's lines don't do for a new one of its name" with Reader = SlowReader {} {
  with_slow_reader(() => {
    var earlier = Devices.join("ann")
    earlier.answer_pairs(1, 40)
    wait(601s)
    var ann = Devices.join("ann")
    ann.answer_pairs(1, 40)
    Reader.allow(83)
    expect ann.button.next() == ""
      and ann.current_cue() == "ask 40\n"
      and Reader.text().lines().size == 83
    Reader.allow(84)
    expect ann.button.next() == "done\n"
  })
}

test "a shutdown gives a slow reader five seconds for each line" with Reader = SlowReader {} {
  (pause, exit_code, events): (Duration, Int, List<Text>) =
    each((4s, 0, ["started", "answered", "abandoned"]), (6s, 101, []))
  with_slow_reader(() => {
    since = checkpoint()
    _ = Devices.after_one_answer("ann")
    _ = tasks.all(
      send_sigterm,
      () => for line_count in 1..=3 {
        _ = tasks.sleep(pause)
        Reader.allow(line_count)
      },
    )

    expect since.exit_codes() == [exit_code] and Reports(Reader.text()).events() == events
    expect since.was_logged("results were lost") == (exit_code == 101)
  })
}
