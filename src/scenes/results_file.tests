// Results in the --results file, which may be meddled with, on a disk that may hang or fail.
import server/scenarios { run_command, wait }
import /src/protocol { Role }
import ./helpers/devices { AnswerCount, Device, Devices }
import ./helpers/launch { exit_code_of, spawn_relay, without_relay }
import ./helpers/reports { Reports, wait_for_reports }

with scenarios

const results_options = "--pairs 20 --results results.jsonl"
const old_line = `{"event":"abandoned","session":"bob","answers":12}`

// Returns the relay once it's listening. Its file of results begins with this text.
fn start_with_results(text: Str) -> scenarios.HostProcess {
  scenarios.write_file("results.jsonl", text)
  spawn_relay(results_options)
}

fn saved_results() -> Text { scenarios.read_file("results.jsonl") else "" }

// Replaces the file by a copy of itself, as many tools do to save one.
fn replace_results() {
  text = saved_results()
  scenarios.remove_file("results.jsonl")
  scenarios.write_file("results.jsonl", text)
}

test "--results keeps every line, though the file is replaced and the command is run again" {
  without_relay(() => {
    relay = start_with_results("{old_line}\n")
    var ann = Devices.join("ann")
    ann.answer_pairs(1, 8)
    wait_for_reports()
    replace_results()
    expect exit_code_of(results_options) == 1
    ann.answer_pairs(9, 40)
    ann.expect_cue("done\n")
    text = saved_results()
    expect text.starts_with("{old_line}\n") and text.ends_with("\n") and relay.stdout() == ""
    Reports(text.trim_prefix("{old_line}\n")).expect_a_whole_session()
  })
}

// What an operator may do to the file between two answers.
type Meddling = replace | move_away | add_a_line | drop_the_last_newline | run_again

test "whatever is done to the file, each line goes to the end of the one that has its name" (
  meddlings: [(AnswerCount, Meddling); 8],
) {
  without_relay(() => {
    relay = start_with_results("")
    var ann = Devices.join("ann"), moved = ""
    for answers in 0..40 {
      _ = ann.play(answers + 1)
      ann.expect_cue("ask {answers + 1}\n")
      for (_, meddling) in meddlings.filter(((time, _)) => time == answers) {
        text = saved_results()
        lines = text.lines().map(line => "{line}\n").join("")
        match meddling {
          :replace => replace_results()
          :move_away => {
            moved.add(lines)
            scenarios.remove_file("results.jsonl")
          }
          :add_a_line => scenarios.write_file("results.jsonl", "{lines}{old_line}\n")
          :drop_the_last_newline => scenarios.write_file("results.jsonl", text.trim_suffix("\n"))
          :run_again =>
            expect exit_code_of(results_options) == 1 and saved_results().starts_with(text)
        }
      }

      before = saved_results()
      ann.button.tell("answer {answers + 1} 1")
      if answers == 39 { ann.expect_cue("done\n") } else { wait_for_reports() }
      expect saved_results().starts_with(before) and saved_results().size > before.size
    }

    expect relay.stdout() == ""
    lines = (moved + saved_results()).lines().filter(line => line != old_line).join("\n")
    Reports(lines).expect_a_whole_session()
  })
}

test "a line is there once if the file is replaced as it's written, by a copy with or without it" {
  without_relay(() => {
    relay = start_with_results("{old_line}\n")
    scenarios.set_disk_fault(:slow(1s))
    device = Device.new()
    for role in Role.all { device.tell("join ann {role}") }
    wait_for_reports()
    expect saved_results().lines().size == 2
    replacement: Text? = each(saved_results(), "{old_line}\n", none)
    scenarios.remove_file("results.jsonl")
    if replacement is some(text) { scenarios.write_file("results.jsonl", text) }
    scenarios.set_disk_fault(:ok)
    wait(2s)
    expect saved_results().count("started") == 1 and relay.exit_code() is none
    expect saved_results().count(old_line) == Int(replacement is not none)
  })
}

test "a disk that hangs holds up no session, and done waits for it" {
  without_relay(() => {
    _ = start_with_results("")
    scenarios.set_disk_fault(:stalled("results.jsonl"))
    var ann = Devices.join("ann")
    ann.answer_pairs(1, 40)
    expect ann.button.next() == "" and ann.current_cue() == "ask 40\n"
    scenarios.set_disk_fault(:ok)
    ann.expect_cue("done\n")
    Reports(saved_results()).expect_a_whole_session()
  })
}

test "a shutdown waits five seconds for a line that the disk is still taking" {
  (pause, exit_code, line_count): (Duration, Int, Int) = each((4s, 0, 2), (6s, 101, 0))
  without_relay(() => {
    relay = start_with_results("")
    scenarios.set_disk_fault(:stalled("results.jsonl"))
    _ = Devices.join("ann")
    relay.signal(:term)
    wait(pause)
    scenarios.set_disk_fault(:ok)
    expect relay.wait_for_exit(1s) == exit_code and saved_results().lines().size == line_count
    expect relay.stderr().contains("results were lost") == (exit_code == 101)
  })
}

test "a disk that fails loses the new line, ends the relay and keeps the old lines" {
  without_relay(() => {
    relay = start_with_results("{old_line}\n")
    scenarios.set_disk_fault(each(:full, :error))
    _ = Devices.join("ann")
    expect relay.wait_for_exit(1s) == 101 and saved_results() == "{old_line}\n"
    expect relay.stderr().contains("results were lost") and relay.stderr().contains("results.jsonl")
  })
}

test "a file of results that can't be written at the start is a bad option" {
  without_relay(() => {
    scenarios.write_file("kept/notes.txt", "")
    expect scenarios.read_file("kept/notes.txt") == ""
    path = each("gone/results.jsonl", "kept", "kept/notes.txt/results.jsonl")
    result = run_command(launch.command_line("--results {path}"))
    expect result.exit_code == 2 and result.stderr.contains(path)
  })
}
