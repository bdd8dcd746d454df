// The ways to start the real main on a simulated machine. `options` never has to give --listen.
import server/scenarios { HostProcess, wait }
import /src/experiment { Seed }
import /src/helpers { short_second }
import /src/main
import ./devices { relay_host, relay_port }

pub fn command_line(options: Str) -> Text { "--listen {relay_host}:{relay_port} {options}" }

// Runs a scene in which the relay is already listening. With no seed, sessions get fresh ones.
pub fn with_relay(seed: Seed? = short_second, options: Str = "", scene: fn()) {
  without_relay(() => {
    start_relay(seed, options)
    scene()
  })
}

// Runs a scene that starts the relay itself, by one of the functions below.
pub fn without_relay(scene: fn()) { scenarios.run(main.main, autostart: false, scene) }

// Starts the relay as the scene's server, and returns once it's listening.
pub fn start_relay(seed: Seed? = short_second, options: Str = "") {
  line = command_line(if seed is some(given) { "--seed {given} {options}" } else { options })
  scenarios.start(line.words().map(word => copy word))
}

// Starts the relay as a command, for a test of its streams or its exit code.
pub fn spawn_relay(options: Str = "") -> HostProcess {
  relay = scenarios.start_command(command_line(options))
  wait(1s)
  expect relay.exit_code() is none
  relay
}

// Runs a relay that's expected to end by itself.
pub fn exit_code_of(options: Str) -> Int { scenarios.run_command(command_line(options)).exit_code }
