// Runs the real main on a simulated machine, beside the example mast.
import json
import server/scenarios {
  CommandResult, HostProcess, becomes_true, read_file, run_command, start_command, write_file,
}
import ./consoles { Habits }
import ./main
import ./samples { mast }

pub const confirmed = "Confirmed. The changes are kept.\n"
pub const too_early = "Not confirmed: it was sent before the latest change was reported\n"
pub const skipped = "* Skipped the rest of the line.\n"

pub fn with_mast(scene: fn()) {
  scenarios.run(
    main.main,
    autostart: false,
    files: [("mast.cfg", mast)],
    other_programs: name => consoles.run(name),
    scene,
  )
}

pub fn unit_listing() -> Text { read_file("mast.cfg") else panic("the unit has its file") }

pub fn has_saved_trial() -> Bool { read_file("state/trial.json") is not none }

pub fn was_logged(text: Str) -> Bool { read_file("state/log") is some(log) and log.contains(text) }

pub fn read_copy(name: Str) -> Text? { read_file("state/copies/{name}.cfg") }

pub fn write_copy(name: Str, contents: [u8]) { write_file("state/copies/{name}.cfg", contents) }

// Pipes the lines into a relay whose trials last a minute, and waits for it to exit.
pub fn run_script(lines: Str, console: Str = "good") -> CommandResult {
  run_command("relay --state state --trial 1m --retry-time 20s {console}", input: "{lines}\n")
}

// Starts a relay whose trials last a minute, on one of the consoles in consoles.tests.
pub fn start_relay(console: Str = "good") -> HostProcess {
  start_command("relay --state state --trial 1m --retry-time 20s {console}")
}

// Starts a relay, and waits until it has connected.
pub fn start_connected(console: Str, trial: Duration, has_terminal: Bool) -> HostProcess {
  command = "relay --state state --trial {trial} {console}"
  relay = start_command(command, has_terminal: has_terminal)
  expect becomes_true(30s, () => relay.stdout().contains("Connected"))
  relay
}

pub fn start_at_terminal(console: Str = "good", trial: Duration = 1m) -> HostProcess {
  start_connected(console, trial, has_terminal: true)
}

// The console named "custom" has these from its next session on.
pub fn set_habits(habits: Habits) { write_file("habits", json.encode(habits)) }

// Has that console note all that it's sent, and exit at the last of this many commands.
pub fn set_lifetime(lifetime: Int) { set_habits(Habits { lifetime, transcript: :everything }) }

// The simulated unit's own console, where every command takes this long.
pub fn unit_with_delay(delay: Duration) -> Text { "main unit --delay {delay} mast.cfg" }

// Types the lines, and waits until the relay prints `expected` in answer.
pub fn type_lines(relay: HostProcess, lines: Str, expected: Str) {
  seen = relay.stdout().size
  relay.type_text("{lines}\n")
  expect becomes_true(30s, () => relay.stdout()[seen..].contains(expected))
}

pub fn hang_up(relay: HostProcess) {
  relay.close_input()
  relay.close_output()
  relay.signal(:hup)
}

pub fn kill(relay: HostProcess) {
  relay.signal(:kill)
  _ = relay.wait_for_exit(1s)
}

// Has a new run roll back the trial that was left.
pub fn expect_recovered(arguments: Str = "good") {
  expect run_command("recover --state state {arguments}").exit_code == 3
  expect unit_listing() == mast and not has_saved_trial()
}
