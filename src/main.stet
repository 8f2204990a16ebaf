import cli
import exec
import io
import ./link { Link }
import ./inputs { Inputs }
import ./listing { Listing }
import ./relay
import ./rollback
import ./screen
import ./state { Record, State }
import ./unit

// Adds a trial period to a radio unit's configuration console.
type Subcommand =
  | relay(Options)  // pass commands to the unit, and undo them unless they're confirmed
  | recover(Options)  // finish the rollback of a trial that was interrupted
  | unit(flash: cli.File, UnitOptions)  // simulate a radio unit, whose settings are in a file

data Options {
  state: cli.File,  // where to keep the saved configuration and the log, one for each unit
  trial: Period = 2m,  // how long the relay waits for a confirmation after each change
  answer_time: Period = 10s,  // how long the unit may take to answer a command
  retry_time: Delay = 5m,  // how long to keep trying a rollback that fails
  program: cli.Setting,  // the program that gives the unit's console
  arguments: cli.Rest,
}

data UnitOptions {
  delay: Delay = 0s,  // how long each command takes
}

type Period = Duration where it > 0s
type Delay = Duration where it >= 0s

Subcommand is cli.Cli

Options is cli.Cli {
  state as "--state FOLDER", program as "PROGRAM", arguments as "ARGUMENT"
}

fn main() -> u8 {
  subcommand = cli.read<Subcommand>("undo-unless") catch e { return cli.report(e) }
  with screen.Outbox = screen.new_outbox() {
    screen.during(() => run(subcommand) catch e { io.report(1, "undo-unless: {e}") })
  }
}

fn run(subcommand: Subcommand) -> u8 {
  match subcommand {
    :relay(options) => relay_session(options)
    :recover(options) => recover(options)
    :unit(flash, options) => {
      unit.run(flash.path(), options.delay)
      0
    }
  }
}

fn relay_session(options: Options) -> u8 {
  state = State.open(options.state.path())
  var link = options.link()
  if state.load() is some(record) { return resume(edit link, state, record, options) }

  screen.say(
    "Connected to {link.read_listing().serial}. Type help for the commands, or Ctrl-D to leave."
  )
  var inputs = Inputs()
  match relay.run(edit link, state, edit inputs, options.trial) {
    :finished => 0
    :finished_with_errors => 1
    :roll_back(original, reason) => roll_back(edit link, state, original, reason, options)
  }
}

fn recover(options: Options) -> u8 {
  state = State.open(options.state.path())
  var link = options.link()
  if state.load() is some(record) { return resume(edit link, state, record, options) }

  screen.say("No trial was left open.")
  0
}

// The rollback of a saved trial may already have begun, so it gets no more time to be confirmed.
fn resume(edit link: Link, state: State, record: Record, options: Options) -> u8 {
  original = listing.parse(record.original)
  roll_back(edit link, state, original, "an earlier trial was never confirmed", options)
}

fn roll_back(
  edit link: Link,
  state: State,
  original: Listing,
  reason: Str,
  options: Options,
) -> u8 {
  screen.announce(state, "Rolling back: {reason}.")
  match rollback.run(edit link, state, original, options.retry_time) {
    :restored => 3
    :failed => 4
  }
}

fn Options.link(self) -> Link {
  Link(exec.any_program(@program.setting(), @arguments.texts()), @answer_time)
}
