import cli
import exec
import io
import ./link { Link }
import ./listing
import ./rollback
import ./screen
import ./state { State }
import ./unit

// Adds a trial period to a radio unit's configuration console.
type Subcommand =
  | recover(Options)                    // finish the rollback of a trial that was interrupted
  | unit(flash: cli.File, UnitOptions)  // simulate a radio unit, whose settings are in a file

data Options {
  state: cli.File,  // where to keep the saved configuration and the log, one for each unit
  answer_time: Period = 10s,  // how long the unit may take to answer a command
  retry_time: Delay = 5m,  // how long to keep trying a rollback that fails
  program: cli.Setting,  // the program that gives the unit's console
  arguments: cli.Rest,
}

data UnitOptions {
  delay: Delay = 0s,  // how long each command takes
}

type Period = Duration where it > 0s
type Delay = Duration where it >= 0s

Subcommand is cli.Cli

Options is cli.Cli {
  state as "--state FOLDER", program as "PROGRAM", arguments as "ARGUMENT"
}

fn main() -> u8 {
  subcommand = cli.read<Subcommand>("undo-unless") catch e { return cli.report(e) }
  with screen.Outbox = screen.new_outbox() {
    screen.during(() => run(subcommand) catch e { io.report(1, "undo-unless: {e}") })
  }
}

fn run(subcommand: Subcommand) -> u8 {
  match subcommand {
    :recover(options) => recover(options)
    :unit(flash, options) => {
      unit.run(flash.path(), options.delay)
      0
    }
  }
}

fn recover(options: Options) -> u8 {
  state = State.open(options.state.path())
  record = state.load() else {
    screen.say("No trial was left open.")
    return 0
  }

  command = exec.any_program(options.program.setting(), options.arguments.texts())
  var link = Link(command, options.answer_time)
  screen.announce(state, "Rolling back: an earlier trial was never confirmed.")
  match rollback.run(edit link, state, listing.parse(record.original), options.retry_time) {
    :restored => 3
    :failed => 4
  }
}
