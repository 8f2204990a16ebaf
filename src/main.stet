import cli
import io
import ./unit

// Adds a trial period to a radio unit's configuration console.
type Subcommand =
  | unit(flash: cli.File, UnitOptions)  // simulate a radio unit, whose settings are in a file

data UnitOptions {
  delay: Delay = 0s,  // how long each command takes
}

type Delay = Duration where it >= 0s

Subcommand is cli.Cli

fn main() -> u8 {
  subcommand = cli.read<Subcommand>("undo-unless") catch e { return cli.report(e) }
  run(subcommand) catch e { io.report(1, "undo-unless: {e}") }
}

fn run(subcommand: Subcommand) -> u8 {
  match subcommand {
    :unit(flash, options) => {
      unit.run(flash.path(), options.delay)
      0
    }
  }
}
