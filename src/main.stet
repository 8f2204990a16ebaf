import cli
import exec
import io
import sockets
import tasks
import ./control
import ./greeting
import ./inputs { Inputs, Sources }
import ./job
import ./link { Link }
import ./listing
import ./relay
import ./rollback
import ./screen
import ./session { Session }
import ./signals { caught_signals }
import ./state { State }
import ./together { Together }
import ./trial
import ./undone { Work }
import ./unit

// Every change reaches the unit through one of these three, whose claims say when.
claim never uses Link.type_line except [trial.forward, trial.load, rollback.run]

// Nothing else is sent to the unit, apart from what it takes to get a listing.
claim never uses Link.exchange except [Link.type_line, Link.read_listing]
claim never uses greeting.greet except [Link.read_listing]

claim never uses Net.write except [
  Link.exchange,
  greeting.greet,
  control.answer,
  control.ask,
  job.Stream.write,
]

// Nothing else gives the unit more than its answer time.
claim never uses Link.be_patient except [rollback.run]

// All the technician's typing comes through one function, whose claim says how a terminal is read.
claim never uses Stdin except [job.Stream.read, unit.run]

// Nothing is confirmed, forwarded or loaded once a rollback has started.
claim before trial.load(_, _, _, _, _, _, _) { rollback.run never called }
claim before trial.confirm(_, _, _) { rollback.run never called }
claim before trial.forward(_, _, _, _, _) { rollback.run never called }

// Nothing else discards a saved trial.
claim never uses State.clear except [trial.close, rollback.run]
claim never uses trial.close except [trial.confirm, trial.forward, trial.load]

// Nothing else replaces a copy.
claim never uses State.replace_copy except [Session.confirm, rollback.run]

// Adds a trial period to a radio unit's configuration console.
type Subcommand =
  | relay(Options)  // pass commands to the unit, and undo them unless they're confirmed
  | confirm(CallOptions)  // tell a running relay to keep the changes on trial
  | rollback(CallOptions)  // tell a running relay to undo them now
  | status(CallOptions)  // ask a running relay how long is left
  | recover(Options)  // finish the rollback of a trial that was interrupted
  | unit(flash: cli.File, UnitOptions)  // simulate a radio unit, whose settings are in a file

data Options {
  state: cli.File,  // where to keep the saved configuration and the log, one for each unit
  trial: Period = 2m,  // how long the relay waits for a confirmation after each change
  answer_time: Period = 10s,  // how long the unit may take to answer a command
  retry_time: Delay = 5m,  // how long to keep trying a rollback that fails
  program: cli.Setting,  // the program that gives the unit's console
  arguments: cli.Rest,
}

data CallOptions {
  state: cli.File,  // the relay's state folder
}

data UnitOptions {
  delay: Delay = 0s,  // how long each command takes
}

type Period = Duration where it > 0s
type Delay = Duration where it >= 0s

Subcommand is cli.Cli
CallOptions is cli.Cli { state as "--state FOLDER" }

Options is cli.Cli {
  state as "--state FOLDER", program as "PROGRAM", arguments as "ARGUMENT"
}

fn main() -> u8 {
  subcommand = cli.read<Subcommand>("undo-unless") catch e { return cli.report(e) }
  with screen.Outbox = screen.new_outbox() {
    screen.during(() => run(subcommand) catch e { io.report(1, "undo-unless: {e}") })
  }
}

fn run(subcommand: Subcommand) -> u8 {
  match subcommand {
    :relay(options) => supervise(options, is_interactive: true)
    :confirm(options) => call_relay(options.state, :confirm)
    :rollback(options) => call_relay(options.state, :rollback)
    :status(options) => call_relay(options.state, :status)
    :recover(options) => supervise(options, is_interactive: false)
    :unit(flash, options) => {
      unit.run(flash.path(), options.delay)
      0
    }
  }
}

fn call_relay(folder: cli.File, request: control.Request) -> u8 {
  reply = control.ask(folder.path(), request) catch e {
    return io.report(1, "undo-unless: no relay answered, so see the log in {folder}: {e}")
  }

  screen.show(reply.message)
  if reply.is_done { 0 } else { 1 }
}

fn supervise(options: Options, is_interactive: Bool) -> u8 {
  // A trial that an earlier run left is never offered for confirmation.
  claim before relay.run(_, _, _, _, _, _) { last State.load returned none }

  // A rollback is handed the original of that trial, or of the one that this session left open.
  claim before rollback.run(_, _, original, _, _) {
    (last State.load returned some(record) and original.text == record.original)
      or (last relay.run returned :roll_back(wanted, _, _) and identical(original, wanted))
  }

  // If that trial was left partway, the rollback knows.
  claim before rollback.run(_, _, _, work, _) {
    (last State.load returned some(record)
        and (record.stage is not :partway or work.record == record))
      or (last relay.run returned :roll_back(_, left, _) and work.record == left.record)
  }

  // Either trial does get its rollback, and the exit code says how that went.
  claim if succeeds {
    (rollback.run called) == (State.load returned some(_) or relay.run returned :roll_back(_, _, _))
  }

  claim if fails { relay.run never returned :roll_back(_, _, _) }
  claim if succeeds { (result == 3) == (rollback.run returned :restored) }
  claim if succeeds { (result == 4) == (rollback.run returned :failed) }

  // Once its folder is open, only being unreadable keeps a saved trial from its rollback.
  claim if fails {
    State.open failed or State.load returned none or State.load failed or listing.parse failed
  }

  state = State.open(options.state.path())
  saved = state.load()
  listener = some(control.listen(options.state.path())) catch e {
    // The socket needs a disk that can be written, and a rollback mustn't.
    if saved is none { fail e }
    screen.say("Other terminals can't reach this run: {e}")
    none
  }

  command = exec.any_program(options.program.setting(), options.arguments.texts())
  var link = Link(command, options.answer_time), inputs = Inputs(reads_stdin: is_interactive)

  sockets.receive_signals(caught_signals, signal_queue => {
    sources = Sources { signal_queue, listener }
    var together = Together()
    ending: relay.Ending = if saved is some(record) {
      // Its rollback may already have begun, so it gets no more time to be confirmed.
      :roll_back(
        listing.parse(record.original),
        Work.of_earlier_run(record),
        "an earlier trial was never confirmed",
      )
    } else if is_interactive {
      relay.run(edit link, state, edit inputs, sources, edit together, options.trial)
    } else {
      screen.say("No trial was left open.")
      :finished
    }

    match ending {
      :finished => 0
      :finished_with_errors => 1
      :roll_back(original, work, reason) => {
        screen.announce(state, "Rolling back: {reason}.")
        outcome = tasks.cancel_when_with(
          edit inputs,
          () => rollback.run(edit link, state, original, work, options.retry_time),
          (edit lent) => relay.refuse_everything(edit lent, sources, together),
        )
        if outcome is :restored { 3 } else { 4 }
      }
    }
  })
}
