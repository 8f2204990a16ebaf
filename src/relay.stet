// The technician's session, from the first line to the end of the last trial.
import sockets { SignalQueue }
import ./commands
import ./inputs { Inputs }
import ./link { Link }
import ./listing { Listing }
import ./screen { announce, say }
import ./state { State }
import ./trial { Trial }

// A rollback ends the session. Otherwise the rest of a pasted script would go on to be applied, and
// perhaps confirmed, without its beginning.
pub type Ending = finished | finished_with_errors | roll_back(original: Listing, reason: Text)

type Relay { period: Duration, open: Trial? = none, has_errors: Bool = false }

const help = """
  confirm                   keep the changes that are on trial
  rollback                  undo them now, and end the session
  status                    say how long is left
  """

pub fn run(
  edit link: Link,
  state: State,
  edit inputs: Inputs,
  signals: SignalQueue,
  period: Duration,
) -> Ending {
  say("Connected to {link.read_listing().serial}. Type help for the commands, or Ctrl-D to leave.")

  var relay = Relay { period }, has_keyboard = true
  while has_keyboard or relay.open is not none {
    if has_keyboard { screen.prompt(relay.prompt()) }

    match inputs.next(signals, relay.open?.deadline else MonotonicTime.distant_future()) {
      :time_up => return relay.ending("the trial ran out without a confirmation")
      :interrupted => return relay.ending("the relay was told to stop")
      :line(bytes) if bytes.trim() == "rollback" and relay.open is not none => {
        return relay.ending("the technician asked for it")
      }
      :line(bytes) => relay.handle_line(edit link, state, bytes)
      :keyboard_closed => {
        has_keyboard = false
        if relay.open is not none { announce(state, "The input has ended. {relay.status()}") }
      }
    }
  }

  relay.ending("the input has ended")
}

// Runs beside a rollback until it's canceled, so that the technician isn't left waiting for an
// answer.
pub fn refuse_everything(take inputs: Inputs, signals: SignalQueue) {
  loop {
    match inputs.next(signals, MonotonicTime.distant_future()) {
      :line(_) => say("Refused: the rollback has started.")
      :interrupted => say("The rollback has to finish first.")
      :keyboard_closed => {}
      :time_up => return
    }
  }
}

fn Relay.ending(self, reason: Str) -> Ending {
  if @open is some(open) { return :roll_back(open.original, reason) }
  if @has_errors { :finished_with_errors } else { :finished }
}

fn Relay.handle_line(edit self, edit link: Link, state: State, bytes: [u8]) {
  line = bytes.trim().utf8() else return @complain("Not forwarded: the line isn't UTF-8")
  if not commands.can_be_typed(line) {
    return @complain("Not forwarded: the line has a control character")
  }

  match line {
    "" => {}
    "status" | "rollback" => say(@status())
    "confirm" => @confirm(state) catch e { @complain("Not confirmed: {e}") }
    "show" => screen.show(link.read_listing().text) catch e { @complain("No listing: {e}") }
    else => {
      trial.forward(edit @open, edit link, state, line, @period) catch e {
        @complain("Not forwarded: {e}")
      }

      if line == "help" { screen.show(help) }
    }
  }
}

fn Relay.confirm(edit self, state: State) {
  trial.confirm(edit @open, state, Clock.monotonic())
  announce(state, "Confirmed. The changes are kept.")
}

fn Relay.complain(edit self, message: Str) {
  @has_errors = true
  say(message)
}

fn Relay.status(self) -> Text {
  open = @open else return "No change is on trial."
  "The rollback starts in {open.seconds_left()}s."
}

fn Relay.prompt(self) -> Text {
  open = @open else return commands.prompt
  "[undo in {open.seconds_left()}s] {commands.prompt}"
}
