// What the technician sees. When a link is cut, a terminal often freezes long before it hangs up,
// and writes to it then wait. So only one task writes, and the others never wait for it.
import io
import printf
import queue
import system
import tasks
import ./job
import ./state { State }

pub shared port Outbox = queue.Queue<Text> { handle }

pub fn new_outbox() -> queue.Queue<Text> { queue.Queue<Text>.new(system.no_limit) }

fn outbox(take request: queue.Request<Text>) -> queue.Response<Text> { Outbox.handle(request) }

// Runs `work`, and meanwhile writes what it shows to standard output.
pub fn during(work: fn() -> u8) -> u8 {
  (exit_code, _) = tasks.all(() => {
    code = work()
    queue.close(outbox)
    code
  }, write_messages)

  exit_code
}

fn write_messages() {
  output = job.output()
  while queue.pop(outbox) is :ok(text) {
    // A terminal that has gone is no reason to stop the work. The log has what matters.
    output.write(text) catch io.Error(_) { return queue.close(outbox) }
  }
}

// The unit's words pass through here, so they're kept from controlling the terminal.
pub fn show(message: Str) { _ = queue.try_put(outbox, made_safe(message)) }

fn made_safe(message: Str) -> Text {
  message.lines().map(line => "{printf.replace_control_chars(line)}\n").join("")
}

pub fn prompt(text: Str) {
  if Terminal.is_terminal(:input) { _ = queue.try_put(outbox, copy text) }
}

// Shows a message of the relay's own, marked to tell it from the unit's.
pub fn say(message: Str) { show(message.lines().map(line => "* {line}").join("\n")) }

// Says something, and logs it for a technician who is no longer there to see it.
pub fn announce(state: State, message: Str) {
  say(message)
  log(state, message)
}

// A full disk mustn't stop a rollback, so a failure is only reported.
pub fn log(state: State, message: Str) {
  state.log(message) catch e { say("The log couldn't be written: {e}") }
}

// Either text may have control characters, and the log is read at a terminal too.
pub fn log_refusal(state: State, command: Str, reason: Str) {
  claim State.log called

  log(state, made_safe("`{command}` was refused: {reason}"))
}
