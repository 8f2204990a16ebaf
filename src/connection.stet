// One run of the program that gives the unit's console, held open on a pseudo-terminal.
import exec
import net
import system
import tasks
import ./time_limits { TimeLimits }

pub type Problem =
  | not_runnable
  | cannot_start(system.FsError)
  | closed(last_line: Text)
  | silent
  | garbled

pub Problem is Shown {
  fn text(self) -> LogLine {
    match self {
      :not_runnable => "the console program isn't runnable"
      :cannot_start(cause) => "the console program didn't start: {cause}"
      :closed(last_line) => "the console closed after printing {last_line}"
      :silent => "the unit didn't answer in time"
      :garbled => "the unit's answer isn't UTF-8"
    }
  }
}

// Dropping a connection kills its child, and closes its terminal.
pub type Connection { child: exec.Child, pub readonly terminal: net.ConnId }

// The child leads a session of its own, so neither Ctrl-C nor a hangup at the technician's terminal
// reaches it.
pub fn Connection.open(command: Command) -> Connection {
  // In its usual modes, the kernel would silently shorten a line of over 4,095 bytes.
  var modes = exec.TerminalModes {}
  modes.set([:icanon, :echo, :isig, :iexten, :ixon], false)

  options = exec.Start {
    input: :terminal,
    output: :terminal,
    error: :terminal,
    terminal_modes: modes,
  }

  child = match exec.start(command, options) {
    :started(started) => started
    :not_runnable => fail Problem.not_runnable
    :failed(cause) => fail Problem.cannot_start(cause)
  }

  terminal = Exec.stream(child, :input) else panic("the child's input is a terminal")
  Connection { child, terminal }
}

// Types one line, and returns the output that follows, once that's complete.
pub fn Connection.exchange(
  self,
  line: Str,
  limits: TimeLimits,
  is_complete: fn([u8]) -> Bool,
) -> List<u8> {
  // A console that echoes takes no more of a long line until its output is read, so do both at
  // once. If the write fails, no answer comes, and the read reports that.
  (output, _) = tasks.all(
    () => @read_until(limits, is_complete),
    () => tasks.limit_waits(limits.in_all(), () => Net.write(@terminal, "{line}\n")),
  )

  output
}

fn Connection.read_until(self, limits: TimeLimits, is_complete: fn([u8]) -> Bool) -> List<u8> {
  start = Clock.monotonic()
  var output = List<u8>(), size = 0
  while not is_complete(output) {
    wait = limits.next_wait(Clock.monotonic() - start, size)
    size += tasks.limit_waits(wait, () => @read_more(edit output))
  }

  output
}

// Returns how many bytes came. The terminal turns LF into CR LF, so that counts as one.
pub fn Connection.read_more(self, edit output: List<u8>) -> Int {
  var chunk = List<u8>()
  match Net.read(@terminal, edit chunk, 1 << 16) {
    :ok(_) => output.append(chunk.filter(byte => byte != '\r'))
    :timed_out | :canceled => fail Problem.silent
    :closed | :malformed => fail Problem.closed(output.utf8_lossy().lines().last() else "nothing")
  }

  chunk.replace("\r\n", "\n").size
}
